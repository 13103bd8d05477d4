// What each overtime pass has to find, and the rules that follow for every statement. Nothing here
// runs. The definitions are kept apart from overtime.stet so that one slip can't change both.
import ./agreement { Agreement }
import ./calendar { Calendar }
import ./overtime { Tally, settle }
import ./span { Span }
import ./timesheet { Timesheet }

// Each day of employment has a tally of all that was worked on it. Its limit is the standard day,
// or a valid calendar's plan if that's longer.
pub spec fn is_daily_pass(
  calendar: Calendar,
  is_valid: Bool,
  sheet: Timesheet,
  days: [Tally],
) -> Bool {
  days.size == sheet.entries.size and every index in 0..days.size {
    day = sheet.span.first + index
    standard = calendar.agreement.standard_day
    days[index].span.first == day
      and days[index].span.last == day
      and days[index].minutes == (sheet.entries[index] else 0)
      and days[index].limit
        == if is_valid and planned_on(calendar, day) > standard {
          planned_on(calendar, day)
        } else {
          standard
        }
  }
}

// Each day of employment is in the tally of one week.
pub spec fn is_weekly_pass(
  calendar: Calendar,
  is_valid: Bool,
  employed: Span,
  days: [Tally],
  weeks: [Tally],
) -> Bool {
  are_consecutive(weeks, employed.first, employed.last + 1)
    and every week in weeks { is_week_tally(calendar, is_valid, employed, days, week) }
}

// The tally is for the employed days of one of the calendar's weeks, and has only their regular
// time. Its limit is the standard week, or a valid calendar's plan for those days if that's longer.
pub spec fn is_week_tally(
  calendar: Calendar,
  is_valid: Bool,
  employed: Span,
  days: [Tally],
  week: Tally,
) -> Bool {
  period = calendar.agreement.period
  first = period.first + (week.span.first - period.first) / 7 * 7
  last = min(first + 6, period.last)
  standard = calendar.agreement.standard_week * (last - first + 1) / 7
  planned = part(calendar.planned, period, week.span).sum()

  week.span.first == max(first, employed.first)
    and week.span.last == min(last, employed.last)
    and week.minutes == part(days, employed, week.span).sum(day => day.regular())
    and week.limit == if is_valid and planned > standard { planned } else { standard }
}

// The tally has only the weeks' regular time. Its limit is a standard week for each seven days of
// employment, rounded down to a minute.
pub spec fn is_period_pass(
  agreement: Agreement,
  employed: Span,
  weeks: [Tally],
  period: Tally,
) -> Bool {
  period.span == employed
    and period.minutes == weeks.sum(week => week.regular())
    and period.limit == agreement.standard_week * (employed.last - employed.first + 1) / 7
}

// The tallies' spans follow one another from the day `start` up to, but not including, `end`.
pub spec fn are_consecutive(tallies: [Tally], start: Int, end: Int) -> Bool {
  if tallies.is_empty() { return start == end }
  tallies[0].span.first == start
    and tallies[tallies.size - 1].span.last + 1 == end
    and every index in 1..tallies.size {
      tallies[index].span.first == tallies[index - 1].span.last + 1
    }
}

spec fn planned_on(calendar: Calendar, day: Int) -> Int {
  calendar.planned.get(day - calendar.agreement.period.first) else 0
}

// Given an item for each day of `whole`, returns those for the days of `span`.
spec fn part<T: Exact>(items: [T], whole: Span, span: Span) -> [T] {
  start = span.first - whole.first
  end = span.last + 1 - whole.first
  if 0 <= start <= end <= items.size { items[start..end] } else { [] }
}
