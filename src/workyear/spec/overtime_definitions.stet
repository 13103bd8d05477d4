// What each overtime pass has to find. These definitions are only for claims, and are kept apart
// from overtime.stet so that one slip can't change both.
part of overtime_rules

pub spec fn is_statement(calendar: Calendar, sheet: Timesheet, statement: Statement) -> Bool {
  is_valid = keeps_agreement(calendar.agreement, calendar.planned)
  employed = statement.period.span
  calendar.agreement.period.covers(employed)
    and is_all_within(sheet, employed)
    and is_daily_pass(calendar, is_valid, employed, sheet, statement.days)
    and is_weekly_pass(calendar, is_valid, employed, statement.days, statement.weeks)
    and statement.weeks.sum(week => week.minutes) == statement.days.sum(day => day.regular())
    and is_period_pass(calendar.agreement, employed, statement.weeks, statement.period)
}

// This is the part of `is_statement` that's about the weeks, and needs no timesheet.
pub spec fn has_its_weeks(calendar: Calendar, statement: Statement) -> Bool {
  is_valid = keeps_agreement(calendar.agreement, calendar.planned)
  employed = statement.period.span
  calendar.agreement.period.covers(employed)
    and is_weekly_pass(calendar, is_valid, employed, statement.days, statement.weeks)
}

// Every record on the timesheet is for one of these days.
pub spec fn is_all_within(sheet: Timesheet, days: Span) -> Bool {
  every index, entry in sheet.entries {
    entry is none or days.first <= sheet.span.first + index <= days.last
  }
}

// Each day of employment has a tally of all that was worked on it. Its limit is the standard day,
// or a valid calendar's plan if that's longer.
pub spec fn is_daily_pass(
  calendar: Calendar,
  is_valid: Bool,
  employed: Span,
  sheet: Timesheet,
  days: [Tally],
) -> Bool {
  days.size == employed.last - employed.first + 1 and every index in 0..days.size {
    day = employed.first + index
    standard = calendar.agreement.standard_day
    days[index].span.first == day
      and days[index].span.last == day
      and days[index].minutes == worked_on(sheet, day)
      and days[index].limit
        == if is_valid and planned_on(calendar, day) > standard {
          planned_on(calendar, day)
        } else {
          standard
        }
  }
}

// Each day of employment is in the tally of one week.
pub spec fn is_weekly_pass(
  calendar: Calendar,
  is_valid: Bool,
  employed: Span,
  days: [Tally],
  weeks: [Tally],
) -> Bool {
  are_consecutive(weeks, employed.first, employed.last + 1)
    and every week in weeks { is_week_tally(calendar, is_valid, employed, days, week) }
}

// The tally is for the employed days of one of the calendar's weeks, and has only their regular
// time. Its limit is the standard week, or a valid calendar's plan for those days if that's longer.
pub spec fn is_week_tally(
  calendar: Calendar,
  is_valid: Bool,
  employed: Span,
  days: [Tally],
  week: Tally,
) -> Bool {
  period = calendar.agreement.period
  first = period.first + (week.span.first - period.first) / 7 * 7
  last = min(first + 6, period.last)
  standard = calendar.agreement.standard_week * (last - first + 1) / 7
  planned = planned_for(calendar, week.span)

  week.span.first == max(first, employed.first)
    and week.span.last == min(last, employed.last)
    and week.minutes == part(days, employed, week.span).sum(day => day.regular())
    and week.limit == if is_valid and planned > standard { planned } else { standard }
}

// The tally has only the weeks' regular time. Its limit is a standard week for each seven days of
// employment, rounded down to a minute.
pub spec fn is_period_pass(
  agreement: Agreement,
  employed: Span,
  weeks: [Tally],
  period: Tally,
) -> Bool {
  period.span == employed
    and period.minutes == weeks.sum(week => week.regular())
    and period.limit == agreement.standard_week * (employed.last - employed.first + 1) / 7
}

// The tallies' spans follow one another from the day `start` up to, but not including, `end`.
pub spec fn are_consecutive(tallies: [Tally], start: Int, end: Int) -> Bool {
  if tallies.is_empty() { return start == end }
  tallies[0].span.first == start
    and tallies[tallies.size - 1].span.last + 1 == end
    and every index in 1..tallies.size {
      tallies[index].span.first == tallies[index - 1].span.last + 1
    }
}

pub spec fn worked_on(sheet: Timesheet, day: Int) -> Int {
  if sheet.entries.get(day - sheet.span.first) is some(some(minutes)) { minutes } else { 0 }
}

spec fn planned_on(calendar: Calendar, day: Int) -> Int {
  calendar.planned.get(day - calendar.agreement.period.first) else 0
}

spec fn planned_for(calendar: Calendar, span: Span) -> Int {
  part(calendar.planned, calendar.agreement.period, span).sum()
}

// Given an item for each day of `whole`, returns those for the days of `span`.
pub spec fn part<T: Exact>(items: [T], whole: Span, span: Span) -> [T] {
  start = span.first - whole.first
  end = span.last + 1 - whole.first
  if 0 <= start <= end <= items.size { items[start..end] } else { [] }
}
