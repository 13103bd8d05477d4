// What each overtime pass has to find, and the rules that follow from that. `settle` claims
// `is_statement` of its result, and that the period's tally spans the days employed, so each rule
// below holds for all that it returns. Nothing here runs. The definitions are kept apart from
// overtime.stet so that one slip can't change both.
import ../agreement { Agreement }
import ../calendar { Calendar }
import ../overtime { Statement, Tally }
import ../span { Span }
import ../timesheet { DayMinutes, Timesheet }
import ./validity { days_of_week, keeps_agreement, week_count }

pub proof fn every_minute_is_counted_once(
  calendar: Calendar,
  sheet: Timesheet,
  statement: Statement,
) {
  require is_statement(calendar, sheet, statement)
  claim statement.worked() == sheet.entries.sum(entry => entry else 0)
  claim statement.worked()
    == statement.regular()
      + statement.daily_overtime()
      + statement.weekly_overtime()
      + statement.period_overtime()
  claim statement.overtime() == statement.worked() - statement.regular()

  all_work_is_tallied(sheet, statement.period.span, statement.days)

  // Both passes split their time in two, and hand on only the regular part.
  minutes_are_regular_or_overtime(statement.days)
  minutes_are_regular_or_overtime(statement.weeks)
}

// The rules below are about tallies, and this ties them to the totals that are reported.
pub proof fn each_total_is_from_its_own_pass(statement: Statement) {
  claim statement.daily_overtime() == statement.days.sum(day => max(day.minutes - day.limit, 0))
  claim statement.weekly_overtime()
    == statement.weeks.sum(week => max(week.minutes - week.limit, 0))
  claim statement.period_overtime() == max(statement.period.minutes - statement.period.limit, 0)
}

pub proof fn valid_long_hours_are_not_overtime(
  calendar: Calendar,
  sheet: Timesheet,
  statement: Statement,
) {
  require is_statement(calendar, sheet, statement),
    keeps_agreement(calendar.agreement, calendar.planned)
  claim every day in statement.days {
    day.overtime() <= max(day.minutes - planned_on(calendar, day.span.first), 0)
  }

  claim every week in statement.weeks {
    week.overtime() <= max(week.minutes - planned_for(calendar, week.span), 0)
  }
}

// Regular time averages at most a standard week over the days employed, and there's only period
// overtime if one more regular minute would be too many.
pub proof fn average_is_over_the_days_employed(
  calendar: Calendar,
  sheet: Timesheet,
  statement: Statement,
) {
  require is_statement(calendar, sheet, statement)

  spec allowed = calendar.agreement.standard_week * statement.period.span.size()
  claim 7 * statement.regular() <= allowed
  claim if statement.period_overtime() > 0 { 7 * (statement.regular() + 1) > allowed }
}

pub proof fn no_calendar_hides_overtime(
  calendar: Calendar,
  sheet: Timesheet,
  statement: Statement,
) {
  require is_statement(calendar, sheet, statement)

  spec agreement = calendar.agreement
  claim every day in statement.days {
    day.regular() <= max(agreement.standard_day, agreement.max_day)
  }

  claim every week in statement.weeks {
    week.regular() <= max(agreement.standard_week, agreement.max_week)
  }

  prove every week in statement.weeks {
    week.limit <= max(agreement.standard_week, agreement.max_week)
  } by {
    week_limit_is_allowed(calendar, statement.period.span, statement.days, week)
  }
}

pub proof fn keeping_to_a_valid_calendar_is_never_overtime(
  calendar: Calendar,
  sheet: Timesheet,
  statement: Statement,
) {
  require is_statement(calendar, sheet, statement),
    keeps_agreement(calendar.agreement, calendar.planned)
  require statement.period.span == calendar.agreement.period
  require every index, planned in calendar.planned {
    worked_on(sheet, calendar.agreement.period.first + index) <= planned
  }

  claim statement.overtime() == 0

  spec period = calendar.agreement.period
  prove every day in statement.days { day.overtime() == 0 }
  prove every week in statement.weeks { week.overtime() == 0 } by {
    regular_time_is_within(
      part(statement.days, period, week.span),
      part(calendar.planned, period, week.span),
    )
  }

  regular_time_is_within(statement.days, calendar.planned)
}

// The plant can't save overtime by breaking the agreement. This is about the total, since time that
// the daily pass takes under the invalid calendar may be weekly or period overtime under the other.
pub proof fn an_invalid_calendar_never_gives_less_overtime(
  invalid: Calendar,
  other: Calendar,
  sheet: Timesheet,
  under_invalid: Statement,
  under_other: Statement,
) {
  require not keeps_agreement(invalid.agreement, invalid.planned)
  require invalid.agreement.period == other.agreement.period,
    invalid.agreement.standard_day == other.agreement.standard_day,
    invalid.agreement.standard_week == other.agreement.standard_week
  require is_statement(invalid, sheet, under_invalid), is_statement(other, sheet, under_other)
  require under_invalid.period.span == under_other.period.span
  claim under_invalid.overtime() >= under_other.overtime()

  spec employed = under_invalid.period.span
  weeks_are_the_calendars(invalid, false, employed, under_invalid.days, under_invalid.weeks)
  weeks_are_the_calendars(
    other,
    keeps_agreement(other.agreement, other.planned),
    employed,
    under_other.days,
    under_other.weeks,
  )

  // No limit is higher under the invalid calendar, so no pass leaves more regular time.
  prove every index, day in under_invalid.days {
    day.regular() <= under_other.days[index].regular()
  }

  prove every index, week in under_invalid.weeks {
    week.regular() <= under_other.weeks[index].regular()
  } by {
    regular_time_is_no_more(
      part(under_invalid.days, employed, week.span),
      part(under_other.days, employed, week.span),
    )
  }

  regular_time_is_no_more(under_invalid.weeks, under_other.weeks)

  // The same time was worked, and all of it that isn't regular is overtime.
  all_work_is_tallied(sheet, employed, under_invalid.days)
  all_work_is_tallied(sheet, employed, under_other.days)
  minutes_are_regular_or_overtime(under_invalid.days)
  minutes_are_regular_or_overtime(under_invalid.weeks)
  minutes_are_regular_or_overtime(under_other.days)
  minutes_are_regular_or_overtime(under_other.weeks)
}

pub spec fn is_statement(calendar: Calendar, sheet: Timesheet, statement: Statement) -> Bool {
  is_valid = keeps_agreement(calendar.agreement, calendar.planned)
  employed = statement.period.span
  calendar.agreement.period.covers(employed)
    and is_all_within(sheet, employed)
    and is_daily_pass(calendar, is_valid, employed, sheet, statement.days)
    and is_weekly_pass(calendar, is_valid, employed, statement.days, statement.weeks)
    and statement.weeks.sum(week => week.minutes) == statement.days.sum(day => day.regular())
    and is_period_pass(calendar.agreement, employed, statement.weeks, statement.period)
}

// Every record on the timesheet is for one of these days.
pub spec fn is_all_within(sheet: Timesheet, days: Span) -> Bool {
  every index, entry in sheet.entries {
    entry is none or days.first <= sheet.span.first + index <= days.last
  }
}

// Each day of employment has a tally of all that was worked on it. Its limit is the standard day,
// or a valid calendar's plan if that's longer.
pub spec fn is_daily_pass(
  calendar: Calendar,
  is_valid: Bool,
  employed: Span,
  sheet: Timesheet,
  days: [Tally],
) -> Bool {
  days.size == employed.last - employed.first + 1 and every index in 0..days.size {
    day = employed.first + index
    standard = calendar.agreement.standard_day
    days[index].span.first == day
      and days[index].span.last == day
      and days[index].minutes == worked_on(sheet, day)
      and days[index].limit
        == if is_valid and planned_on(calendar, day) > standard {
          planned_on(calendar, day)
        } else {
          standard
        }
  }
}

// Each day of employment is in the tally of one week.
pub spec fn is_weekly_pass(
  calendar: Calendar,
  is_valid: Bool,
  employed: Span,
  days: [Tally],
  weeks: [Tally],
) -> Bool {
  are_consecutive(weeks, employed.first, employed.last + 1)
    and every week in weeks { is_week_tally(calendar, is_valid, employed, days, week) }
}

// The tally is for the employed days of one of the calendar's weeks, and has only their regular
// time. Its limit is the standard week, or a valid calendar's plan for those days if that's longer.
pub spec fn is_week_tally(
  calendar: Calendar,
  is_valid: Bool,
  employed: Span,
  days: [Tally],
  week: Tally,
) -> Bool {
  period = calendar.agreement.period
  first = period.first + (week.span.first - period.first) / 7 * 7
  last = min(first + 6, period.last)
  standard = calendar.agreement.standard_week * (last - first + 1) / 7
  planned = planned_for(calendar, week.span)

  week.span.first == max(first, employed.first)
    and week.span.last == min(last, employed.last)
    and week.minutes == part(days, employed, week.span).sum(day => day.regular())
    and week.limit == if is_valid and planned > standard { planned } else { standard }
}

// The tally has only the weeks' regular time. Its limit is a standard week for each seven days of
// employment, rounded down to a minute.
pub spec fn is_period_pass(
  agreement: Agreement,
  employed: Span,
  weeks: [Tally],
  period: Tally,
) -> Bool {
  period.span == employed
    and period.minutes == weeks.sum(week => week.regular())
    and period.limit == agreement.standard_week * (employed.last - employed.first + 1) / 7
}

// The tallies' spans follow one another from the day `start` up to, but not including, `end`.
pub spec fn are_consecutive(tallies: [Tally], start: Int, end: Int) -> Bool {
  if tallies.is_empty() { return start == end }
  tallies[0].span.first == start
    and tallies[tallies.size - 1].span.last + 1 == end
    and every index in 1..tallies.size {
      tallies[index].span.first == tallies[index - 1].span.last + 1
    }
}

pub spec fn worked_on(sheet: Timesheet, day: Int) -> Int {
  if sheet.entries.get(day - sheet.span.first) is some(some(minutes)) { minutes } else { 0 }
}

spec fn planned_on(calendar: Calendar, day: Int) -> Int {
  calendar.planned.get(day - calendar.agreement.period.first) else 0
}

spec fn planned_for(calendar: Calendar, span: Span) -> Int {
  part(calendar.planned, calendar.agreement.period, span).sum()
}

// Given an item for each day of `whole`, returns those for the days of `span`.
pub spec fn part<T: Exact>(items: [T], whole: Span, span: Span) -> [T] {
  start = span.first - whole.first
  end = span.last + 1 - whole.first
  if 0 <= start <= end <= items.size { items[start..end] } else { [] }
}

proof fn all_work_is_tallied(sheet: Timesheet, employed: Span, days: [Tally]) {
  require is_all_within(sheet, employed), days.size == employed.size()
  require every index, day in days { day.minutes == worked_on(sheet, employed.first + index) }
  claim days.sum(day => day.minutes) == sheet.entries.sum(entry => entry else 0)

  work_is_tallied_before(sheet, employed, days, max(employed.last, sheet.span.last) + 1)
}

// The tallies and the timesheet have the same total for the days before `end`.
proof fn work_is_tallied_before(sheet: Timesheet, employed: Span, days: [Tally], end: Int) {
  require is_all_within(sheet, employed), days.size == employed.size()
  require every index, day in days { day.minutes == worked_on(sheet, employed.first + index) }
  decreases end - min(employed.first, sheet.span.first)
  claim days[..min(max(end - employed.first, 0), days.size)].sum(day => day.minutes)
    == sheet.entries[..min(max(end - sheet.span.first, 0), sheet.entries.size)].sum(
      entry => entry else 0
    )

  if end > min(employed.first, sheet.span.first) {
    work_is_tallied_before(sheet, employed, days, end - 1)
  }
}

proof fn minutes_are_regular_or_overtime(tallies: [Tally]) {
  claim tallies.sum(tally => tally.minutes)
    == tallies.sum(tally => tally.regular()) + tallies.sum(tally => tally.overtime())
}

proof fn regular_time_is_within(days: [Tally], planned: [DayMinutes]) {
  require days.size == planned.size, every index, day in days { day.minutes <= planned[index] }
  claim days.sum(day => day.regular()) <= planned.sum()

  if not days.is_empty() {
    regular_time_is_within(days[..days.size - 1], planned[..days.size - 1])
  }
}

proof fn regular_time_is_no_more(lower: [Tally], higher: [Tally]) {
  require lower.size == higher.size
  require every index, tally in lower { tally.regular() <= higher[index].regular() }
  claim lower.sum(tally => tally.regular()) <= higher.sum(tally => tally.regular())

  if not lower.is_empty() {
    regular_time_is_no_more(lower[..lower.size - 1], higher[..lower.size - 1])
  }
}

// Which days each weekly tally has depends only on the period and the days employed.
pub proof fn weeks_are_the_calendars(
  calendar: Calendar,
  is_valid: Bool,
  employed: Span,
  days: [Tally],
  weeks: [Tally],
) {
  spec period = calendar.agreement.period
  spec skipped = (employed.first - period.first) / 7

  require period.covers(employed), is_weekly_pass(calendar, is_valid, employed, days, weeks)

  claim weeks.size == (employed.last - period.first) / 7 + 1 - skipped
  claim every index, week in weeks {
    first = period.first + 7 * (skipped + index)
    week.span.first == max(first, employed.first)
      and week.span.last == min(first + 6, employed.last)
  }

  prove every index in 0..weeks.size {
    (weeks[index].span.first - period.first) / 7 == skipped + index
  } by {
    no_week_is_skipped(calendar, is_valid, employed, days, weeks, index)
  }
}

proof fn no_week_is_skipped(
  calendar: Calendar,
  is_valid: Bool,
  employed: Span,
  days: [Tally],
  weeks: [Tally],
  index: Int,
) {
  spec period = calendar.agreement.period

  require period.covers(employed), is_weekly_pass(calendar, is_valid, employed, days, weeks)
  require 0 <= index < weeks.size

  claim (weeks[index].span.first - period.first) / 7 == (employed.first - period.first) / 7 + index

  if index > 0 {
    no_week_is_skipped(calendar, is_valid, employed, days, weeks, index - 1)
  }
}

proof fn week_limit_is_allowed(calendar: Calendar, employed: Span, days: [Tally], week: Tally) {
  spec agreement = calendar.agreement

  require agreement.period.covers(employed)
  require is_week_tally(
    calendar,
    keeps_agreement(agreement, calendar.planned),
    employed,
    days,
    week,
  )

  claim week.limit <= max(agreement.standard_week, agreement.max_week)

  spec number = (week.span.first - agreement.period.first) / 7
  prove 0 <= number < week_count(calendar.planned)
  prove planned_for(calendar, week.span) <= days_of_week(calendar.planned, number).sum()
}
