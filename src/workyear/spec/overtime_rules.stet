// The rules that overtime keeps. `overtime.settle` claims `is_statement` of its result, and that
// the period's tally spans the days employed, so each rule below holds for all that it returns.
// Nothing here runs.
part overtime_definitions, overtime_lemmas

import ../agreement { Agreement }
import ../calendar { Calendar }
import ../overtime { Statement, Tally }
import ../span { Span }
import ../timesheet { DayMinutes, Timesheet }
import ./validity { days_of_week, keeps_agreement, week_count }

pub proof fn every_minute_is_counted_once(
  calendar: Calendar,
  sheet: Timesheet,
  statement: Statement,
) {
  require is_statement(calendar, sheet, statement)
  claim statement.worked() == sheet.entries.sum(entry => entry else 0)
  claim statement.worked()
    == statement.regular()
      + statement.daily_overtime()
      + statement.weekly_overtime()
      + statement.period_overtime()
  claim statement.overtime() == statement.worked() - statement.regular()

  all_work_is_tallied(sheet, statement.period.span, statement.days)

  // Both passes split their time in two, and hand on only the regular part.
  minutes_are_regular_or_overtime(statement.days)
  minutes_are_regular_or_overtime(statement.weeks)
}

// The rules below are about tallies, and this ties them to the totals that are reported.
pub proof fn each_total_is_from_its_own_pass(statement: Statement) {
  claim statement.daily_overtime() == statement.days.sum(day => max(day.minutes - day.limit, 0))
  claim statement.weekly_overtime()
    == statement.weeks.sum(week => max(week.minutes - week.limit, 0))
  claim statement.period_overtime() == max(statement.period.minutes - statement.period.limit, 0)
}

pub proof fn valid_long_hours_are_not_overtime(
  calendar: Calendar,
  sheet: Timesheet,
  statement: Statement,
) {
  require is_statement(calendar, sheet, statement),
    keeps_agreement(calendar.agreement, calendar.planned)
  claim every day in statement.days {
    day.overtime() <= max(day.minutes - planned_on(calendar, day.span.first), 0)
  }

  claim every week in statement.weeks {
    week.overtime() <= max(week.minutes - planned_for(calendar, week.span), 0)
  }
}

// Regular time averages at most a standard week over the days employed, and there's only period
// overtime if one more regular minute would be too many.
pub proof fn average_is_over_the_days_employed(
  calendar: Calendar,
  sheet: Timesheet,
  statement: Statement,
) {
  require is_statement(calendar, sheet, statement)

  spec allowed = calendar.agreement.standard_week * statement.period.span.size()
  claim 7 * statement.regular() <= allowed
  claim if statement.period_overtime() > 0 { 7 * (statement.regular() + 1) > allowed }
}

pub proof fn no_calendar_hides_overtime(
  calendar: Calendar,
  sheet: Timesheet,
  statement: Statement,
) {
  require is_statement(calendar, sheet, statement)

  spec agreement = calendar.agreement
  claim every day in statement.days {
    day.regular() <= max(agreement.standard_day, agreement.max_day)
  }

  claim every week in statement.weeks {
    week.regular() <= max(agreement.standard_week, agreement.max_week)
  }

  prove every week in statement.weeks {
    week.limit <= max(agreement.standard_week, agreement.max_week)
  } by {
    week_limit_is_allowed(calendar, statement.period.span, statement.days, week)
  }
}

pub proof fn keeping_to_a_valid_calendar_is_never_overtime(
  calendar: Calendar,
  sheet: Timesheet,
  statement: Statement,
) {
  require is_statement(calendar, sheet, statement),
    keeps_agreement(calendar.agreement, calendar.planned)
  require statement.period.span == calendar.agreement.period
  require every index, planned in calendar.planned {
    worked_on(sheet, calendar.agreement.period.first + index) <= planned
  }

  claim statement.overtime() == 0

  spec period = calendar.agreement.period
  prove every day in statement.days { day.overtime() == 0 }
  prove every week in statement.weeks { week.overtime() == 0 } by {
    regular_time_is_within(
      part(statement.days, period, week.span),
      part(calendar.planned, period, week.span),
    )
  }

  regular_time_is_within(statement.days, calendar.planned)
}

// The plant can't save overtime by breaking the agreement. This is about the total, since time that
// the daily pass takes under the invalid calendar may be weekly or period overtime under the other.
pub proof fn an_invalid_calendar_never_gives_less_overtime(
  invalid: Calendar,
  other: Calendar,
  sheet: Timesheet,
  under_invalid: Statement,
  under_other: Statement,
) {
  require not keeps_agreement(invalid.agreement, invalid.planned)
  require invalid.agreement.period == other.agreement.period,
    invalid.agreement.standard_day == other.agreement.standard_day,
    invalid.agreement.standard_week == other.agreement.standard_week
  require is_statement(invalid, sheet, under_invalid), is_statement(other, sheet, under_other)
  require under_invalid.period.span == under_other.period.span
  claim under_invalid.overtime() >= under_other.overtime()

  spec employed = under_invalid.period.span
  weeks_are_the_calendars(invalid, under_invalid)
  weeks_are_the_calendars(other, under_other)

  // No limit is higher under the invalid calendar, so no pass leaves more regular time.
  prove every index, day in under_invalid.days {
    day.regular() <= under_other.days[index].regular()
  }

  prove every index, week in under_invalid.weeks {
    week.regular() <= under_other.weeks[index].regular()
  } by {
    regular_time_is_no_more(
      part(under_invalid.days, employed, week.span),
      part(under_other.days, employed, week.span),
    )
  }

  regular_time_is_no_more(under_invalid.weeks, under_other.weeks)

  // The same time was worked, and all of it that isn't regular is overtime.
  all_work_is_tallied(sheet, employed, under_invalid.days)
  all_work_is_tallied(sheet, employed, under_other.days)
  minutes_are_regular_or_overtime(under_invalid.days)
  minutes_are_regular_or_overtime(under_invalid.weeks)
  minutes_are_regular_or_overtime(under_other.days)
  minutes_are_regular_or_overtime(under_other.weeks)
}
