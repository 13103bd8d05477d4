// Finds overtime in three passes: by day, by week and over the period. Each pass is given only the
// regular time that the one before it left, so it can't count a minute again.
pub module

import time { Date }
import ./calendar { Calendar }
import ./span { Span }
import ./spec/overtime_rules
import ./timesheet { Timesheet }

// What one pass found for a day, a week or the period. `minutes` is the time worked in the span
// that no earlier pass took, and whatever is over `limit` is overtime.
pub data Tally { span: Span, minutes: Size, limit: Size }

pub fn Tally.regular(self) -> Size {
  claim result + @overtime() == @minutes

  min(@minutes, @limit)
}

pub fn Tally.overtime(self) -> Size {
  claim if @minutes <= @limit { result == 0 } else { @limit + result == @minutes }

  max(@minutes - @limit, 0)
}

// One employee's result. Its spans cover only the days that they were employed.
pub data Statement { days: List<Tally>, weeks: List<Tally>, period: Tally }

pub fn Statement.worked(self) -> Int { @days.sum(day => day.minutes) }

pub fn Statement.regular(self) -> Int { @period.regular() }

pub fn Statement.daily_overtime(self) -> Int { @days.sum(day => day.overtime()) }

pub fn Statement.weekly_overtime(self) -> Int { @weeks.sum(week => week.overtime()) }

pub fn Statement.period_overtime(self) -> Int { @period.overtime() }

pub fn Statement.overtime(self) -> Int {
  @daily_overtime() + @weekly_overtime() + @period_overtime()
}

// Why someone can't be settled.
pub type SettleError =
  | left_before_joining
  | not_employed        // on any day of the period
  | work_outside(Date)  // the first date that has a record, but isn't one of the days employed

// Finds one employee's overtime, averaged over the days of the period from `joined` to `left`. Both
// are days of employment, and none means a date beyond that end of the period. The timesheet may
// have any span, and a day with no record had no work. If the calendar isn't valid, its long days
// and weeks count for nothing, and the standard hours apply throughout.
pub fn settle(calendar: Calendar, sheet: Timesheet, joined: Date?, left: Date?) -> Statement {
  spec days_employed = calendar.agreement.days_employed(joined, left)
  claim succeeds == (days_employed is some(span) and overtime_rules.is_all_within(sheet, span))
  claim if succeeds { result.period.span == days_employed }
  claim if succeeds { overtime_rules.is_statement(calendar, sheet, result) }

  if joined is some(first) and left is some(last) and last < first {
    fail SettleError.left_before_joining
  }

  employed = calendar.agreement.days_employed(joined, left) else fail SettleError.not_employed
  if sheet.first_recorded_outside(employed) is some(date) { fail SettleError.work_outside(date) }

  is_valid = calendar.is_valid()
  days = tally_days(calendar, is_valid, employed, sheet)
  weeks = tally_weeks(calendar, is_valid, employed, days)
  period = Tally {
    span: employed,
    minutes: weeks.sum(week => week.regular()),
    limit: calendar.agreement.standard_minutes(employed),
  }

  Statement { days, weeks, period }
}

fn tally_days(calendar: Calendar, is_valid: Bool, employed: Span, sheet: Timesheet) -> List<Tally> {
  claim overtime_rules.is_daily_pass(calendar, is_valid, employed, sheet, result)

  planned = calendar.plan_for(employed)
  List.filled_by(employed.size(), index => Tally {
    span: Span.of_day(employed.first + index),
    minutes: sheet.minutes_on(employed.first + index),
    limit: limit_for(calendar.agreement.standard_day, planned[index], is_valid),
  })
}

// Weeks are the calendar's, so someone's first and last may have fewer than seven of their days.
fn tally_weeks(calendar: Calendar, is_valid: Bool, employed: Span, days: [Tally]) -> List<Tally> {
  require calendar.agreement.period.covers(employed), days.size == employed.size()
  claim overtime_rules.is_weekly_pass(calendar, is_valid, employed, days, result)
  claim result.sum(week => week.minutes) == days.sum(day => day.regular())

  agreement = calendar.agreement
  var weeks = List<Tally>(), done = 0
  while done < days.size {
    invariant 0 <= done <= days.size
    invariant done == 0
      or done == days.size
      or (employed.first + done - agreement.period.first) % 7 == 0
    invariant overtime_rules.are_consecutive(weeks, employed.first, employed.first + done)
    invariant every tally in weeks {
      overtime_rules.is_week_tally(calendar, is_valid, employed, days, tally)
    }

    invariant weeks.sum(tally => tally.minutes) == days[..done].sum(day => day.regular())

    first = employed.first + done
    week = agreement.period.week_of(first)
    span = Span { first, last: min(week.last, employed.last) }
    weeks.push(Tally {
      span,
      minutes: days[done..done + span.size()].sum(day => day.regular()),
      limit: limit_for(agreement.standard_minutes(week), calendar.planned_minutes(span), is_valid),
    })

    done += span.size()
  }

  weeks
}

// A valid plan can raise a limit above the standard, but a short day or week doesn't lower it.
internal fn limit_for(standard: Size, planned: Size, is_valid: Bool) -> Size {
  if is_valid { max(standard, planned) } else { standard }
}
