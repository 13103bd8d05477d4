// Sorts one employee's overtime into the pay months that pay it.
pub module

import time { Date, DayNumber }
import ./calendar { Calendar }
import ./overtime { Statement, Tally, limit_for }
import ./paymonth { ClosingDay, PayMonth }
import ./span { Span }
import ./spec/overtime_rules
import ./spec/payroll_rules
import ./spec/validity { keeps_agreement }
import ./timesheet { Timesheet }

// What a month pays for a day, a week or the period. That's the tally's overtime, less what
// earlier months paid for it, as they may for a split week or a period that's paid early.
pub data Share { tally: Tally, earlier: Size = 0 }

pub fn Share.overtime(self) -> Int { @tally.overtime() - @earlier }

// One employee's result for one pay month.
pub data Payslip {
  month: PayMonth,
  span: Span,          // the month's days on which they were employed within the period
  days: List<Share>,   // one for each of those days
  weeks: List<Share>,  // one for each week that has any of them
  period: Share?,      // in their last month, and if paying early, once a week of theirs has ended
  earlier: Int,        // their overtime in all of the period's earlier months
}

pub fn Payslip.worked(self) -> Int { @days.sum(day => day.tally.minutes) }

pub fn Payslip.daily_overtime(self) -> Int { @days.sum(day => day.overtime()) }

pub fn Payslip.weekly_overtime(self) -> Int { @weeks.sum(week => week.overtime()) }

pub fn Payslip.period_overtime(self) -> Int {
  if @period is some(share) { share.overtime() } else { 0 }
}

pub fn Payslip.overtime(self) -> Int { @daily_overtime() + @weekly_overtime() + @period_overtime() }

pub fn Payslip.to_date(self) -> Int { @earlier + @overtime() }

// Settles an employee as `overtime.settle` does, and fails as it does. Returns a payslip for each
// pay month in which they were employed within the period, earliest first. A month's payslip is
// final once the timesheet has all the hours from the period's start to that month's closing date.
//
// Period overtime waits for the month of their last day. With `pay_early`, each month before that
// pays what the weeks that have ended put over the limit for staying to the period's end.
pub fn settle(
  calendar: Calendar,
  sheet: Timesheet,
  joined: Date?,
  left: Date?,
  closing: ClosingDay,
  pay_early: Bool = false,
) -> List<Payslip> {
  claim succeeds
    == (calendar.agreement.days_employed(joined, left) is some(span)
      and overtime_rules.is_all_within(sheet, span))
  claim if succeeds {
    any overtime.settle(_, _, _, _) returned statement {
      statement.period.span == calendar.agreement.days_employed(joined, left)
        and overtime_rules.is_statement(calendar, sheet, statement)
        and payroll_rules.is_payroll(calendar, statement, closing, pay_early, result)
    }
  }

  statement = overtime.settle(calendar, sheet, joined, left)
  employed = statement.period.span
  is_valid = calendar.is_valid()

  var payslips = List<Payslip>()
  months = paymonth.split(employed, closing)
  for done, span in months {
    // Each month so far has one payslip, in order.
    invariant payslips.size == done
    invariant every index, slip in payslips { slip.span == months[index] }
    invariant every slip in payslips {
      payroll_rules.is_payslip(calendar, statement, closing, pay_early, slip)
    }

    invariant done == 0 or payslips[0].earlier == 0
    invariant every index in 1..done { payroll_rules.follows(payslips[index], payslips[index - 1]) }

    payslips.push(Payslip {
      month: PayMonth.of(span.first_date(), closing),
      span,
      days: days_in(statement, span).map(tally => Share { tally }),
      weeks: share_weeks(calendar, is_valid, statement, span),
      period: share_period(calendar, statement, span, pay_early),
      earlier: if payslips.last() is some(previous) { previous.to_date() } else { 0 },
    })
  }

  payslips
}

fn days_in(statement: Statement, span: Span) -> [Tally] {
  require statement.period.span.covers(span)

  start = span.first - statement.period.span.first
  statement.days[start..start + span.size()]
}

fn share_weeks(
  calendar: Calendar,
  is_valid: Bool,
  statement: Statement,
  month: Span,
) -> List<Share> {
  proved require is_valid == keeps_agreement(calendar.agreement, calendar.planned)
  proved require overtime_rules.has_its_weeks(calendar, statement)
    and statement.period.span.covers(month)
  claim payroll_rules.are_week_shares(calendar, statement, month, result)

  proof overtime_rules.weeks_are_the_calendars(calendar, statement)

  start = calendar.agreement.period.week_of(statement.period.span.first).first
  statement.weeks[(month.first - start) / 7..(month.last - start) / 7 + 1].map(week => Share {
    tally: week_up_to(calendar, is_valid, statement, week, month.last),
    earlier: if week.span.first < month.first {
      week_up_to(calendar, is_valid, statement, week, month.first - 1).overtime()
    } else {
      0
    },
  })
}

// Returns a week's tally as it stands on a closing date. If the person's days in it go on, it has
// the limit for staying to the week's end. Leaving sooner could only lower that, so what's over it
// stays overtime, whatever happens next.
fn week_up_to(
  calendar: Calendar,
  is_valid: Bool,
  statement: Statement,
  week: Tally,
  closing_date: DayNumber,
) -> Tally {
  proved require is_valid == keeps_agreement(calendar.agreement, calendar.planned)
  claim if week.span.last <= closing_date {
    result == week
  } else {
    result.span.first == week.span.first
      and result.span.last == closing_date
      and result.minutes == payroll_rules.counted_by(statement, week, closing_date)
      and result.limit == payroll_rules.limit_for_staying(calendar, week.span.first)
  }

  if week.span.last <= closing_date { return week }

  span = Span { first: week.span.first, last: closing_date }
  whole_week = calendar.agreement.period.week_of(span.first)
  planned = calendar.planned_minutes(Span { first: span.first, last: whole_week.last })
  Tally {
    span,
    minutes: days_in(statement, span).sum(day => day.regular()),
    limit: limit_for(calendar.agreement.standard_minutes(whole_week), planned, is_valid),
  }
}

fn share_period(calendar: Calendar, statement: Statement, month: Span, pay_early: Bool) -> Share? {
  proved require overtime_rules.has_its_weeks(calendar, statement)
    and statement.period.span.covers(month)
  claim payroll_rules.is_period_share(calendar, statement, pay_early, month, result)

  if not pay_early {
    is_last = month.last == statement.period.span.last
    return if is_last { Share { tally: statement.period } } else { none }
  }

  Share {
    tally: try period_up_to(calendar, statement, month.last),
    earlier: period_up_to(calendar, statement, month.first - 1)?.overtime() else 0,
  }
}

// Returns the period's tally as it stands on a closing date. If the person's days go on, it has
// only the weeks that have ended, and is none until one has. Its limit is then for staying to the
// period's end, even if they're known to leave sooner, so that a later leaving date can't change a
// closed month.
fn period_up_to(calendar: Calendar, statement: Statement, closing_date: Int) -> Tally? {
  proved require overtime_rules.has_its_weeks(calendar, statement)
    and closing_date >= statement.period.span.first - 1
  claim if statement.period.span.last <= closing_date {
    result == statement.period
  } else if result is some(tally) {
    payroll_rules.is_early_tally(calendar, statement, closing_date, tally)
  } else {
    payroll_rules.last_week_end(calendar, closing_date) < statement.period.span.first
      and payroll_rules.in_ended_weeks(statement.weeks, closing_date) == 0
  }

  (period, employed) = (calendar.agreement.period, statement.period.span)
  if employed.last <= closing_date { return statement.period }

  ended = statement.weeks[..(closing_date + 1 - period.week_of(employed.first).first) / 7]
  proof overtime_rules.weeks_are_the_calendars(calendar, statement)
  proof payroll_rules.ended_weeks_come_first(statement.weeks, closing_date, ended.size)

  latest = try ended.last()
  Tally {
    span: Span { first: employed.first, last: latest.span.last },
    minutes: ended.sum(week => week.regular()),
    limit: calendar.agreement.standard_minutes(Span { first: employed.first, last: period.last }),
  }
}
