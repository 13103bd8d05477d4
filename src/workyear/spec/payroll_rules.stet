// The rules that pay months keep. `payroll.settle` claims `is_payroll` of its result and the
// statement that `overtime.settle` gives, so each rule below holds for all that it returns. Nothing
// here runs.
part payroll_definitions, payroll_sum_lemmas, payroll_closed_month_lemmas

import ../calendar { Calendar }
import ../overtime { Statement, Tally }
import ../paymonth { is_one_month }
import ../payroll { Payslip, Share }
import ../span { Span }
import ../timesheet { Timesheet }
import ./month_boundaries { is_closing_date, pay_month_of }
import ./overtime_rules { has_its_weeks, is_statement, part, weeks_are_the_calendars, worked_on }
import ./validity { keeps_agreement }

// Two settlements that were given the same hours and employment up to a closing date have the same
// payslips up to it, whatever either was given for the days after.
pub proof fn a_closed_month_never_changes(
  calendar: Calendar,
  closing: Int,
  pay_early: Bool,
  closing_date: Int,
  one: Settlement,
  other: Settlement,
) {
  require is_settlement(calendar, closing, pay_early, one),
    is_settlement(calendar, closing, pay_early, other)
  require is_closing_date(closing, closing_date), agree_up_to(closing_date, one, other)
  claim every index, slip in one.payslips {
    if slip.span.first <= closing_date { other.payslips.get(index) == slip }
  }

  prove every index in 0..one.payslips.size {
    if one.payslips[index].span.first <= closing_date {
      other.payslips.get(index) == one.payslips[index]
    }
  } by {
    payslip_is_the_same(calendar, closing, pay_early, closing_date, one, other, index)
  }
}

pub proof fn months_add_up_to_the_totals(
  calendar: Calendar,
  sheet: Timesheet,
  statement: Statement,
  closing: Int,
  pay_early: Bool,
  payslips: [Payslip],
) {
  require is_statement(calendar, sheet, statement),
    is_payroll(calendar, statement, closing, pay_early, payslips)
  claim payslips.sum(slip => time_on(slip)) == statement.worked()
  claim payslips.sum(slip => paid(slip.days)) == statement.daily_overtime()
  claim payslips.sum(slip => paid(slip.weeks)) == statement.weekly_overtime()
  claim payslips.sum(slip => paid_for_period(slip)) == statement.period_overtime()

  first_months_add_up(calendar, sheet, statement, closing, pay_early, payslips, payslips.size)
  prove every week in statement.weeks {
    due_by(calendar, statement, week, statement.period.span.last) == week.overtime()
  }
}

// No month takes back what an earlier one paid.
pub proof fn no_figure_is_negative(
  calendar: Calendar,
  sheet: Timesheet,
  statement: Statement,
  closing: Int,
  pay_early: Bool,
  payslips: [Payslip],
) {
  require is_statement(calendar, sheet, statement),
    is_payroll(calendar, statement, closing, pay_early, payslips)
  claim every slip in payslips { has_no_negative_figure(slip) and slip.earlier >= 0 }

  prove every slip in payslips { has_no_negative_figure(slip) } by {
    nothing_is_taken_back(calendar, sheet, statement, closing, pay_early, slip)
  }
}

// Nobody is ever paid more period overtime than they turn out to be owed, and what a month takes
// off is just what the months before it paid.
pub proof fn the_period_is_never_overpaid(
  calendar: Calendar,
  sheet: Timesheet,
  statement: Statement,
  closing: Int,
  pay_early: Bool,
  payslips: [Payslip],
  index: Int,
) {
  require is_statement(calendar, sheet, statement),
    is_payroll(calendar, statement, closing, pay_early, payslips)
  require 0 <= index < payslips.size

  spec earlier = payslips[..index].sum(slip => paid_for_period(slip))
  claim earlier + paid_for_period(payslips[index]) <= statement.period_overtime()
  claim if payslips[index].period is some(share) { share.earlier == earlier }

  first_months_add_up(calendar, sheet, statement, closing, pay_early, payslips, index)
  what_is_due_stays_due(
    calendar,
    sheet,
    statement,
    pay_early,
    payslips[index].span.last,
    statement.period.span.last,
  )
}

// The rules above are about shares, and this ties them to the figures that are reported.
pub proof fn each_figure_is_from_its_own_shares(
  calendar: Calendar,
  statement: Statement,
  closing: Int,
  pay_early: Bool,
  payslips: [Payslip],
  index: Int,
) {
  require is_payroll(calendar, statement, closing, pay_early, payslips), 0 <= index < payslips.size

  spec slip = payslips[index]
  claim slip.worked() == time_on(slip)
  claim slip.daily_overtime() == paid(slip.days)
  claim slip.weekly_overtime() == paid(slip.weeks)
  claim slip.period_overtime() == paid_for_period(slip)
  claim slip.overtime() == overtime_on(slip)
  claim slip.to_date() == payslips[..index + 1].sum(month => overtime_on(month))

  earlier_is_the_sum(calendar, statement, closing, pay_early, payslips, index)
}
