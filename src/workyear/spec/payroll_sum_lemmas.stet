// The lemmas behind the rules that the months add up, and that none takes back or overpays.
part of payroll_rules

proof fn first_months_add_up(
  calendar: Calendar,
  sheet: Timesheet,
  statement: Statement,
  closing: Int,
  pay_early: Bool,
  payslips: [Payslip],
  count: Int,
) {
  require is_statement(calendar, sheet, statement),
    is_payroll(calendar, statement, closing, pay_early, payslips)
  require 0 <= count <= payslips.size

  spec employed = statement.period.span
  spec last = if count == 0 { employed.first - 1 } else { payslips[count - 1].span.last }
  spec days = statement.days[..last + 1 - employed.first]
  claim payslips[..count].sum(slip => time_on(slip)) == days.sum(day => day.minutes)
  claim payslips[..count].sum(slip => paid(slip.days)) == days.sum(day => day.overtime())
  claim payslips[..count].sum(slip => paid(slip.weeks))
    == statement.weeks.sum(week => due_by(calendar, statement, week, last))
  claim payslips[..count].sum(slip => paid_for_period(slip))
    == period_due_by(calendar, statement, pay_early, last)

  if count > 0 {
    spec slip = payslips[count - 1]
    first_months_add_up(calendar, sheet, statement, closing, pay_early, payslips, count - 1)
    whole_shares_add_up(slip.days, part(statement.days, employed, slip.span))
    week_shares_add_up(calendar, sheet, statement, slip.span, slip.weeks, statement.weeks.size)
    period_share_is_what_became_due(calendar, statement, pay_early, slip)
  } else {
    prove every week in statement.weeks { due_by(calendar, statement, week, last) == 0 }
    ended_weeks_come_first(statement.weeks, last, 0)
  }
}

proof fn whole_shares_add_up(shares: [Share], tallies: [Tally]) {
  require are_whole(shares, tallies)
  claim shares.sum(share => share.tally.minutes) == tallies.sum(tally => tally.minutes)
  claim paid(shares) == tallies.sum(tally => tally.overtime())

  if not shares.is_empty() {
    whole_shares_add_up(shares[..shares.size - 1], tallies[..shares.size - 1])
  }
}

// For each of the first `count` weeks, the month pays what became due during it.
proof fn week_shares_add_up(
  calendar: Calendar,
  sheet: Timesheet,
  statement: Statement,
  month: Span,
  shares: [Share],
  count: Int,
) {
  require is_statement(calendar, sheet, statement), statement.period.span.covers(month)
  require are_week_shares(calendar, statement, month, shares), 0 <= count <= statement.weeks.size

  spec start = week_index(calendar, statement, month.first)
  claim statement.weeks[..count].sum(week => due_by(calendar, statement, week, month.last))
    == statement.weeks[..count].sum(week => due_by(calendar, statement, week, month.first - 1))
      + paid(shares[..min(max(count - start, 0), shares.size)])
  claim start + shares.size <= statement.weeks.size

  weeks_are_the_calendars(calendar, statement)
  if count > 0 {
    week_shares_add_up(calendar, sheet, statement, month, shares, count - 1)
    spec week = statement.weeks[count - 1]
    prove due_by(calendar, statement, week, month.last)
        - due_by(calendar, statement, week, month.first - 1)
      == if start <= count - 1 < start + shares.size {
        shares[count - 1 - start].overtime()
      } else {
        0
      }
  }
}

proof fn period_share_is_what_became_due(
  calendar: Calendar,
  statement: Statement,
  pay_early: Bool,
  slip: Payslip,
) {
  require has_its_weeks(calendar, statement), statement.period.span.covers(slip.span)
  require is_period_share(calendar, statement, pay_early, slip.span, slip.period)
  claim paid_for_period(slip)
    == period_due_by(calendar, statement, pay_early, slip.span.last)
      - period_due_by(calendar, statement, pay_early, slip.span.first - 1)

  if pay_early and slip.period is none {
    ended_weeks_come_first(statement.weeks, slip.span.first - 1, 0)
  }
}

proof fn nothing_is_taken_back(
  calendar: Calendar,
  sheet: Timesheet,
  statement: Statement,
  closing: Int,
  pay_early: Bool,
  slip: Payslip,
) {
  require is_statement(calendar, sheet, statement),
    is_payslip(calendar, statement, closing, pay_early, slip)
  claim has_no_negative_figure(slip)

  weeks_are_the_calendars(calendar, statement)
  spec start = week_index(calendar, statement, slip.span.first)
  prove every index in 0..slip.weeks.size { slip.weeks[index].overtime() >= 0 } by {
    what_is_over_stays_over(
      calendar,
      statement,
      statement.weeks[start + index],
      slip.span.first - 1,
      slip.span.last,
    )
  }

  what_is_due_stays_due(calendar, sheet, statement, pay_early, slip.span.first - 1, slip.span.last)
}

// The time in ended weeks only grows, and leaving before the period's end can only lower its limit.
proof fn what_is_due_stays_due(
  calendar: Calendar,
  sheet: Timesheet,
  statement: Statement,
  pay_early: Bool,
  day: Int,
  later: Int,
) {
  require is_statement(calendar, sheet, statement), day <= later
  claim period_due_by(calendar, statement, pay_early, day)
    <= period_due_by(calendar, statement, pay_early, later)

  ended_weeks_only_grow(statement.weeks, day, later)
}

proof fn ended_weeks_only_grow(weeks: [Tally], day: Int, later: Int) {
  require day <= later
  claim in_ended_weeks(weeks, day)
    <= in_ended_weeks(weeks, later)
    <= weeks.sum(week => week.regular())

  if not weeks.is_empty() { ended_weeks_only_grow(weeks[..weeks.size - 1], day, later) }
}

pub proof fn ended_weeks_come_first(weeks: [Tally], day: Int, count: Int) {
  require 0 <= count <= weeks.size
  require every index, week in weeks { (week.span.last <= day) == (index < count) }
  claim in_ended_weeks(weeks, day) == weeks[..count].sum(week => week.regular())

  if not weeks.is_empty() {
    ended_weeks_come_first(weeks[..weeks.size - 1], day, min(count, weeks.size - 1))
  }
}

// A week's time only grows, and leaving before its end can only lower its limit.
proof fn what_is_over_stays_over(
  calendar: Calendar,
  statement: Statement,
  week: Tally,
  day: Int,
  later: Int,
) {
  spec employed = statement.period.span

  require calendar.agreement.period.covers(employed),
    statement.days.size == employed.size(),
    day <= later
  require overtime_rules.is_week_tally(
    calendar,
    keeps_agreement(calendar.agreement, calendar.planned),
    employed,
    statement.days,
    week,
  )

  claim due_by(calendar, statement, week, day) <= due_by(calendar, statement, week, later)

  prove week.limit <= limit_for_staying(calendar, week.span.first)
  if week.span.first <= day < week.span.last {
    prove counted_by(statement, week, day)
      <= counted_by(statement, week, min(later, week.span.last))
  }
}

proof fn earlier_is_the_sum(
  calendar: Calendar,
  statement: Statement,
  closing: Int,
  pay_early: Bool,
  payslips: [Payslip],
  index: Int,
) {
  require is_payroll(calendar, statement, closing, pay_early, payslips), 0 <= index < payslips.size
  claim payslips[index].earlier == payslips[..index].sum(slip => overtime_on(slip))

  if index > 0 {
    earlier_is_the_sum(calendar, statement, closing, pay_early, payslips, index - 1)
  }
}
