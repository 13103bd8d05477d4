// What each pay month has to pay, and the rules that follow from that. `payroll.settle` claims
// `is_payroll` of its result and the statement that `overtime.settle` gives, so each rule below
// holds for all that it returns. Nothing here runs. The definitions are kept apart from
// payroll.stet so that one slip can't change both.
import ../calendar { Calendar }
import ../overtime { Statement, Tally }
import ../paymonth { is_one_month }
import ../payroll { Payslip, Share }
import ../span { Span }
import ../timesheet { Timesheet }
import ./month_boundaries { is_closing_date, pay_month_of }
import ./overtime_rules { is_statement, part, weeks_are_the_calendars, worked_on }
import ./validity { keeps_agreement }

// Two settlements that were given the same hours and employment up to a closing date have the same
// payslips up to it, whatever either was given for the days after.
pub proof fn a_closed_month_never_changes(
  calendar: Calendar,
  closing: Int,
  pay_early: Bool,
  closing_date: Int,
  one: Settlement,
  other: Settlement,
) {
  require is_settlement(calendar, closing, pay_early, one),
    is_settlement(calendar, closing, pay_early, other)
  require is_closing_date(closing, closing_date), agree_up_to(closing_date, one, other)
  claim every index, slip in one.payslips {
    if slip.span.first <= closing_date { other.payslips.get(index) == slip }
  }

  prove every index in 0..one.payslips.size {
    if one.payslips[index].span.first <= closing_date {
      other.payslips.get(index) == one.payslips[index]
    }
  } by {
    payslip_is_the_same(calendar, closing, pay_early, closing_date, one, other, index)
  }
}

pub proof fn months_add_up_to_the_totals(
  calendar: Calendar,
  sheet: Timesheet,
  statement: Statement,
  closing: Int,
  pay_early: Bool,
  payslips: [Payslip],
) {
  require is_statement(calendar, sheet, statement),
    is_payroll(calendar, statement, closing, pay_early, payslips)
  claim payslips.sum(slip => time_on(slip)) == statement.worked()
  claim payslips.sum(slip => paid(slip.days)) == statement.daily_overtime()
  claim payslips.sum(slip => paid(slip.weeks)) == statement.weekly_overtime()
  claim payslips.sum(slip => paid_for_period(slip)) == statement.period_overtime()

  first_months_add_up(calendar, sheet, statement, closing, pay_early, payslips, payslips.size)
  prove every week in statement.weeks {
    due_by(calendar, statement, week, statement.period.span.last) == week.overtime()
  }
}

// No month takes back what an earlier one paid.
pub proof fn no_figure_is_negative(
  calendar: Calendar,
  sheet: Timesheet,
  statement: Statement,
  closing: Int,
  pay_early: Bool,
  payslips: [Payslip],
) {
  require is_statement(calendar, sheet, statement),
    is_payroll(calendar, statement, closing, pay_early, payslips)
  claim every slip in payslips { has_no_negative_figure(slip) and slip.earlier >= 0 }

  prove every slip in payslips { has_no_negative_figure(slip) } by {
    nothing_is_taken_back(calendar, sheet, statement, closing, pay_early, slip)
  }
}

// Nobody is ever paid more period overtime than they turn out to be owed, and what a month takes
// off is just what the months before it paid.
pub proof fn the_period_is_never_overpaid(
  calendar: Calendar,
  sheet: Timesheet,
  statement: Statement,
  closing: Int,
  pay_early: Bool,
  payslips: [Payslip],
  index: Int,
) {
  require is_statement(calendar, sheet, statement),
    is_payroll(calendar, statement, closing, pay_early, payslips)
  require 0 <= index < payslips.size

  spec earlier = payslips[..index].sum(slip => paid_for_period(slip))
  claim earlier + paid_for_period(payslips[index]) <= statement.period_overtime()
  claim if payslips[index].period is some(share) { share.earlier == earlier }

  first_months_add_up(calendar, sheet, statement, closing, pay_early, payslips, index)
  what_is_due_stays_due(
    calendar,
    sheet,
    statement,
    pay_early,
    payslips[index].span.last,
    statement.period.span.last,
  )
}

// The rules above are about shares, and this ties them to the figures that are reported.
pub proof fn each_figure_is_from_its_own_shares(
  calendar: Calendar,
  statement: Statement,
  closing: Int,
  pay_early: Bool,
  payslips: [Payslip],
  index: Int,
) {
  require is_payroll(calendar, statement, closing, pay_early, payslips), 0 <= index < payslips.size

  spec slip = payslips[index]
  claim slip.worked() == time_on(slip)
  claim slip.daily_overtime() == paid(slip.days)
  claim slip.weekly_overtime() == paid(slip.weeks)
  claim slip.period_overtime() == paid_for_period(slip)
  claim slip.overtime() == overtime_on(slip)
  claim slip.to_date() == payslips[..index + 1].sum(month => overtime_on(month))

  earlier_is_the_sum(calendar, statement, closing, pay_early, payslips, index)
}

// One call of `payroll.settle`, with the statement that it sorted into months.
pub spec data Settlement { sheet: Timesheet, statement: Statement, payslips: List<Payslip> }

pub spec fn is_settlement(
  calendar: Calendar,
  closing: Int,
  pay_early: Bool,
  settled: Settlement,
) -> Bool {
  is_statement(calendar, settled.sheet, settled.statement)
    and is_payroll(calendar, settled.statement, closing, pay_early, settled.payslips)
}

// The two have the same hours up to this day. They have the same first day of employment, unless
// both are later than this one, and likewise the same last.
pub spec fn agree_up_to(day: Int, one: Settlement, other: Settlement) -> Bool {
  (employed, other_employed) = (one.statement.period.span, other.statement.period.span)
  min(employed.first, day + 1) == min(other_employed.first, day + 1)
    and min(employed.last, day + 1) == min(other_employed.last, day + 1)
    and every earlier in employed.first..=day {
      worked_on(one.sheet, earlier) == worked_on(other.sheet, earlier)
    }
}

// Each day of employment is on one payslip, and they're in order.
pub spec fn is_payroll(
  calendar: Calendar,
  statement: Statement,
  closing: Int,
  pay_early: Bool,
  payslips: [Payslip],
) -> Bool {
  employed = statement.period.span
  payslips.size > 0
    and payslips[0].span.first == employed.first
    and payslips[payslips.size - 1].span.last == employed.last
    and payslips[0].earlier == 0
    and (every index in 1..payslips.size { follows(payslips[index], payslips[index - 1]) })
    and every slip in payslips { is_payslip(calendar, statement, closing, pay_early, slip) }
}

pub spec fn follows(slip: Payslip, previous: Payslip) -> Bool {
  slip.span.first == previous.span.last + 1
    and slip.earlier == previous.earlier + overtime_on(previous)
}

// A month pays for its own days, and its shares of their weeks and of the period.
pub spec fn is_payslip(
  calendar: Calendar,
  statement: Statement,
  closing: Int,
  pay_early: Bool,
  slip: Payslip,
) -> Bool {
  employed = statement.period.span
  is_one_month(employed, closing, slip.span)
    and slip.month.number() == pay_month_of(closing, slip.span.first)
    and are_whole(slip.days, part(statement.days, employed, slip.span))
    and are_week_shares(calendar, statement, slip.span, slip.weeks)
    and is_period_share(calendar, statement, pay_early, slip.span, slip.period)
}

pub spec fn are_whole(shares: [Share], tallies: [Tally]) -> Bool {
  shares.size == tallies.size
    and every index, share in shares { share.tally == tallies[index] and share.earlier == 0 }
}

// There's a share of each of the person's weeks that has a day in the month, in order.
pub spec fn are_week_shares(
  calendar: Calendar,
  statement: Statement,
  month: Span,
  shares: [Share],
) -> Bool {
  start = week_index(calendar, statement, month.first)
  shares.size == week_index(calendar, statement, month.last) + 1 - start
    and every index, share in shares {
      statement.weeks.get(start + index) is some(week)
        and is_week_share(calendar, statement, month, week, share)
    }
}

// A week that runs past the month's end is counted up to there, against the limit for staying. One
// that began in the month before has what that month paid taken off.
pub spec fn is_week_share(
  calendar: Calendar,
  statement: Statement,
  month: Span,
  week: Tally,
  share: Share,
) -> Bool {
  share.earlier
      == (if week.span.first < month.first {
        over_by(calendar, statement, week, month.first - 1)
      } else {
        0
      })
    and if week.span.last <= month.last {
      share.tally == week
    } else {
      share.tally.span.first == week.span.first
        and share.tally.span.last == month.last
        and share.tally.minutes == counted_by(statement, week, month.last)
        and share.tally.limit == limit_for_staying(calendar, week.span.first)
    }
}

// How much of a week's time is already over on a day before its end.
spec fn over_by(calendar: Calendar, statement: Statement, week: Tally, day: Int) -> Int {
  max(counted_by(statement, week, day) - limit_for_staying(calendar, week.span.first), 0)
}

// A week's time up to this day, less its daily overtime.
pub spec fn counted_by(statement: Statement, week: Tally, day: Int) -> Int {
  start = statement.period.span.first
  between(statement.days, week.span.first - start, day + 1 - start).sum(tally => tally.regular())
}

// A week's limit for someone who's employed from the day `first` to its end.
pub spec fn limit_for_staying(calendar: Calendar, first: Int) -> Int {
  day = first - calendar.agreement.period.first
  (start, end) = (day / 7 * 7, min(day / 7 * 7 + 7, calendar.planned.size))
  standard = calendar.agreement.standard_week * (end - start) / 7
  planned = between(calendar.planned, day, end).sum()
  if keeps_agreement(calendar.agreement, calendar.planned) and planned > standard {
    planned
  } else {
    standard
  }
}

// The month of the last day has the whole period. When paying early, a month before it has the
// weeks that have ended, if any have, against the limit for staying. What was due before is taken
// off.
pub spec fn is_period_share(
  calendar: Calendar,
  statement: Statement,
  pay_early: Bool,
  month: Span,
  period: Share?,
) -> Bool {
  is_last = month.last == statement.period.span.last
  has_ended_week = last_week_end(calendar, month.last) >= statement.period.span.first
  share = period else return not is_last and not (pay_early and has_ended_week)
  share.earlier == period_due_by(calendar, statement, pay_early, month.first - 1)
    and if is_last {
      share.tally == statement.period
    } else {
      pay_early and is_early_tally(calendar, statement, month.last, share.tally)
    }
}

// The end of the last week that has ended by this day, which is before the period's last.
pub spec fn last_week_end(calendar: Calendar, day: Int) -> Int {
  day - (day + 1 - calendar.agreement.period.first) % 7
}

// The tally runs from the person's first day to the last of their weeks that has ended by `day`.
pub spec fn is_early_tally(
  calendar: Calendar,
  statement: Statement,
  day: Int,
  tally: Tally,
) -> Bool {
  tally.span.first == statement.period.span.first
    and tally.span.last == last_week_end(calendar, day)
    and tally.minutes == in_ended_weeks(statement.weeks, day)
    and tally.limit == period_limit_for_staying(calendar, tally.span.first)
}

// The time in the weeks that have ended by this day, less their daily and weekly overtime.
pub spec fn in_ended_weeks(weeks: [Tally], day: Int) -> Int {
  weeks.sum(week => if week.span.last <= day { week.regular() } else { 0 })
}

// The period's limit for someone who's employed from the day `first` to its end.
spec fn period_limit_for_staying(calendar: Calendar, first: Int) -> Int {
  calendar.agreement.standard_week * (calendar.agreement.period.last - first + 1) / 7
}

// What all the months up to a closing date, or the person's last day, pay for the period.
spec fn period_due_by(calendar: Calendar, statement: Statement, pay_early: Bool, day: Int) -> Int {
  employed = statement.period.span
  if day >= employed.last {
    statement.period.overtime()
  } else if pay_early {
    max(
      in_ended_weeks(statement.weeks, day) - period_limit_for_staying(calendar, employed.first),
      0,
    )
  } else {
    0
  }
}

pub spec fn has_its_weeks(calendar: Calendar, statement: Statement) -> Bool {
  is_valid = keeps_agreement(calendar.agreement, calendar.planned)
  employed = statement.period.span
  calendar.agreement.period.covers(employed)
    and overtime_rules.is_weekly_pass(calendar, is_valid, employed, statement.days, statement.weeks)
}

// Where the week that has this day is among the statement's.
spec fn week_index(calendar: Calendar, statement: Statement, day: Int) -> Int {
  start = calendar.agreement.period.first
  (day - start) / 7 - (statement.period.span.first - start) / 7
}

pub spec fn overtime_on(slip: Payslip) -> Int {
  paid(slip.days) + paid(slip.weeks) + paid_for_period(slip)
}

spec fn time_on(slip: Payslip) -> Int { slip.days.sum(day => day.tally.minutes) }

spec fn has_no_negative_figure(slip: Payslip) -> Bool {
  (every share in slip.days { share.overtime() >= 0 })
    and (every share in slip.weeks { share.overtime() >= 0 })
    and time_on(slip) >= 0
    and paid(slip.days) >= 0
    and paid(slip.weeks) >= 0
    and paid_for_period(slip) >= 0
}

// What all the months up to a closing date, or the person's last day, pay for a week.
spec fn due_by(calendar: Calendar, statement: Statement, week: Tally, day: Int) -> Int {
  if day < week.span.first {
    0
  } else if day < week.span.last {
    over_by(calendar, statement, week, day)
  } else {
    week.overtime()
  }
}

spec fn paid(shares: [Share]) -> Int { shares.sum(share => share.overtime()) }

spec fn paid_for_period(slip: Payslip) -> Int {
  if slip.period is some(share) { share.overtime() } else { 0 }
}

spec fn between<T: Exact>(items: [T], start: Int, end: Int) -> [T] {
  if 0 <= start <= end <= items.size { items[start..end] } else { [] }
}

proof fn first_months_add_up(
  calendar: Calendar,
  sheet: Timesheet,
  statement: Statement,
  closing: Int,
  pay_early: Bool,
  payslips: [Payslip],
  count: Int,
) {
  require is_statement(calendar, sheet, statement),
    is_payroll(calendar, statement, closing, pay_early, payslips)
  require 0 <= count <= payslips.size

  spec employed = statement.period.span
  spec last = if count == 0 { employed.first - 1 } else { payslips[count - 1].span.last }
  spec days = statement.days[..last + 1 - employed.first]
  claim payslips[..count].sum(slip => time_on(slip)) == days.sum(day => day.minutes)
  claim payslips[..count].sum(slip => paid(slip.days)) == days.sum(day => day.overtime())
  claim payslips[..count].sum(slip => paid(slip.weeks))
    == statement.weeks.sum(week => due_by(calendar, statement, week, last))
  claim payslips[..count].sum(slip => paid_for_period(slip))
    == period_due_by(calendar, statement, pay_early, last)

  if count > 0 {
    spec slip = payslips[count - 1]
    first_months_add_up(calendar, sheet, statement, closing, pay_early, payslips, count - 1)
    whole_shares_add_up(slip.days, part(statement.days, employed, slip.span))
    week_shares_add_up(calendar, sheet, statement, slip.span, slip.weeks, statement.weeks.size)
    period_share_is_what_became_due(calendar, statement, pay_early, slip)
  } else {
    prove every week in statement.weeks { due_by(calendar, statement, week, last) == 0 }
    ended_weeks_come_first(statement.weeks, last, 0)
  }
}

proof fn whole_shares_add_up(shares: [Share], tallies: [Tally]) {
  require are_whole(shares, tallies)
  claim shares.sum(share => share.tally.minutes) == tallies.sum(tally => tally.minutes)
  claim paid(shares) == tallies.sum(tally => tally.overtime())

  if not shares.is_empty() {
    whole_shares_add_up(shares[..shares.size - 1], tallies[..shares.size - 1])
  }
}

// For each of the first `count` weeks, the month pays what became due during it.
proof fn week_shares_add_up(
  calendar: Calendar,
  sheet: Timesheet,
  statement: Statement,
  month: Span,
  shares: [Share],
  count: Int,
) {
  require is_statement(calendar, sheet, statement), statement.period.span.covers(month)
  require are_week_shares(calendar, statement, month, shares), 0 <= count <= statement.weeks.size

  spec start = week_index(calendar, statement, month.first)
  claim statement.weeks[..count].sum(week => due_by(calendar, statement, week, month.last))
    == statement.weeks[..count].sum(week => due_by(calendar, statement, week, month.first - 1))
      + paid(shares[..min(max(count - start, 0), shares.size)])
  claim start + shares.size <= statement.weeks.size

  weeks_are_the_calendars(
    calendar,
    keeps_agreement(calendar.agreement, calendar.planned),
    statement.period.span,
    statement.days,
    statement.weeks,
  )
  if count > 0 {
    week_shares_add_up(calendar, sheet, statement, month, shares, count - 1)
    spec week = statement.weeks[count - 1]
    prove due_by(calendar, statement, week, month.last)
        - due_by(calendar, statement, week, month.first - 1)
      == if start <= count - 1 < start + shares.size {
        shares[count - 1 - start].overtime()
      } else {
        0
      }
  }
}

proof fn period_share_is_what_became_due(
  calendar: Calendar,
  statement: Statement,
  pay_early: Bool,
  slip: Payslip,
) {
  require has_its_weeks(calendar, statement), statement.period.span.covers(slip.span)
  require is_period_share(calendar, statement, pay_early, slip.span, slip.period)
  claim paid_for_period(slip)
    == period_due_by(calendar, statement, pay_early, slip.span.last)
      - period_due_by(calendar, statement, pay_early, slip.span.first - 1)

  if pay_early and slip.period is none {
    ended_weeks_come_first(statement.weeks, slip.span.first - 1, 0)
  }
}

proof fn nothing_is_taken_back(
  calendar: Calendar,
  sheet: Timesheet,
  statement: Statement,
  closing: Int,
  pay_early: Bool,
  slip: Payslip,
) {
  require is_statement(calendar, sheet, statement),
    is_payslip(calendar, statement, closing, pay_early, slip)
  claim has_no_negative_figure(slip)

  weeks_are_the_calendars(
    calendar,
    keeps_agreement(calendar.agreement, calendar.planned),
    statement.period.span,
    statement.days,
    statement.weeks,
  )
  spec start = week_index(calendar, statement, slip.span.first)
  prove every index in 0..slip.weeks.size { slip.weeks[index].overtime() >= 0 } by {
    what_is_over_stays_over(
      calendar,
      statement,
      statement.weeks[start + index],
      slip.span.first - 1,
      slip.span.last,
    )
  }

  what_is_due_stays_due(calendar, sheet, statement, pay_early, slip.span.first - 1, slip.span.last)
}

// The time in ended weeks only grows, and leaving before the period's end can only lower its limit.
proof fn what_is_due_stays_due(
  calendar: Calendar,
  sheet: Timesheet,
  statement: Statement,
  pay_early: Bool,
  day: Int,
  later: Int,
) {
  require is_statement(calendar, sheet, statement), day <= later
  claim period_due_by(calendar, statement, pay_early, day)
    <= period_due_by(calendar, statement, pay_early, later)

  ended_weeks_only_grow(statement.weeks, day, later)
}

proof fn ended_weeks_only_grow(weeks: [Tally], day: Int, later: Int) {
  require day <= later
  claim in_ended_weeks(weeks, day)
    <= in_ended_weeks(weeks, later)
    <= weeks.sum(week => week.regular())

  if not weeks.is_empty() { ended_weeks_only_grow(weeks[..weeks.size - 1], day, later) }
}

pub proof fn ended_weeks_come_first(weeks: [Tally], day: Int, count: Int) {
  require 0 <= count <= weeks.size
  require every index, week in weeks { (week.span.last <= day) == (index < count) }
  claim in_ended_weeks(weeks, day) == weeks[..count].sum(week => week.regular())

  if not weeks.is_empty() {
    ended_weeks_come_first(weeks[..weeks.size - 1], day, min(count, weeks.size - 1))
  }
}

// A week's time only grows, and leaving before its end can only lower its limit.
proof fn what_is_over_stays_over(
  calendar: Calendar,
  statement: Statement,
  week: Tally,
  day: Int,
  later: Int,
) {
  spec employed = statement.period.span

  require calendar.agreement.period.covers(employed),
    statement.days.size == employed.size(),
    day <= later
  require overtime_rules.is_week_tally(
    calendar,
    keeps_agreement(calendar.agreement, calendar.planned),
    employed,
    statement.days,
    week,
  )

  claim due_by(calendar, statement, week, day) <= due_by(calendar, statement, week, later)

  prove week.limit <= limit_for_staying(calendar, week.span.first)
  if week.span.first <= day < week.span.last {
    prove counted_by(statement, week, day)
      <= counted_by(statement, week, min(later, week.span.last))
  }
}

proof fn earlier_is_the_sum(
  calendar: Calendar,
  statement: Statement,
  closing: Int,
  pay_early: Bool,
  payslips: [Payslip],
  index: Int,
) {
  require is_payroll(calendar, statement, closing, pay_early, payslips), 0 <= index < payslips.size
  claim payslips[index].earlier == payslips[..index].sum(slip => overtime_on(slip))

  if index > 0 {
    earlier_is_the_sum(calendar, statement, closing, pay_early, payslips, index - 1)
  }
}

proof fn payslip_is_the_same(
  calendar: Calendar,
  closing: Int,
  pay_early: Bool,
  closing_date: Int,
  one: Settlement,
  other: Settlement,
  index: Int,
) {
  require is_settlement(calendar, closing, pay_early, one),
    is_settlement(calendar, closing, pay_early, other)
  require is_closing_date(closing, closing_date), agree_up_to(closing_date, one, other)
  require 0 <= index < one.payslips.size

  spec slip = one.payslips[index]
  claim if slip.span.first <= closing_date {
    index < other.payslips.size and other.payslips[index] == slip
  }

  if slip.span.first <= closing_date {
    if index > 0 {
      payslip_is_the_same(calendar, closing, pay_early, closing_date, one, other, index - 1)
    }

    prove index < other.payslips.size
    spec twin = other.payslips[index]
    prove twin.span.first == slip.span.first and twin.earlier == slip.earlier
    prove slip.span.last <= closing_date and twin.span.last <= closing_date
    prove twin.span == slip.span
    prove twin.month == slip.month

    days_are_the_same(calendar, closing_date, one, other)
    prove every day in 0..slip.days.size { twin.days[day] == slip.days[day] }
    prove twin.days == slip.days

    prove twin.weeks.size == slip.weeks.size
    prove every week in 0..slip.weeks.size { twin.weeks[week] == slip.weeks[week] } by {
      share_is_the_same(calendar, closing_date, one, other, slip.span, slip.weeks, twin.weeks, week)
    }

    prove twin.weeks == slip.weeks

    period_share_is_the_same(
      calendar, pay_early, closing_date, one, other, slip.span, slip.period, twin.period,
    )
  }
}

spec fn have_same_start(calendar: Calendar, day: Int, one: Settlement, other: Settlement) -> Bool {
  is_statement(calendar, one.sheet, one.statement)
    and is_statement(calendar, other.sheet, other.statement)
    and agree_up_to(day, one, other)
    and one.statement.period.span.first <= day
}

proof fn days_are_the_same(calendar: Calendar, day: Int, one: Settlement, other: Settlement) {
  require have_same_start(calendar, day, one, other)

  spec count = min(day + 1 - one.statement.period.span.first, one.statement.days.size)
  claim count <= other.statement.days.size
  claim every index in 0..count { one.statement.days[index] == other.statement.days[index] }
}

proof fn time_is_the_same(
  calendar: Calendar,
  day: Int,
  one: Settlement,
  other: Settlement,
  start: Int,
  end: Int,
) {
  require have_same_start(calendar, day, one, other)
  require 0
    <= start
    <= end
    <= min(day + 1 - one.statement.period.span.first, one.statement.days.size)
  claim between(one.statement.days, start, end).sum(tally => tally.regular())
    == between(other.statement.days, start, end).sum(tally => tally.regular())
}

// A week starts on the same day in both settlements, and has the same tally if it has ended by
// `day`.
proof fn week_is_the_same(
  calendar: Calendar,
  day: Int,
  one: Settlement,
  other: Settlement,
  index: Int,
) {
  require have_same_start(calendar, day, one, other)
  require 0 <= index < min(one.statement.weeks.size, other.statement.weeks.size)

  spec week = one.statement.weeks[index]
  spec twin = other.statement.weeks[index]
  claim twin.span.first == week.span.first
  claim if min(week.span.last, twin.span.last) <= day { twin == week }

  spec is_valid = keeps_agreement(calendar.agreement, calendar.planned)
  spec employed = one.statement.period.span
  weeks_are_the_calendars(calendar, is_valid, employed, one.statement.days, one.statement.weeks)
  weeks_are_the_calendars(
    calendar, is_valid, other.statement.period.span, other.statement.days, other.statement.weeks,
  )
  if min(week.span.last, twin.span.last) <= day {
    prove twin.span == week.span
    time_is_the_same(
      calendar,
      day,
      one,
      other,
      week.span.first - employed.first,
      week.span.last + 1 - employed.first,
    )
  }
}

proof fn share_is_the_same(
  calendar: Calendar,
  day: Int,
  one: Settlement,
  other: Settlement,
  month: Span,
  shares: [Share],
  twins: [Share],
  index: Int,
) {
  require have_same_start(calendar, day, one, other)
  require one.statement.period.span.covers(month), month.last <= day, 0 <= index < shares.size
  require are_week_shares(calendar, one.statement, month, shares),
    are_week_shares(calendar, other.statement, month, twins)
  claim twins[index] == shares[index]

  spec first = one.statement.period.span.first
  spec number = week_index(calendar, one.statement, month.first) + index
  spec week = one.statement.weeks[number]
  week_is_the_same(calendar, day, one, other, number)
  prove first <= week.span.first
  if week.span.first <= month.last {
    time_is_the_same(calendar, day, one, other, week.span.first - first, month.last + 1 - first)
  }

  if week.span.first < month.first {
    time_is_the_same(calendar, day, one, other, week.span.first - first, month.first - first)
  }
}

proof fn period_share_is_the_same(
  calendar: Calendar,
  pay_early: Bool,
  day: Int,
  one: Settlement,
  other: Settlement,
  month: Span,
  share: Share?,
  twin: Share?,
) {
  require have_same_start(calendar, day, one, other)
  require one.statement.period.span.covers(month), month.last <= day
  require is_period_share(calendar, one.statement, pay_early, month, share),
    is_period_share(calendar, other.statement, pay_early, month, twin)
  claim twin == share

  ended_weeks_are_the_same(calendar, day, one, other, month.first - 1)
  if month.last == one.statement.period.span.last {
    period_is_the_same(calendar, day, one, other)
  } else {
    ended_weeks_are_the_same(calendar, day, one, other, month.last)
  }
}

proof fn ended_weeks_are_the_same(
  calendar: Calendar,
  day: Int,
  one: Settlement,
  other: Settlement,
  earlier: Int,
) {
  spec employed = one.statement.period.span

  require have_same_start(calendar, day, one, other)
  require employed.first - 1 <= earlier < employed.last, earlier <= day

  claim in_ended_weeks(one.statement.weeks, earlier)
    == in_ended_weeks(other.statement.weeks, earlier)

  spec is_valid = keeps_agreement(calendar.agreement, calendar.planned)
  spec count = week_index(calendar, one.statement, earlier + 1)
  weeks_are_the_calendars(calendar, is_valid, employed, one.statement.days, one.statement.weeks)
  weeks_are_the_calendars(
    calendar, is_valid, other.statement.period.span, other.statement.days, other.statement.weeks,
  )
  ended_weeks_come_first(one.statement.weeks, earlier, count)
  ended_weeks_come_first(other.statement.weeks, earlier, count)
  prove every index in 0..count { one.statement.weeks[index] == other.statement.weeks[index] } by {
    week_is_the_same(calendar, day, one, other, index)
  }
}

proof fn period_is_the_same(calendar: Calendar, day: Int, one: Settlement, other: Settlement) {
  require have_same_start(calendar, day, one, other), one.statement.period.span.last <= day
  claim one.statement.period == other.statement.period

  spec is_valid = keeps_agreement(calendar.agreement, calendar.planned)
  spec employed = one.statement.period.span
  weeks_are_the_calendars(calendar, is_valid, employed, one.statement.days, one.statement.weeks)
  weeks_are_the_calendars(calendar, is_valid, employed, other.statement.days, other.statement.weeks)
  prove every index in 0..one.statement.weeks.size {
    one.statement.weeks[index] == other.statement.weeks[index]
  } by {
    week_is_the_same(calendar, day, one, other, index)
  }
}
