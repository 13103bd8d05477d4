// What each pay month has to pay. These definitions are only for claims, and are kept apart from
// payroll.stet so that one slip can't change both.
part of payroll_rules

// One call of `payroll.settle`, with the statement that it sorted into months.
pub spec data Settlement { sheet: Timesheet, statement: Statement, payslips: List<Payslip> }

pub spec fn is_settlement(
  calendar: Calendar,
  closing: Int,
  pay_early: Bool,
  settled: Settlement,
) -> Bool {
  is_statement(calendar, settled.sheet, settled.statement)
    and is_payroll(calendar, settled.statement, closing, pay_early, settled.payslips)
}

// The two have the same hours up to this day. They have the same first day of employment, unless
// both are later than this one, and likewise the same last.
pub spec fn agree_up_to(day: Int, one: Settlement, other: Settlement) -> Bool {
  (employed, other_employed) = (one.statement.period.span, other.statement.period.span)
  min(employed.first, day + 1) == min(other_employed.first, day + 1)
    and min(employed.last, day + 1) == min(other_employed.last, day + 1)
    and every earlier in employed.first..=day {
      worked_on(one.sheet, earlier) == worked_on(other.sheet, earlier)
    }
}

// Each day of employment is on one payslip, and they're in order.
pub spec fn is_payroll(
  calendar: Calendar,
  statement: Statement,
  closing: Int,
  pay_early: Bool,
  payslips: [Payslip],
) -> Bool {
  employed = statement.period.span
  payslips.size > 0
    and payslips[0].span.first == employed.first
    and payslips[payslips.size - 1].span.last == employed.last
    and payslips[0].earlier == 0
    and (every index in 1..payslips.size { follows(payslips[index], payslips[index - 1]) })
    and every slip in payslips { is_payslip(calendar, statement, closing, pay_early, slip) }
}

pub spec fn follows(slip: Payslip, previous: Payslip) -> Bool {
  slip.span.first == previous.span.last + 1
    and slip.earlier == previous.earlier + overtime_on(previous)
}

// A month pays for its own days, and its shares of their weeks and of the period.
pub spec fn is_payslip(
  calendar: Calendar,
  statement: Statement,
  closing: Int,
  pay_early: Bool,
  slip: Payslip,
) -> Bool {
  employed = statement.period.span
  is_one_month(employed, closing, slip.span)
    and slip.month.number() == pay_month_of(closing, slip.span.first)
    and are_whole(slip.days, part(statement.days, employed, slip.span))
    and are_week_shares(calendar, statement, slip.span, slip.weeks)
    and is_period_share(calendar, statement, pay_early, slip.span, slip.period)
}

pub spec fn are_whole(shares: [Share], tallies: [Tally]) -> Bool {
  shares.size == tallies.size
    and every index, share in shares { share.tally == tallies[index] and share.earlier == 0 }
}

// There's a share of each of the person's weeks that has a day in the month, in order.
pub spec fn are_week_shares(
  calendar: Calendar,
  statement: Statement,
  month: Span,
  shares: [Share],
) -> Bool {
  start = week_index(calendar, statement, month.first)
  shares.size == week_index(calendar, statement, month.last) + 1 - start
    and every index, share in shares {
      statement.weeks.get(start + index) is some(week)
        and is_week_share(calendar, statement, month, week, share)
    }
}

// A week that runs past the month's end is counted up to there, against the limit for staying. One
// that began in the month before has what that month paid taken off.
pub spec fn is_week_share(
  calendar: Calendar,
  statement: Statement,
  month: Span,
  week: Tally,
  share: Share,
) -> Bool {
  share.earlier
      == (if week.span.first < month.first {
        over_by(calendar, statement, week, month.first - 1)
      } else {
        0
      })
    and if week.span.last <= month.last {
      share.tally == week
    } else {
      share.tally.span.first == week.span.first
        and share.tally.span.last == month.last
        and share.tally.minutes == counted_by(statement, week, month.last)
        and share.tally.limit == limit_for_staying(calendar, week.span.first)
    }
}

// How much of a week's time is already over on a day before its end.
spec fn over_by(calendar: Calendar, statement: Statement, week: Tally, day: Int) -> Int {
  max(counted_by(statement, week, day) - limit_for_staying(calendar, week.span.first), 0)
}

// A week's time up to this day, less its daily overtime.
pub spec fn counted_by(statement: Statement, week: Tally, day: Int) -> Int {
  start = statement.period.span.first
  between(statement.days, week.span.first - start, day + 1 - start).sum(tally => tally.regular())
}

// A week's limit for someone who's employed from the day `first` to its end.
pub spec fn limit_for_staying(calendar: Calendar, first: Int) -> Int {
  day = first - calendar.agreement.period.first
  (start, end) = (day / 7 * 7, min(day / 7 * 7 + 7, calendar.planned.size))
  standard = calendar.agreement.standard_week * (end - start) / 7
  planned = between(calendar.planned, day, end).sum()
  if keeps_agreement(calendar.agreement, calendar.planned) and planned > standard {
    planned
  } else {
    standard
  }
}

// The month of the last day has the whole period. When paying early, a month before it has the
// weeks that have ended, if any have, against the limit for staying. What was due before is taken
// off.
pub spec fn is_period_share(
  calendar: Calendar,
  statement: Statement,
  pay_early: Bool,
  month: Span,
  period: Share?,
) -> Bool {
  is_last = month.last == statement.period.span.last
  has_ended_week = last_week_end(calendar, month.last) >= statement.period.span.first
  share = period else return not is_last and not (pay_early and has_ended_week)
  share.earlier == period_due_by(calendar, statement, pay_early, month.first - 1)
    and if is_last {
      share.tally == statement.period
    } else {
      pay_early and is_early_tally(calendar, statement, month.last, share.tally)
    }
}

// The end of the last week that has ended by this day, which is before the period's last.
pub spec fn last_week_end(calendar: Calendar, day: Int) -> Int {
  day - (day + 1 - calendar.agreement.period.first) % 7
}

// The tally runs from the person's first day to the last of their weeks that has ended by `day`.
pub spec fn is_early_tally(
  calendar: Calendar,
  statement: Statement,
  day: Int,
  tally: Tally,
) -> Bool {
  tally.span.first == statement.period.span.first
    and tally.span.last == last_week_end(calendar, day)
    and tally.minutes == in_ended_weeks(statement.weeks, day)
    and tally.limit == period_limit_for_staying(calendar, tally.span.first)
}

// The time in the weeks that have ended by this day, less their daily and weekly overtime.
pub spec fn in_ended_weeks(weeks: [Tally], day: Int) -> Int {
  weeks.sum(week => if week.span.last <= day { week.regular() } else { 0 })
}

// The period's limit for someone who's employed from the day `first` to its end.
spec fn period_limit_for_staying(calendar: Calendar, first: Int) -> Int {
  calendar.agreement.standard_week * (calendar.agreement.period.last - first + 1) / 7
}

// What all the months up to a closing date, or the person's last day, pay for the period.
spec fn period_due_by(calendar: Calendar, statement: Statement, pay_early: Bool, day: Int) -> Int {
  employed = statement.period.span
  if day >= employed.last {
    statement.period.overtime()
  } else if pay_early {
    max(
      in_ended_weeks(statement.weeks, day) - period_limit_for_staying(calendar, employed.first),
      0,
    )
  } else {
    0
  }
}

// Where the week that has this day is among the statement's.
spec fn week_index(calendar: Calendar, statement: Statement, day: Int) -> Int {
  start = calendar.agreement.period.first
  (day - start) / 7 - (statement.period.span.first - start) / 7
}

pub spec fn overtime_on(slip: Payslip) -> Int {
  paid(slip.days) + paid(slip.weeks) + paid_for_period(slip)
}

spec fn time_on(slip: Payslip) -> Int { slip.days.sum(day => day.tally.minutes) }

spec fn has_no_negative_figure(slip: Payslip) -> Bool {
  (every share in slip.days { share.overtime() >= 0 })
    and (every share in slip.weeks { share.overtime() >= 0 })
    and time_on(slip) >= 0
    and paid(slip.days) >= 0
    and paid(slip.weeks) >= 0
    and paid_for_period(slip) >= 0
}

// What all the months up to a closing date, or the person's last day, pay for a week.
spec fn due_by(calendar: Calendar, statement: Statement, week: Tally, day: Int) -> Int {
  if day < week.span.first {
    0
  } else if day < week.span.last {
    over_by(calendar, statement, week, day)
  } else {
    week.overtime()
  }
}

spec fn paid(shares: [Share]) -> Int { shares.sum(share => share.overtime()) }

spec fn paid_for_period(slip: Payslip) -> Int {
  if slip.period is some(share) { share.overtime() } else { 0 }
}

spec fn between<T: Exact>(items: [T], start: Int, end: Int) -> [T] {
  if 0 <= start <= end <= items.size { items[start..end] } else { [] }
}
