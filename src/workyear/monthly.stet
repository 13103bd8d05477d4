// What each pay month has to pay, and the rules that follow from that. `payroll.settle` claims
// `is_payroll` of its result and the statement that `overtime.settle` gives, so each rule below
// holds for all that it returns. Nothing here runs. The definitions are kept apart from
// payroll.stet so that one slip can't change both.
import ./calendar { Calendar }
import ./guarantees { part }
import ./months { pay_month_of }
import ./overtime { Statement, Tally }
import ./paymonth { is_one_month }
import ./payroll { Payslip, Share }
import ./span { Span }
import ./validity { keeps_agreement }

// Each day of employment is on one payslip, and they're in order.
pub spec fn is_payroll(
  calendar: Calendar,
  statement: Statement,
  closing: Int,
  payslips: [Payslip],
) -> Bool {
  employed = statement.period.span
  payslips.size > 0
    and payslips[0].span.first == employed.first
    and payslips[payslips.size - 1].span.last == employed.last
    and payslips[0].earlier == 0
    and (every index in 1..payslips.size { follows(payslips[index], payslips[index - 1]) })
    and every slip in payslips { is_payslip(calendar, statement, closing, slip) }
}

pub spec fn follows(slip: Payslip, previous: Payslip) -> Bool {
  slip.span.first == previous.span.last + 1
    and slip.earlier == previous.earlier + overtime_on(previous)
}

// A month pays for its own days, its share of their weeks, and the period if it has the last day.
pub spec fn is_payslip(
  calendar: Calendar,
  statement: Statement,
  closing: Int,
  slip: Payslip,
) -> Bool {
  employed = statement.period.span
  is_one_month(employed, closing, slip.span)
    and slip.month.number() == pay_month_of(closing, slip.span.first)
    and are_whole(slip.days, part(statement.days, employed, slip.span))
    and are_week_shares(calendar, statement, slip.span, slip.weeks)
    and if slip.period is some(share) {
      slip.span.last == employed.last and share.tally == statement.period and share.earlier == 0
    } else {
      slip.span.last < employed.last
    }
}

pub spec fn are_whole(shares: [Share], tallies: [Tally]) -> Bool {
  shares.size == tallies.size
    and every index, share in shares { share.tally == tallies[index] and share.earlier == 0 }
}

// There's a share of each of the person's weeks that has a day in the month, in order.
pub spec fn are_week_shares(
  calendar: Calendar,
  statement: Statement,
  month: Span,
  shares: [Share],
) -> Bool {
  start = week_index(calendar, statement, month.first)
  shares.size == week_index(calendar, statement, month.last) + 1 - start
    and every index, share in shares {
      statement.weeks.get(start + index) is some(week)
        and is_week_share(calendar, statement, month, week, share)
    }
}

// A week that runs past the month's end is counted up to there, against the limit for staying. One
// that began in the month before has what that month paid taken off.
pub spec fn is_week_share(
  calendar: Calendar,
  statement: Statement,
  month: Span,
  week: Tally,
  share: Share,
) -> Bool {
  share.earlier
      == (if week.span.first < month.first {
        over_by(calendar, statement, week, month.first - 1)
      } else {
        0
      })
    and if week.span.last <= month.last {
      share.tally == week
    } else {
      share.tally.span.first == week.span.first
        and share.tally.span.last == month.last
        and share.tally.minutes == counted_by(statement, week, month.last)
        and share.tally.limit == limit_for_staying(calendar, week.span.first)
    }
}

// How much of a week's time is already over on a day before its end.
spec fn over_by(calendar: Calendar, statement: Statement, week: Tally, day: Int) -> Int {
  max(counted_by(statement, week, day) - limit_for_staying(calendar, week.span.first), 0)
}

// A week's time up to this day, less its daily overtime.
pub spec fn counted_by(statement: Statement, week: Tally, day: Int) -> Int {
  start = statement.period.span.first
  between(statement.days, week.span.first - start, day + 1 - start).sum(tally => tally.regular())
}

// A week's limit for someone who's employed from the day `first` to its end.
pub spec fn limit_for_staying(calendar: Calendar, first: Int) -> Int {
  day = first - calendar.agreement.period.first
  (start, end) = (day / 7 * 7, min(day / 7 * 7 + 7, calendar.planned.size))
  standard = calendar.agreement.standard_week * (end - start) / 7
  planned = between(calendar.planned, day, end).sum()
  if keeps_agreement(calendar.agreement, calendar.planned) and planned > standard {
    planned
  } else {
    standard
  }
}

// Where the week that has this day is among the statement's.
spec fn week_index(calendar: Calendar, statement: Statement, day: Int) -> Int {
  start = calendar.agreement.period.first
  (day - start) / 7 - (statement.period.span.first - start) / 7
}

pub spec fn overtime_on(slip: Payslip) -> Int {
  paid(slip.days) + paid(slip.weeks) + paid_for_period(slip)
}

spec fn paid(shares: [Share]) -> Int { shares.sum(share => share.overtime()) }

spec fn paid_for_period(slip: Payslip) -> Int {
  if slip.period is some(share) { share.overtime() } else { 0 }
}

spec fn between<T: Exact>(items: [T], start: Int, end: Int) -> [T] {
  if 0 <= start <= end <= items.size { items[start..end] } else { [] }
}
