// The lemmas behind the rule that a closed month never changes.
part of payroll_rules

proof fn payslip_is_the_same(
  calendar: Calendar,
  closing: Int,
  pay_early: Bool,
  closing_date: Int,
  one: Settlement,
  other: Settlement,
  index: Int,
) {
  require is_settlement(calendar, closing, pay_early, one),
    is_settlement(calendar, closing, pay_early, other)
  require is_closing_date(closing, closing_date), agree_up_to(closing_date, one, other)
  require 0 <= index < one.payslips.size

  spec slip = one.payslips[index]
  claim if slip.span.first <= closing_date {
    index < other.payslips.size and other.payslips[index] == slip
  }

  if slip.span.first <= closing_date {
    if index > 0 {
      payslip_is_the_same(calendar, closing, pay_early, closing_date, one, other, index - 1)
    }

    prove index < other.payslips.size
    spec twin = other.payslips[index]
    prove twin.span.first == slip.span.first and twin.earlier == slip.earlier
    prove slip.span.last <= closing_date and twin.span.last <= closing_date
    prove twin.span == slip.span
    prove twin.month == slip.month

    days_are_the_same(calendar, closing_date, one, other)
    prove every day in 0..slip.days.size { twin.days[day] == slip.days[day] }
    prove twin.days == slip.days

    prove twin.weeks.size == slip.weeks.size
    prove every week in 0..slip.weeks.size { twin.weeks[week] == slip.weeks[week] } by {
      share_is_the_same(calendar, closing_date, one, other, slip.span, slip.weeks, twin.weeks, week)
    }

    prove twin.weeks == slip.weeks

    period_share_is_the_same(
      calendar, pay_early, closing_date, one, other, slip.span, slip.period, twin.period,
    )
  }
}

spec fn have_same_start(calendar: Calendar, day: Int, one: Settlement, other: Settlement) -> Bool {
  is_statement(calendar, one.sheet, one.statement)
    and is_statement(calendar, other.sheet, other.statement)
    and agree_up_to(day, one, other)
    and one.statement.period.span.first <= day
}

proof fn days_are_the_same(calendar: Calendar, day: Int, one: Settlement, other: Settlement) {
  require have_same_start(calendar, day, one, other)

  spec count = min(day + 1 - one.statement.period.span.first, one.statement.days.size)
  claim count <= other.statement.days.size
  claim every index in 0..count { one.statement.days[index] == other.statement.days[index] }
}

proof fn time_is_the_same(
  calendar: Calendar,
  day: Int,
  one: Settlement,
  other: Settlement,
  start: Int,
  end: Int,
) {
  require have_same_start(calendar, day, one, other)
  require 0
    <= start
    <= end
    <= min(day + 1 - one.statement.period.span.first, one.statement.days.size)
  claim between(one.statement.days, start, end).sum(tally => tally.regular())
    == between(other.statement.days, start, end).sum(tally => tally.regular())
}

// A week starts on the same day in both settlements, and has the same tally if it has ended by
// `day`.
proof fn week_is_the_same(
  calendar: Calendar,
  day: Int,
  one: Settlement,
  other: Settlement,
  index: Int,
) {
  require have_same_start(calendar, day, one, other)
  require 0 <= index < min(one.statement.weeks.size, other.statement.weeks.size)

  spec week = one.statement.weeks[index]
  spec twin = other.statement.weeks[index]
  claim twin.span.first == week.span.first
  claim if min(week.span.last, twin.span.last) <= day { twin == week }

  spec employed = one.statement.period.span
  weeks_are_the_calendars(calendar, one.statement)
  weeks_are_the_calendars(calendar, other.statement)
  if min(week.span.last, twin.span.last) <= day {
    prove twin.span == week.span
    time_is_the_same(
      calendar,
      day,
      one,
      other,
      week.span.first - employed.first,
      week.span.last + 1 - employed.first,
    )
  }
}

proof fn share_is_the_same(
  calendar: Calendar,
  day: Int,
  one: Settlement,
  other: Settlement,
  month: Span,
  shares: [Share],
  twins: [Share],
  index: Int,
) {
  require have_same_start(calendar, day, one, other)
  require one.statement.period.span.covers(month), month.last <= day, 0 <= index < shares.size
  require are_week_shares(calendar, one.statement, month, shares),
    are_week_shares(calendar, other.statement, month, twins)
  claim twins[index] == shares[index]

  spec first = one.statement.period.span.first
  spec number = week_index(calendar, one.statement, month.first) + index
  spec week = one.statement.weeks[number]
  week_is_the_same(calendar, day, one, other, number)
  prove first <= week.span.first
  if week.span.first <= month.last {
    time_is_the_same(calendar, day, one, other, week.span.first - first, month.last + 1 - first)
  }

  if week.span.first < month.first {
    time_is_the_same(calendar, day, one, other, week.span.first - first, month.first - first)
  }
}

proof fn period_share_is_the_same(
  calendar: Calendar,
  pay_early: Bool,
  day: Int,
  one: Settlement,
  other: Settlement,
  month: Span,
  share: Share?,
  twin: Share?,
) {
  require have_same_start(calendar, day, one, other)
  require one.statement.period.span.covers(month), month.last <= day
  require is_period_share(calendar, one.statement, pay_early, month, share),
    is_period_share(calendar, other.statement, pay_early, month, twin)
  claim twin == share

  ended_weeks_are_the_same(calendar, day, one, other, month.first - 1)
  if month.last == one.statement.period.span.last {
    period_is_the_same(calendar, day, one, other)
  } else {
    ended_weeks_are_the_same(calendar, day, one, other, month.last)
  }
}

proof fn ended_weeks_are_the_same(
  calendar: Calendar,
  day: Int,
  one: Settlement,
  other: Settlement,
  earlier: Int,
) {
  spec employed = one.statement.period.span

  require have_same_start(calendar, day, one, other)
  require employed.first - 1 <= earlier < employed.last, earlier <= day

  claim in_ended_weeks(one.statement.weeks, earlier)
    == in_ended_weeks(other.statement.weeks, earlier)

  spec count = week_index(calendar, one.statement, earlier + 1)
  weeks_are_the_calendars(calendar, one.statement)
  weeks_are_the_calendars(calendar, other.statement)
  ended_weeks_come_first(one.statement.weeks, earlier, count)
  ended_weeks_come_first(other.statement.weeks, earlier, count)
  prove every index in 0..count { one.statement.weeks[index] == other.statement.weeks[index] } by {
    week_is_the_same(calendar, day, one, other, index)
  }
}

proof fn period_is_the_same(calendar: Calendar, day: Int, one: Settlement, other: Settlement) {
  require have_same_start(calendar, day, one, other), one.statement.period.span.last <= day
  claim one.statement.period == other.statement.period

  weeks_are_the_calendars(calendar, one.statement)
  weeks_are_the_calendars(calendar, other.statement)
  prove every index in 0..one.statement.weeks.size {
    one.statement.weeks[index] == other.statement.weeks[index]
  } by {
    week_is_the_same(calendar, day, one, other, index)
  }
}
