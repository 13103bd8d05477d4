import ./clerk { Line, Paid, pay_by_month }
import ./fixtures { date, days, days_off, filled_sheet, hours, usual_calendar }
import ./overtime { SettleError }
import ./timesheet { DayMinutes }

// A week of 44 hours, most of them late in it, and then one of 32. Day 0 is the 1st of the month.
fn busy_late_in_week() -> List<DayMinutes> { hours([0, 0, 10, 10, 10, 7, 7, 0, 0, 8, 8, 8, 8, 0]) }

// Settles for someone who was employed for as many days as `worked` has, from day `joined`.
fn settled(
  planned: [DayMinutes],
  worked: [DayMinutes],
  closing: ClosingDay,
  joined: Int = 0,
  pay_early: Bool = false,
) -> List<Payslip> {
  sheet = filled_sheet(worked, joined)
  (first, last) = (sheet.span.first_date(), sheet.span.last_date())
  settle(usual_calendar(planned), sheet, first, last, closing, pay_early)
}

// Returns each month's minutes of daily, weekly and period overtime.
fn by_pass(payslips: [Payslip]) -> List<(Int, Int, Int)> {
  payslips.map(slip => (slip.daily_overtime(), slip.weekly_overtime(), slip.period_overtime()))
}

test "each month that someone was employed has a payslip, even with no work" {
  payslips = settled(busy_late_in_week(), hours([0, 0, 0, 0]), closing: 5, joined: 2)
  expect payslips.map(slip => "{slip.month}") == ["2027-04", "2027-05"]
  expect payslips.map(slip => slip.span) == [days(2, 4), days(5, 5)]
  expect by_pass(payslips) == [(0, 0, 0), (0, 0, 0)]
}

test "daily overtime goes in the month of its day" {
  payslips = settled(busy_late_in_week(), hours([0, 0, 0, 0, 11, 10, 0]), closing: 5)
  expect by_pass(payslips) == [(60, 0, 0), (120, 0, 0)]
  expect payslips.map(slip => (slip.worked(), slip.to_date())) == [(660, 60), (600, 180)]
}

test "a week that ends on the closing date is paid whole" {
  payslips = settled(busy_late_in_week(), hours([8, 0, 10, 10, 10, 7, 7, 0]), closing: 7)
  expect by_pass(payslips) == [(0, 480, 0), (0, 0, 0)]
}

test "the closing month pays what's already over in a split week, and the next pays the rest" {
  payslips = settled(busy_late_in_week(), hours([8, 9, 10, 10, 10, 7, 7, 0]), closing: 5)
  expect payslips[0].weeks
    == [Share { tally: Tally { span: days(0, 4), minutes: 46 * 60, limit: 44 * 60 } }]
  expect payslips[1].weeks[0]
    == Share { tally: Tally { span: days(0, 6), minutes: 60 * 60, limit: 44 * 60 }, earlier: 120 }
  expect by_pass(payslips) == [(60, 120, 0), (0, 14 * 60, 0)]
}

test "the closing month uses the limit for staying, even if they leave a day later" {
  payslips = settled(busy_late_in_week(), hours([8, 8, 10, 10, 10, 0]), closing: 5)
  expect by_pass(payslips) == [(0, 120, 0), (0, 240, 343)]
}

test "someone who leaves on the closing date is settled in that month" {
  expect by_pass(settled(busy_late_in_week(), hours([8, 8, 10, 10, 10]), closing: 5))
    == [(0, 360, 686)]
}

test "the limit for staying has only the plan from the day that they joined" {
  planned = hours([6, 0, 10, 10, 10, 7, 7, 0, 0, 0, 8, 8, 8, 0])
  payslips = settled(planned, hours([8, 10, 10, 10, 7, 0]), closing: 6, joined: 1)
  expect payslips[0].weekly_overtime() == 60
}

test "a split week has the standard limit under an invalid calendar" {
  invalid = busy_late_in_week()[..13] + hours([11])
  payslips = settled(invalid, hours([8, 8, 8, 8, 8, 1, 0]), closing: 6)
  expect by_pass(payslips) == [(0, 60, 0), (0, 0, 0)]
}

test "it fails as `overtime.settle` does" {
  calendar = usual_calendar(busy_late_in_week())
  (second, third) = (date("2027-04-02"), date("2027-04-03"))
  var sheet = Timesheet(calendar.agreement.period)
  sheet.record(third, 60)
  expect settle(calendar, sheet, third, second, 20) fails SettleError.left_before_joining
  expect settle(calendar, sheet, date("2027-04-15"), none, 20) fails SettleError.not_employed
  expect settle(calendar, sheet, none, second, 1) fails SettleError.work_outside(third)
}

// April 1 to May 7, whose limit is 211:25. Its first four weeks plan 200 hours, and the rest none.
fn front_loaded() -> List<DayMinutes> {
  (long, longest) = (hours([10, 10, 10, 10, 10, 0, 0]), hours([10, 10, 10, 10, 10, 2, 0]))
  long + long + longest + hours([8, 8, 8, 8, 8, 8, 0]) + days_off(9)
}

// To plan, and then 40 hours in the fifth week, which ends on May 5, and 4 on each day after it.
fn busy_throughout() -> List<DayMinutes> {
  front_loaded()[..28] + hours([8, 8, 8, 8, 8, 0, 0, 4, 4])
}

test "paying early pays what the ended weeks put over the limit, and the last month pays the rest" {
  payslips = settled(front_loaded(), busy_throughout(), ClosingDay(each(5, 6)), pay_early: true)
  limit = 211 * 60 + 25
  expect payslips[1].period
    == Share { tally: Tally { span: days(0, 34), minutes: 240 * 60, limit } }
  expect payslips[2].period
    == Share { tally: Tally { span: days(0, 36), minutes: 248 * 60, limit }, earlier: 1715 }
  expect by_pass(payslips) == [(0, 0, 0), (0, 0, 1715), (0, 0, 480)]
}

test "period overtime waits for the last month unless the caller asks" {
  expect by_pass(settled(front_loaded(), busy_throughout(), closing: 5))
    == [(0, 0, 0), (0, 0, 0), (0, 0, 2195)]
}

test "a week that's still running isn't paid early, even if it's already over the limit" {
  expect by_pass(settled(front_loaded(), busy_throughout(), closing: 4, pay_early: true))
    == [(0, 0, 0), (0, 0, 0), (0, 0, 2195)]
}

test "paying early uses the limit for staying, even if they leave a day later" {
  expect by_pass(settled(front_loaded(), busy_throughout()[..36], closing: 5, pay_early: true))
    == [(0, 0, 0), (0, 0, 1715), (0, 0, 240 + 343)]
}

// April 1 to June 4, which is nine weeks and two days. Every second week plans over 40 hours.
fn spring(is_valid: Bool) -> List<DayMinutes> {
  var planned = List<DayMinutes>()
  for _ in 0..4 {
    planned += hours([0, 6, 7, 8, 8, 9, 10, 0, 0, 7, 7, 7, 7, 0])
  }

  planned += hours([0, 9, 9, 9, 9, 9, 0, 0, if is_valid { 10 } else { 11 }])
  expect usual_calendar(planned).is_valid() == is_valid
  planned
}

// Returns the days on which the months from April 2027 to March 2028 close.
fn closing_dates(closing: Int) -> List<Int> {
  sizes = [30, 31, 30, 31, 31, 30, 31, 30, 31, 31, 29, 31]
  List.filled_by(12, month => sizes[..month].sum() + min(closing, sizes[month]) - 1)
}

fn as_paid(slip: Payslip) -> Paid {
  start = days(0, 0).first
  var lines = List<Line>()
  period: List<Share> = if slip.period is some(share) { [share] } else { [] }
  for (pass, shares) in [("daily", slip.days), ("weekly", slip.weeks), ("period", period)] {
    for share in shares.filter(item => item.overtime() != 0) {
      lines.push(Line {
        pass,
        first: share.tally.span.first - start,
        last: share.tally.span.last - start,
        counted: share.tally.minutes,
        limit: share.tally.limit,
        earlier: share.earlier,
        paid: share.overtime(),
      })
    }
  }

  Paid {
    first: slip.span.first - start,
    last: slip.span.last - start,
    worked: slip.worked(),
    lines,
  }
}

fn expect_clerks_months(
  planned: [DayMinutes],
  is_valid: Bool,
  closing: ClosingDay,
  joined: Int,
  worked: [DayMinutes],
  pay_early: Bool,
) {
  payslips = settled(planned, worked, closing, joined, pay_early)
  months =
    pay_by_month(planned, is_valid, joined, worked, closing_dates(closing), pay_early: pay_early)
  expect payslips.map(as_paid) == months
  expect by_pass(payslips)
    == months.map(paid => (paid.in_pass("daily"), paid.in_pass("weekly"), paid.in_pass("period")))
  for index, slip in payslips {
    expect slip.to_date() == months[..index + 1].sum(paid => paid.lines.sum(line => line.paid))
  }

  sheet = filled_sheet(worked, joined)
  totals =
    overtime.settle(usual_calendar(planned), sheet, sheet.span.first_date(), sheet.span.last_date())
  expect payslips.sum(slip => slip.worked()) == totals.worked()
  expect payslips.sum(slip => slip.daily_overtime()) == totals.daily_overtime()
  expect payslips.sum(slip => slip.weekly_overtime()) == totals.weekly_overtime()
  expect payslips.sum(slip => slip.period_overtime()) == totals.period_overtime()
}

type SpringDay = Int where 0 <= it < 65

test "the months agree with the clerk, and add up to the totals" (
  is_valid: Bool,
  closing: ClosingDay,
  one_end: SpringDay,
  other_end: SpringDay,
  worked: [DayMinutes; 65],
  pay_early: Bool,
) {
  (joined, left) = (min(one_end, other_end), max(one_end, other_end))
  expect_clerks_months(
    spring(is_valid),
    is_valid,
    closing,
    joined,
    worked[joined..left + 1],
    pay_early,
  )
}

// Random hours seldom put a week over its limit before it ends, as ten hours every day does.
test "the months agree with the clerk, for joining and leaving around every closing date" {
  closing = ClosingDay(each(1..32))
  closing_date = closing_dates(closing)[1]
  for joined in [0, closing_date - 5, closing_date - 4, closing_date, closing_date + 1] {
    for left in [closing_date, closing_date + 1, closing_date + 2, 64] {
      if left < joined { continue }
      worked = List.filled(left + 1 - joined, DayMinutes(600))
      expect_clerks_months(spring(true), true, closing, joined, worked, pay_early: false)
    }
  }
}

test "a closed month is the same whatever is worked later, and whenever they leave" (
  is_valid: Bool,
  closing: ClosingDay,
  joined: SpringDay,
  extra: [u8; 65],
  pay_early: Bool,
) {
  planned = spring(is_valid)
  worked = extra.map(minutes => DayMinutes(420 + Int(minutes)))
  for closing_date in closing_dates(closing).filter(day => joined <= day < 64) {
    so_far = worked[joined..closing_date + 1] + days_off(64 - closing_date)
    closed = settled(planned, so_far, closing, joined, pay_early)
      .filter(slip => slip.span.last <= days(0, closing_date).last)
    expect not closed.is_empty()
    for left in closing_date + 1..65 {
      expect settled(planned, worked[joined..left + 1], closing, joined, pay_early)[..closed.size]
        == closed
    }
  }
}

// Few people pass their limit early in so short a period. This year plans 43 weeks of 48 hours and
// then none, so someone who works on passes it two months before its end.
fn busy_year() -> List<DayMinutes> {
  List.filled_by(366, day => DayMinutes(if day < 43 * 7 and day % 7 < 6 { 480 } else { 0 }))
}

test "over a year, paying early agrees with the clerk, and leaving changes no closed month" {
  closing = ClosingDay(each(1..32))
  (planned, worked) = (busy_year(), List.filled(366, DayMinutes(490)))
  february = closing_dates(closing)[10]
  for joined in [0, 45] {
    stayer = settled(planned, worked[joined..], closing, joined, pay_early: true)
    expect stayer[..stayer.size - 1].any(slip => slip.period_overtime() > 0)
    for left in [february, february + 1, 364, 365] {
      expect_clerks_months(
        planned,
        true,
        closing,
        joined,
        worked[joined..left + 1],
        pay_early: true,
      )
      leaver = settled(planned, worked[joined..left + 1], closing, joined, pay_early: true)
      expect leaver[..leaver.size - 1] == stayer[..leaver.size - 1]
    }
  }
}
