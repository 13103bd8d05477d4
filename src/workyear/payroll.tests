import ./fixtures { date, days, hours, usual_calendar }
import ./overtime { SettleError }
import ./timesheet { DayMinutes }

// A week of 44 hours, most of them late in it, and then one of 32. Day 0 is the 1st of the month.
fn busy_then_quiet() -> List<DayMinutes> { hours([0, 0, 10, 10, 10, 7, 7, 0, 0, 8, 8, 8, 8, 0]) }

// Settles for someone who was employed for as many days as `worked` has, from day `joined`.
fn settled(
  planned: [DayMinutes],
  worked: [DayMinutes],
  closing: ClosingDay,
  joined: Int = 0,
) -> List<Payslip> {
  var sheet = Timesheet(days(joined, joined + worked.size - 1))
  for index, minutes in worked {
    sheet.record(days(joined + index, joined + index).first_date(), minutes)
  }

  settle(usual_calendar(planned), sheet, sheet.span.first_date(), sheet.span.last_date(), closing)
}

// Returns each month's minutes of daily, weekly and period overtime.
fn by_pass(payslips: [Payslip]) -> List<(Int, Int, Int)> {
  payslips.map(slip => (slip.daily_overtime(), slip.weekly_overtime(), slip.period_overtime()))
}

test "each month that someone was employed has a payslip, even with no work" {
  payslips = settled(busy_then_quiet(), hours([0, 0, 0, 0]), closing: 5, joined: 2)
  expect payslips.map(slip => "{slip.month}") == ["2027-04", "2027-05"]
  expect payslips.map(slip => slip.span) == [days(2, 4), days(5, 5)]
  expect by_pass(payslips) == [(0, 0, 0), (0, 0, 0)]
}

test "daily overtime goes in the month of its day" {
  payslips = settled(busy_then_quiet(), hours([0, 0, 0, 0, 11, 10, 0]), closing: 5)
  expect by_pass(payslips) == [(60, 0, 0), (120, 0, 0)]
  expect payslips.map(slip => (slip.worked(), slip.to_date())) == [(660, 60), (600, 180)]
}

test "a week that ends on the closing date is paid whole" {
  payslips = settled(busy_then_quiet(), hours([8, 0, 10, 10, 10, 7, 7, 0]), closing: 7)
  expect by_pass(payslips) == [(0, 480, 0), (0, 0, 0)]
}

test "the closing month pays what's already over in a split week, and the next pays the rest" {
  payslips = settled(busy_then_quiet(), hours([8, 9, 10, 10, 10, 7, 7, 0]), closing: 5)
  expect payslips[0].weeks
    == [Share { tally: Tally { span: days(0, 4), minutes: 46 * 60, limit: 44 * 60 } }]
  expect payslips[1].weeks[0]
    == Share { tally: Tally { span: days(0, 6), minutes: 60 * 60, limit: 44 * 60 }, earlier: 120 }
  expect by_pass(payslips) == [(60, 120, 0), (0, 14 * 60, 0)]
}

test "the closing month uses the limit for staying, even if they leave a day later" {
  payslips = settled(busy_then_quiet(), hours([8, 8, 10, 10, 10, 0]), closing: 5)
  expect by_pass(payslips) == [(0, 120, 0), (0, 240, 343)]
}

test "someone who leaves on the closing date is settled in that month" {
  expect by_pass(settled(busy_then_quiet(), hours([8, 8, 10, 10, 10]), closing: 5))
    == [(0, 360, 686)]
}

test "the limit for staying has only the plan from the day that they joined" {
  planned = hours([6, 0, 10, 10, 10, 7, 7, 0, 0, 0, 8, 8, 8, 0])
  payslips = settled(planned, hours([8, 10, 10, 10, 7, 0]), closing: 6, joined: 1)
  expect payslips[0].weekly_overtime() == 60
}

test "a split week has the standard limit under an invalid calendar" {
  invalid = busy_then_quiet()[..13] + hours([11])
  payslips = settled(invalid, hours([8, 8, 8, 8, 8, 1, 0]), closing: 6)
  expect by_pass(payslips) == [(0, 60, 0), (0, 0, 0)]
}

test "it fails as `overtime.settle` does" {
  calendar = usual_calendar(busy_then_quiet())
  (second, third) = (date("2027-04-02"), date("2027-04-03"))
  var sheet = Timesheet(calendar.agreement.period)
  sheet.record(third, 60)
  expect settle(calendar, sheet, third, second, 20) fails SettleError.left_before_joining
  expect settle(calendar, sheet, date("2027-04-15"), none, 20) fails SettleError.not_employed
  expect settle(calendar, sheet, none, second, 1) fails SettleError.work_outside(third)
}
