import ./fixtures { date, dates }

test "days are recorded in any order, and one with no record has no minutes" {
  var sheet = Timesheet(dates("2027-04-01", "2027-04-03"))
  sheet.record(date("2027-04-03"), 600)
  sheet.record(date("2027-04-01"), 480)
  expect sheet.minutes() == [480, 0, 600]
  expect sheet.first_unrecorded() == date("2027-04-02")

  sheet.record(date("2027-04-02"), 0)
  expect sheet.first_unrecorded() is none
}

test "a day is refused if it's outside the span or already recorded" {
  var sheet = Timesheet(dates("2027-04-01", "2027-04-02"))
  sheet.record(date("2027-04-01"), 0)
  expect sheet.record(date("2027-04-01"), 480) fails :already_recorded
  expect sheet.record(date(each("2027-03-31", "2027-04-03")), 480) fails :outside_span
  expect sheet.minutes() == [0, 0]
}
