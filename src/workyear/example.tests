// The example in README.md. Keep the two alike.
import time { Date }
import ./calendar { Calendar }
import ./fixtures { date, hours, usual_calendar }
import ./overtime
import ./timesheet { DayMinutes, Timesheet }

fn leavers_overtime(calendar: Calendar, left: Date, worked: [(Date, DayMinutes)]) -> Int {
  employed = calendar.agreement.days_employed(joined: none, left: left) else return 0
  var sheet = Timesheet(employed)
  for (day, minutes) in worked { sheet.record(day, minutes) }
  overtime.settle(calendar, sheet).overtime()
}

test "a leaver's two long days are averaged over two days" {
  calendar = usual_calendar(hours([10, 10, 10, 10, 0, 0, 0]))
  worked: List<(Date, DayMinutes)> = [(date("2027-04-01"), 600), (date("2027-04-02"), 600)]
  expect leavers_overtime(calendar, date("2027-04-02"), worked) == 1200 - 685
}

test "a leaving date in the wrong year isn't taken to mean no overtime" {
  calendar = usual_calendar(hours([10, 10, 10, 10, 0, 0, 0]))
  worked: List<(Date, DayMinutes)> = [(date("2027-04-01"), 600), (date("2027-04-02"), 600)]
  expect leavers_overtime(calendar, date("2026-04-02"), worked) fails _
}
