// The example in README.md. Keep the two alike.
import time { Date }
import ./calendar { Calendar }
import ./clerk { file_each_minute }
import ./fixtures { date, date_of, days_off, hours, usual_calendar }
import ./overtime { SettleError }
import ./timesheet { DayMinutes, Timesheet }

fn leavers_overtime(calendar: Calendar, left: Date, worked: [(Date, DayMinutes)]) -> Int {
  var sheet = Timesheet(calendar.agreement.period)
  for (day, minutes) in worked { sheet.record(day, minutes) }
  overtime.settle(calendar, sheet, joined: none, left: left).overtime()
}

test "a leaver's two long days are averaged over two days" {
  calendar = usual_calendar(hours([10, 10, 10, 10, 0, 0, 0]))
  worked: List<(Date, DayMinutes)> = [(date("2027-04-01"), 600), (date("2027-04-02"), 600)]
  expect leavers_overtime(calendar, date("2027-04-02"), worked) == 1200 - 685
}

test "a leaving date in the wrong year isn't taken to mean no overtime" {
  calendar = usual_calendar(hours([10, 10, 10, 10, 0, 0, 0]))
  worked: List<(Date, DayMinutes)> = [(date("2027-04-01"), 600), (date("2027-04-02"), 600)]
  expect leavers_overtime(calendar, date("2026-04-02"), worked) fails SettleError.not_employed
}

// Days are numbered from the start of a period of one week.
type Day = Int where -3 <= it <= 9
type Work = List<DayMinutes> where 1 <= it.size <= 9

test "all of a leaver's work is settled, or else it's refused" (left: Day, work: Work) {
  calendar = usual_calendar(hours([10, 10, 10, 10, 0, 0, 0]))
  worked = List.filled_by(work.size, day => (date_of(day), work[day]))
  leaving_date = date_of(left)
  days_employed = min(left + 1, 7)
  if work.size > days_employed {
    expect leavers_overtime(calendar, leaving_date, worked) fails _
  } else {
    filed = file_each_minute(calendar.planned, true, 0, work + days_off(days_employed - work.size))
    expect leavers_overtime(calendar, leaving_date, worked)
      == filed.daily + filed.weekly + filed.period
  }
}
