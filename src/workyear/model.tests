// Compares `settle` with a clerk who files each minute.
import ./agreement { WeekMinutes }
import ./calendar { Calendar }
import ./clerk { Filed, file_each_minute }
import ./fixtures { days, days_off, usual_calendar }
import ./overtime
import ./timesheet { DayMinutes, Timesheet }

fn filed_by_library(calendar: Calendar, joined: Int, worked: [DayMinutes]) -> Filed {
  var sheet = Timesheet(days(joined, joined + worked.size - 1))
  for index, minutes in worked {
    sheet.record(days(joined + index, joined + index).first_date(), minutes)
  }

  statement = overtime.settle(calendar, sheet)
  Filed {
    regular: statement.regular(),
    daily: statement.daily_overtime(),
    weekly: statement.weekly_overtime(),
    period: statement.period_overtime(),
  }
}

// Random minutes would seldom make a valid calendar, so one is built from these. Each is valid with
// a quiet week after it, except for `too_long`.
table Week | planned: [DayMinutes; 7] {
  busy     | [600, 600, 600, 600, 600, 0, 0]
  six_days | [510, 510, 510, 510, 510, 510, 0]
  standard | [480, 480, 480, 480, 480, 0, 0]
  uneven   | [0, 600, 240, 599, 0, 481, 479]
  too_long | [601, 480, 480, 480, 0, 0, 0]
}

const quiet_week: [DayMinutes; 7] = [420, 420, 0, 420, 420, 0, 0]

type Attendance = as_planned | absent | a_minute_more | two_hours_more | other(DayMinutes)
type Position = Int where 0 <= it < 7

test "the passes agree with filing each minute" (
  first_week: Week,
  third_week: Week,
  extra_days: Position,
  joined: Position,
  attendance: List<Attendance>,
  stays: Bool,
) {
  var planned = List<DayMinutes>()
  for week in [first_week.planned, quiet_week, third_week.planned, quiet_week] {
    planned.extend(week)
  }

  planned += days_off(extra_days)
  is_valid = first_week != :too_long and third_week != :too_long
  calendar = usual_calendar(planned)
  expect calendar.is_valid() == is_valid

  remaining = planned.size - joined
  employed = if stays { remaining } else { min(attendance.size + 1, remaining) }
  worked = List.filled_by(employed, index => {
    plan = planned[joined + index]
    DayMinutes(match attendance.get(index) else :as_planned {
      :as_planned => plan
      :absent => 0
      :a_minute_more => plan + 1
      :two_hours_more => plan + 120
      :other(minutes) => minutes
    })
  })

  expect filed_by_library(calendar, joined, worked)
    == file_each_minute(planned, is_valid, joined, worked)
}

test "every spell of employment agrees, for someone who works the same every day" {
  var planned = List<DayMinutes>()
  for week in [Week.busy.planned, quiet_week] { planned.extend(week) }
  planned += [500, 0, 0]
  minutes = DayMinutes(each(343, 481, 610))
  for joined in 0..planned.size {
    for employed in 1..=planned.size - joined {
      worked = List.filled(employed, minutes)
      expect filed_by_library(usual_calendar(planned), joined, worked)
        == file_each_minute(planned, true, joined, worked)
    }
  }
}

type Spell = List<DayMinutes> where 1 <= it.size <= 11

// The ceilings on standard hours are the command's, and not the library's.
test "the passes agree for any standard hours" (
  standard_day: DayMinutes,
  standard_week: WeekMinutes,
  joined: Position,
  worked: Spell,
) {
  var planned = List<DayMinutes>()
  for week in [Week.busy.planned, quiet_week] { planned.extend(week) }
  planned += [500, 0, 0]
  var calendar = usual_calendar(planned)
  calendar.agreement.standard_day = standard_day
  calendar.agreement.standard_week = standard_week

  is_valid = 7 * planned.sum(minutes => Int(minutes)) <= standard_week * planned.size
  expect filed_by_library(calendar, joined, worked)
    == file_each_minute(planned, is_valid, joined, worked, standard_day, standard_week)
}
