// Compares `overtime.settle` with the clerk in clerk.tests, who files each minute.
import time { Date }
import ./agreement { WeekMinutes }
import ./calendar { Calendar }
import ./clerk { Filed, file_each_minute }
import ./fixtures { date_of, days, days_off, filled_sheet, hours, usual_calendar }
import ./overtime { SettleError, Statement }
import ./timesheet { DayMinutes, Timesheet }

fn filed_by_library(calendar: Calendar, joined: Int, worked: [DayMinutes]) -> Filed {
  sheet = filled_sheet(worked, joined)
  filed_in(overtime.settle(calendar, sheet, sheet.span.first_date(), sheet.span.last_date()))
}

fn filed_in(statement: Statement) -> Filed {
  Filed {
    regular: statement.regular(),
    daily: statement.daily_overtime(),
    weekly: statement.weekly_overtime(),
    period: statement.period_overtime(),
  }
}

// Random minutes would seldom make a valid calendar, so one is built from these. Each is valid with
// a quiet week after it, except for `too_long`.
table Week | planned: [DayMinutes; 7] {
  busy     | [600, 600, 600, 600, 600, 0, 0]
  six_days | [510, 510, 510, 510, 510, 510, 0]
  standard | [480, 480, 480, 480, 480, 0, 0]
  uneven   | [0, 600, 240, 599, 0, 481, 479]
  too_long | [601, 480, 480, 480, 0, 0, 0]
}

const quiet_week: [DayMinutes; 7] = [420, 420, 0, 420, 420, 0, 0]

type Attendance = as_planned | absent | a_minute_more | two_hours_more | other(DayMinutes)
type Position = Int where 0 <= it < 7

test "the passes agree with filing each minute" (
  first_week: Week,
  third_week: Week,
  extra_days: Position,
  joined: Position,
  attendance: List<Attendance>,
  stays: Bool,
) {
  var planned = List<DayMinutes>()
  for week in [first_week.planned, quiet_week, third_week.planned, quiet_week] {
    planned.extend(week)
  }

  planned += days_off(extra_days)
  is_valid = first_week != :too_long and third_week != :too_long
  calendar = usual_calendar(planned)
  expect calendar.is_valid() == is_valid

  remaining = planned.size - joined
  employed = if stays { remaining } else { min(attendance.size + 1, remaining) }
  worked = List.filled_by(employed, index => {
    plan = planned[joined + index]
    DayMinutes(match attendance.get(index) else :as_planned {
      :as_planned => plan
      :absent => 0
      :a_minute_more => plan + 1
      :two_hours_more => plan + 120
      :other(minutes) => minutes
    })
  })

  expect filed_by_library(calendar, joined, worked)
    == file_each_minute(planned, is_valid, joined, worked)
}

test "every spell of employment agrees, for someone who works the same every day" {
  var planned = List<DayMinutes>()
  for week in [Week.busy.planned, quiet_week] { planned.extend(week) }
  planned += [500, 0, 0]
  minutes = DayMinutes(each(343, 481, 610))
  for joined in 0..planned.size {
    for employed in 1..=planned.size - joined {
      worked = List.filled(employed, minutes)
      expect filed_by_library(usual_calendar(planned), joined, worked)
        == file_each_minute(planned, true, joined, worked)
    }
  }
}

type Spell = List<DayMinutes> where 1 <= it.size <= 11

// The ceilings on standard hours are the command's, and not the library's.
test "the passes agree for any standard hours" (
  standard_day: DayMinutes,
  standard_week: WeekMinutes,
  joined: Position,
  worked: Spell,
) {
  var planned = List<DayMinutes>()
  for week in [Week.busy.planned, quiet_week] { planned.extend(week) }
  planned += [500, 0, 0]
  var calendar = usual_calendar(planned)
  calendar.agreement.standard_day = standard_day
  calendar.agreement.standard_week = standard_week

  is_valid = 7 * planned.sum(minutes => Int(minutes)) <= standard_week * planned.size
  expect filed_by_library(calendar, joined, worked)
    == file_each_minute(planned, is_valid, joined, worked, standard_day, standard_week)
}

// Days are numbered from the start of a period of nine.
type Day = Int where -2 <= it <= 10

// `records` has an item for each day of the timesheet, which starts on the day `first`.
fn expect_settled_or_refused(joined: Int?, left: Int?, first: Int, records: [DayMinutes?]) {
  calendar = usual_calendar(hours([10, 10, 10, 10, 0, 0, 0, 9, 0]))
  employed =
    List.filled_by(9, day => day).filter(day => (joined else day) <= day <= (left else day))
  var sheet = Timesheet(days(first, first + records.size - 1)), strays = List<Int>()
  for index, record in records {
    minutes = record else continue
    sheet.record(date_of(first + index), minutes)
    if not employed.has(first + index) { strays.push(first + index) }
  }

  (from, to) = (joined.map(date_of), left.map(date_of))
  if joined is some(start) and left is some(end) and end < start {
    expect overtime.settle(calendar, sheet, from, to) fails SettleError.left_before_joining
  } else if employed.is_empty() {
    expect overtime.settle(calendar, sheet, from, to) fails SettleError.not_employed
  } else if strays.first() is some(stray) {
    expect overtime.settle(calendar, sheet, from, to) fails SettleError.work_outside(date_of(stray))
  } else {
    worked = employed.map(day => (records.get(day - first) else none) else DayMinutes(0))
    statement = overtime.settle(calendar, sheet, from, to)
    expect statement.period.span == days(employed[0], employed[employed.size - 1])
    expect filed_in(statement) == file_each_minute(calendar.planned, true, employed[0], worked)
  }
}

type Records = List<DayMinutes?> where 1 <= it.size <= 13

test "any timesheet is settled over the days employed, or refused with the reason" (
  joined: Day?,
  left: Day?,
  first: Day,
  records: Records,
) {
  expect_settled_or_refused(joined, left, first, records)
}

test "every pair of dates is settled or refused, whatever days the timesheet spans" {
  choices: List<Int?> = [none] + List.filled_by(13, index => some(index - 2))
  (first, last) = each((0, 8), (-2, 10), (3, 5), (-2, 4), (10, 10))
  for joined in choices {
    for left in choices {
      // They work on all their days that the timesheet has, and then on each other day in turn.
      var records: List<DayMinutes?> = []
      for day in first..=last {
        is_employed = 0 <= day <= 8 and (joined else day) <= day <= (left else day)
        records.push(if is_employed { 610 } else { none })
      }

      expect_settled_or_refused(joined, left, first, records)
      for index in 0..records.size {
        var with_stray = copy records
        with_stray[index] = 1
        expect_settled_or_refused(joined, left, first, with_stray)
      }
    }
  }
}
