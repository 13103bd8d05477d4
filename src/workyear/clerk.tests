// A clerk who goes through the work one minute at a time, and files each minute in exactly one
// place. The clerk calls none of the library's arithmetic.
import ./timesheet { DayMinutes }

pub data Filed { regular: Int = 0, daily: Int = 0, weekly: Int = 0, period: Int = 0 }

pub fn add_up(days: [Filed]) -> Filed {
  Filed {
    regular: days.sum(day => day.regular),
    daily: days.sum(day => day.daily),
    weekly: days.sum(day => day.weekly),
    period: days.sum(day => day.period),
  }
}

pub fn file_each_minute(
  planned: [DayMinutes],
  is_valid: Bool,
  joined: Int,
  worked: [DayMinutes],
  standard_day: Int = 8 * 60,
  standard_week: Int = 40 * 60,
) -> Filed {
  add_up(file_by_day(planned, is_valid, joined, worked, standard_day, standard_week))
}

// Returns where each day's minutes were filed. Days are numbered from the start of the period, and
// `worked` starts on the day `joined`.
pub fn file_by_day(
  planned: [DayMinutes],
  is_valid: Bool,
  joined: Int,
  worked: [DayMinutes],
  standard_day: Int,
  standard_week: Int,
) -> List<Filed> {
  var days = List<Filed>(), this_week = 0, regular = 0
  for index, minutes in worked {
    day = joined + index
    if day % 7 == 0 { this_week = 0 }

    var days_in_week = 0, week_plan = 0
    for other, plan in planned {
      if other / 7 != day / 7 { continue }
      days_in_week += 1
      if joined <= other < joined + worked.size { week_plan += plan }
    }

    var filed = Filed {}
    for minute in 1..=minutes {
      if minute > standard_day and not (is_valid and minute <= planned[day]) {
        filed.daily += 1
        continue
      }

      this_week += 1
      if this_week * 7 > standard_week * days_in_week
          and not (is_valid and this_week <= week_plan) {
        filed.weekly += 1
      } else if (regular + 1) * 7 > standard_week * worked.size {
        filed.period += 1
      } else {
        filed.regular += 1
        regular += 1
      }
    }

    days.push(filed)
  }

  days
}
