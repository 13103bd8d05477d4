// A clerk who goes through the work one minute at a time, and files each minute in exactly one
// place. The clerk calls none of the library's arithmetic.
import ./timesheet { DayMinutes }

pub data Filed { regular: Int = 0, daily: Int = 0, weekly: Int = 0, period: Int = 0 }

// Days are numbered from the start of the period, and `worked` starts on the day `joined`.
pub fn file_each_minute(
  planned: [DayMinutes],
  is_valid: Bool,
  joined: Int,
  worked: [DayMinutes],
  standard_day: Int = 8 * 60,
  standard_week: Int = 40 * 60,
) -> Filed {
  var filed = Filed {}, this_week = 0
  for index, minutes in worked {
    day = joined + index
    if day % 7 == 0 { this_week = 0 }

    var days_in_week = 0, week_plan = 0
    for other, plan in planned {
      if other / 7 != day / 7 { continue }
      days_in_week += 1
      if joined <= other < joined + worked.size { week_plan += plan }
    }

    for minute in 1..=minutes {
      if minute > standard_day and not (is_valid and minute <= planned[day]) {
        filed.daily += 1
        continue
      }

      this_week += 1
      if this_week * 7 > standard_week * days_in_week
          and not (is_valid and this_week <= week_plan) {
        filed.weekly += 1
      } else if (filed.regular + 1) * 7 > standard_week * worked.size {
        filed.period += 1
      } else {
        filed.regular += 1
      }
    }
  }

  filed
}
