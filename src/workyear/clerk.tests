// A clerk who goes through the work one minute at a time, and files each minute in exactly one
// place. The clerk calls none of the library's arithmetic.
import ./timesheet { DayMinutes }

pub data Filed { regular: Int = 0, daily: Int = 0, weekly: Int = 0, period: Int = 0 }

pub fn add_up(days: [Filed]) -> Filed {
  Filed {
    regular: days.sum(day => day.regular),
    daily: days.sum(day => day.daily),
    weekly: days.sum(day => day.weekly),
    period: days.sum(day => day.period),
  }
}

pub fn file_each_minute(
  planned: [DayMinutes],
  is_valid: Bool,
  joined: Int,
  worked: [DayMinutes],
  standard_day: Int = 8 * 60,
  standard_week: Int = 40 * 60,
) -> Filed {
  add_up(file_by_day(planned, is_valid, joined, worked, standard_day, standard_week))
}

// Returns where each day's minutes were filed. Days are numbered from the start of the period, and
// `worked` starts on the day `joined`.
pub fn file_by_day(
  planned: [DayMinutes],
  is_valid: Bool,
  joined: Int,
  worked: [DayMinutes],
  standard_day: Int,
  standard_week: Int,
) -> List<Filed> {
  var days = List<Filed>(), this_week = 0, regular = 0
  for index, minutes in worked {
    day = joined + index
    if day % 7 == 0 { this_week = 0 }

    var days_in_week = 0, week_plan = 0
    for other, plan in planned {
      if other / 7 != day / 7 { continue }
      days_in_week += 1
      if joined <= other < joined + worked.size { week_plan += plan }
    }

    var filed = Filed {}
    for minute in 1..=minutes {
      if minute > standard_day and not (is_valid and minute <= planned[day]) {
        filed.daily += 1
        continue
      }

      this_week += 1
      if this_week * 7 > standard_week * days_in_week
          and not (is_valid and this_week <= week_plan) {
        filed.weekly += 1
      } else if (regular + 1) * 7 > standard_week * worked.size {
        filed.period += 1
      } else {
        filed.regular += 1
        regular += 1
      }
    }

    days.push(filed)
  }

  days
}

// A day, a week or the period that gives a pay month some overtime.
pub data Line {
  pass: Text,
  first: Int,
  last: Int,
  counted: Int,
  limit: Int,
  earlier: Int,
  paid: Int,
}

pub data Paid { first: Int, last: Int, worked: Int, lines: List<Line> }

pub fn Paid.in_pass(self, pass: Str) -> Int {
  @lines.filter(line => line.pass == pass).sum(line => line.paid)
}

// On each of the days in `closings`, the clerk files the work so far as if the person would stay to
// the period's end, and on their last day files it as it was. Each time, what's new is paid.
// Period overtime waits for their last day, or with `pay_early` only for its week to end.
pub fn pay_by_month(
  planned: [DayMinutes],
  is_valid: Bool,
  joined: Int,
  worked: [DayMinutes],
  closings: [Int],
  standard_day: Int = 8 * 60,
  standard_week: Int = 40 * 60,
  pay_early: Bool = false,
) -> List<Paid> {
  left = joined + worked.size - 1
  var months = List<Paid>(), before = List<Filed>(), opening = joined
  for today in closings.filter(day => joined <= day < left) + [left] {
    var known = copy worked[..today + 1 - joined]
    if today < left { known.grow_to(planned.size - joined, 0) }
    days = file_by_day(planned, is_valid, joined, known, standard_day, standard_week)

    var lines = List<Line>()
    for (pass, size) in [("daily", 1), ("weekly", 7), ("period", planned.size)] {
      var through = today
      if pass == "period" and today < left {
        if not pay_early { continue }
        while (through + 1) % 7 != 0 { through -= 1 }
      }

      for start in 0..planned.size by size {
        (first, last) = (max(start, joined), min(start + size - 1, through))
        if last < max(first, opening) { continue }

        (limit, extra) = add_up(days[first - joined..last + 1 - joined]).split(pass)
        earlier = if pass == "weekly" and first < opening {
          add_up(before[first - joined..opening - joined]).weekly
        } else if pass == "period" {
          months.sum(month => month.in_pass(pass))
        } else {
          0
        }

        if extra == earlier { continue }
        paid = extra - earlier
        lines.push(Line { pass, first, last, counted: limit + extra, limit, earlier, paid })
      }
    }

    minutes = worked[opening - joined..today + 1 - joined].sum(day => Int(day))
    months.push(Paid { first: opening, last: today, worked: minutes, lines })
    before = days
    opening = today + 1
  }

  months
}

// Returns the time that a pass left for the later ones, and the time that it took.
pub fn Filed.split(self, pass: Str) -> (Int, Int) {
  match pass {
    "daily" => (@regular + @period + @weekly, @daily)
    "weekly" => (@regular + @period, @weekly)
    else => (@regular, @period)
  }
}
