// Helpers that the library's tests share.
import time { Date }
import ./agreement { Agreement }
import ./calendar { Calendar }
import ./span { Span }
import ./timesheet { DayMinutes, Timesheet }

pub fn date(text: Str) -> Date { Date.read(text) else panic("a test's date is valid") }

pub fn dates(first: Str, last: Str) -> Span {
  Span.between(date(first), date(last)) else panic("a test's dates are in order")
}

// Returns days `first` to `last` of a test's period, in which day 0 is Thursday, April 1, 2027.
pub fn days(first: Int, last: Int) -> Span {
  start = date("2027-04-01").day_number()
  Span { first: start + first, last: start + last }
}

// Returns the date of a day of a test's period.
pub fn date_of(day: Int) -> Date { days(day, day).first_date() }

// Returns the law's usual limits, for a period of this many days.
pub fn usual_agreement(size: Int) -> Agreement {
  Agreement {
    period: days(0, size - 1),
    standard_day: 8 * 60,
    standard_week: 40 * 60,
    max_day: 10 * 60,
    max_week: 52 * 60,
    long_week: 48 * 60,
    max_long_weeks_in_a_row: 3,
    max_long_weeks_per_quarter: 3,
    max_workdays: 280,
    max_workdays_per_week: 6,
    max_workdays_in_a_row: 6,
    max_busy_workdays_in_a_row: 12,
    busy_seasons: [],
  }
}

// Converts each day's whole hours to minutes.
pub fn hours(each_day: [Int]) -> List<DayMinutes> { each_day.map(count => DayMinutes(count * 60)) }

pub fn days_off(count: Int) -> List<DayMinutes> { List.filled(count, DayMinutes(0)) }

pub fn usual_calendar(planned: [DayMinutes]) -> Calendar {
  Calendar { agreement: usual_agreement(planned.size), planned }
}

// Returns a timesheet for as many days as `worked` has, from day `joined`.
pub fn filled_sheet(worked: [DayMinutes], joined: Int) -> Timesheet {
  var sheet = Timesheet(days(joined, joined + worked.size - 1))
  for index, minutes in worked { sheet.record(date_of(joined + index), minutes) }
  sheet
}
