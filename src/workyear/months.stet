// What months and quarters mean. These definitions are only for claims. They count the months back
// from a date, where span.stet steps forward from the first one, so one slip can't change both.
import time { Date, DayNumber, date_of_epoch_day }

// Returns how many whole months have passed between two day numbers. A month has passed once the
// first date's day of the month is reached, or if a month has no such day, once that month is over.
pub spec fn whole_months(first: Int, day: Int) -> Int {
  (start, date) = (date_of_epoch_day(first), date_of_epoch_day(day))
  12 * (date.year - start.year) + (date.month - start.month) - Int(date.day < start.day)
}

// Quarters are numbered from 0, which starts on the day `first`.
pub spec fn quarter_of(first: Int, day: Int) -> Int { whole_months(first, day) / 3 }

// Day numbers are in the same order as their dates.
pub proof fn compare_with_date(day: DayNumber, date: Date) {
  spec own = date_of_epoch_day(day)
  claim (day < time.epoch_day(date)) == is_earlier(own, date)
  claim (time.epoch_day(date) < day) == is_earlier(date, own)

  time.date_round_trip_from_day(day)
  time.epoch_day_is_monotonic(own, date)
  time.epoch_day_is_monotonic(date, own)
}

pub proof fn months_never_go_back(first: Int, earlier: DayNumber, later: DayNumber) {
  require earlier <= later
  claim whole_months(first, earlier) <= whole_months(first, later)

  time.date_round_trip_from_day(earlier)
  compare_with_date(later, date_of_epoch_day(earlier))
}

pub spec fn is_earlier(a: Date, b: Date) -> Bool {
  (a.year, a.month, a.day) < (b.year, b.month, b.day)
}
