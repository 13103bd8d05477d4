// What months and quarters mean. These definitions are only for claims. They count the months back
// from a date, where span.stet steps forward from the first one, so one slip can't change both.
import time { date_of_epoch_day }

// Returns how many whole months have passed between two day numbers. A month has passed once the
// first date's day of the month is reached, or if a month has no such day, once that month is over.
pub spec fn whole_months(first: Int, day: Int) -> Int {
  (start, date) = (date_of_epoch_day(first), date_of_epoch_day(day))
  12 * (date.year - start.year) + (date.month - start.month) - Int(date.day < start.day)
}

// Quarters are numbered from 0, which starts on the day `first`.
pub spec fn quarter_of(first: Int, day: Int) -> Int { whole_months(first, day) / 3 }
