// What months and quarters mean. These definitions are only for claims. They count the months back
// from a date, where span.stet steps forward from the first one, so one slip can't change both.
import time { date_of_epoch_day, month_length }

// Returns how many whole months have passed between two day numbers. A month has passed once the
// first date's day of the month is reached, or if a month has no such day, once that month is over.
pub spec fn whole_months(first: Int, day: Int) -> Int {
  (start, date) = (date_of_epoch_day(first), date_of_epoch_day(day))
  12 * (date.year - start.year) + (date.month - start.month) - Int(date.day < start.day)
}

// Quarters are numbered from 0, which starts on the day `first`.
pub spec fn quarter_of(first: Int, day: Int) -> Int { whole_months(first, day) / 3 }

// A pay month ends on the closing day, or on the month's last day if it has no such day.
pub spec fn is_closing_date(closing: Int, day: Int) -> Bool {
  date = date_of_epoch_day(day)
  date.day == min(closing, month_length(date.year, date.month))
}

// Numbers the pay month that has this day, as 12 times its year plus its month. A day that's past
// its own month's closing date is paid in the next.
pub spec fn pay_month_of(closing: Int, day: Int) -> Int {
  date = date_of_epoch_day(day)
  12 * date.year + date.month + Int(date.day > min(closing, month_length(date.year, date.month)))
}
