// Pay months, each of which ends on a closing date.
pub module

import time { Date, DayNumber, Month, YearMonth }
import ./span { Span }

// The day of the month on which a pay month ends. A month that has no such day closes on its last.
pub type ClosingDay = Int where 1 <= it <= 31, "has to be from 1 to 31"

// A pay month is named for the month that it ends in. This isn't a `YearMonth`, since the last days
// of 9999 may be paid in the year after.
pub data PayMonth { year: Int, month: Month }

pub PayMonth is Shown {
  fn text(self) -> Text { "{@year.zero_pad(4)}-{@month.zero_pad(2)}" }
}

pub PayMonth is FromText {
  misfit = "has to be a month, such as 2027-05"

  fn read(text: Str) -> PayMonth? {
    YearMonth { year, month } = try YearMonth.parse(text)
    PayMonth { year, month }
  }
}

// Returns the pay month that has this date.
pub fn PayMonth.of(date: Date, closing: ClosingDay) -> PayMonth {
  if date.day <= closing { return PayMonth { year: date.year, month: date.month } }
  if date.month == 12 { return PayMonth { year: date.year + 1, month: 1 } }
  PayMonth { year: date.year, month: date.month + 1 }
}

pub fn PayMonth.has_any(self, days: Span, closing: ClosingDay) -> Bool {
  split(days, closing).any(span => PayMonth.of(span.first_date(), closing) == self)
}

// Divides the days by pay month, earliest first. The first and the last may be only part of one.
pub fn split(days: Span, closing: ClosingDay) -> List<Span> {
  var months = List<Span>(), rest = days
  loop {
    last = end_of_first_month(rest, closing)
    months.push(Span { first: rest.first, last })
    if last == days.last { return months }
    rest = Span { first: last + 1, last: days.last }
  }
}

// Returns the first closing date among the days, or the last day if there's none.
fn end_of_first_month(days: Span, closing: ClosingDay) -> DayNumber {
  start = days.first_date()
  in_closing_month = start.plus_months(Int(start.day > closing)) else return days.last
  min(in_closing_month.with_day(closing).day_number(), days.last)
}
