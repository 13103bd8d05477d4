// Pay months, each of which ends on a closing date.
pub module

import time { Date, DayNumber, Month, YearMonth, days_in_month }
import ./span { Span }
import ./spec/month_boundaries { is_closing_date, pay_month_of }

// The day of the month on which a pay month ends. A month that has no such day closes on its last.
pub type ClosingDay = Int where 1 <= it <= 31, "has to be from 1 to 31"

// A pay month is named for the month that it ends in. This isn't a `YearMonth`, since the last days
// of 9999 may be paid in the year after.
pub data PayMonth { year: Int, month: Month }

pub PayMonth is Ordered

pub PayMonth is Shown {
  fn text(self) -> Text { "{@year.zero_pad(4)}-{@month.zero_pad(2)}" }
}

pub PayMonth is FromText {
  misfit = "has to be a month, such as 2027-05"

  fn read(text: Str) -> PayMonth? {
    YearMonth { year, month } = try YearMonth.parse(text)
    PayMonth { year, month }
  }
}

pub spec fn PayMonth.number(self) -> Int { 12 * @year + @month }

// Returns the pay month that has this date.
pub fn PayMonth.of(date: Date, closing: ClosingDay) -> PayMonth {
  claim result.number() == pay_month_of(closing, date.day_number())

  if date.day <= closing { return PayMonth { year: date.year, month: date.month } }
  if date.month == 12 { return PayMonth { year: date.year + 1, month: 1 } }
  PayMonth { year: date.year, month: date.month + 1 }
}

pub fn PayMonth.has_any(self, days: Span, closing: ClosingDay) -> Bool {
  claim result == any day in days.first..=days.last { pay_month_of(closing, day) == @number() }

  split(days, closing).any(span => PayMonth.of(span.first_date(), closing) == self)
}

// Returns true if every day of this month is one of these days.
pub fn PayMonth.is_within(self, days: Span, closing: ClosingDay) -> Bool {
  split(days, closing)
    .any(span => PayMonth.of(span.first_date(), closing) == self and span.size() == @size(closing))
}

// Counts the days after the previous month's closing date, up to this month's.
fn PayMonth.size(self, closing: ClosingDay) -> Int {
  previous_size = if @month == 1 { 31 } else { days_in_month(@year, @month - 1) }
  max(previous_size - closing, 0) + min(closing, days_in_month(@year, @month))
}

// Returns those of the days that are before this month, or none if there aren't any.
pub fn PayMonth.days_before(self, days: Span, closing: ClosingDay) -> Span? {
  months = split(days, closing)
  previous = try months.last_where(span => PayMonth.of(span.first_date(), closing) < self)
  Span { first: days.first, last: previous.last }
}

// Divides the days by pay month, earliest first. The first and the last may be only part of one.
pub fn split(days: Span, closing: ClosingDay) -> List<Span> {
  claim result.size > 0
    and result[0].first == days.first
    and result[result.size - 1].last == days.last
  claim every index in 1..result.size { result[index].first == result[index - 1].last + 1 }
  claim every month in result { is_one_month(days, closing, month) }
  claim every day in days.first..=days.last {
    any month in result { month.has(day) }
  }

  var months = List<Span>(), rest = days
  loop {
    invariant days.first <= rest.first and rest.last == days.last
    invariant every day in days.first..rest.first {
      any month in months { month.has(day) }
    }

    last = end_of_first_month(rest, closing)
    months.push(Span { first: rest.first, last })
    if last == days.last { return months }
    rest = Span { first: last + 1, last: days.last }
  }
}

// `month` is within `days`, and runs up to the next closing date or to their end.
pub spec fn is_one_month(days: Span, closing: Int, month: Span) -> Bool {
  days.covers(month)
    and (month.last == days.last or is_closing_date(closing, month.last))
    and (every day in month.first..month.last { not is_closing_date(closing, day) })
    and every day in month.first..=month.last {
      pay_month_of(closing, day) == pay_month_of(closing, month.first)
    }
}

// Returns the first closing date among the days, or the last day if there's none.
fn end_of_first_month(days: Span, closing: ClosingDay) -> DayNumber {
  claim days.has(result)
  claim result == days.last or is_closing_date(closing, result)
  claim every day in days.first..result { not is_closing_date(closing, day) }
  claim every day in days.first..=result {
    pay_month_of(closing, day) == pay_month_of(closing, days.first)
  }

  start = days.first_date()
  in_closing_month = start.plus_months(Int(start.day > closing)) else return days.last
  min(in_closing_month.with_day(closing).day_number(), days.last)
}
