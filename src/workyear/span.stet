// Runs of whole days, and how a period divides into weeks and quarters.
pub module

import time { Date, DayNumber }
import ./spec/month_boundaries { quarter_of, whole_months }

// The days from `first` to `last`, including both. They're day numbers, so that rules can count and
// index by them.
pub data Span { first: DayNumber, last: DayNumber } where first <= last

Span is Shown {
  fn text(self) -> Text {
    if @size() == 1 { "{@first_date()}" } else { "{@first_date()} to {@last_date()}" }
  }
}

// Returns none if `last` is before `first`.
pub fn Span.between(first: Date, last: Date) -> Span? {
  (from, to) = (first.day_number(), last.day_number())
  if from <= to { Span { first: from, last: to } } else { none }
}

pub fn Span.of_day(day: DayNumber) -> Span { Span { first: day, last: day } }

pub fn Span.first_date(self) -> Date { Date.from_day_number(@first) }

pub fn Span.last_date(self) -> Date { Date.from_day_number(@last) }

pub fn Span.size(self) -> Int { @last - @first + 1 }

pub fn Span.has(self, day: Int) -> Bool { @first <= day <= @last }

pub fn Span.covers(self, other: Span) -> Bool { @first <= other.first and other.last <= @last }

// Returns the days that are in both spans, or none if there aren't any.
pub fn Span.overlap(self, other: Span) -> Span? {
  (first, last) = (max(@first, other.first), min(@last, other.last))
  if first <= last { Span { first, last } } else { none }
}

// Returns the week that has this day. Weeks are counted from the span's first day, so the last one
// may be short.
pub fn Span.week_of(self, day: DayNumber) -> Span {
  require @has(day)

  first = day - (day - @first) % 7
  Span { first, last: min(first + 6, @last) }
}

pub fn Span.weeks(self) -> List<Span> {
  claim result.size == (@size() + 6) / 7
  claim every number, week in result {
    week.first == @first + 7 * number and week.last == min(week.first + 6, @last)
  }

  List.filled_by(@size().ceil_div(7), index => @week_of(@first + 7 * index))
}

// Divides the span into blocks of three months, counted from its first day. The last may be short.
pub fn Span.quarters(self) -> List<Span> {
  claim result.size == quarter_of(@first, @last) + 1
  claim every number, quarter in result { @has_quarter(number, quarter) }
  claim every later in 0..result.size {
    every earlier in 0..later { result[earlier].last < result[later].first }
  }

  var quarters = List<Span>(), first = @first
  loop {
    invariant every day in @first..=@last {
      (day < first) == (whole_months(@first, day) < 3 * quarters.size)
    }

    invariant every number, quarter in quarters {
      @has_quarter(number, quarter) and quarter.last < first
    }

    last = @end_of_months(3 * (quarters.size + 1))
    quarters.push(Span { first, last })
    if last == @last { return quarters }
    first = last + 1
  }
}

// `quarter` has exactly those days of the span that are in the quarter with this number.
pub spec fn Span.has_quarter(self, number: Int, quarter: Span) -> Bool {
  @covers(quarter) and every day in @first..=@last {
    (quarter.first <= day <= quarter.last) == (quarter_of(@first, day) == number)
  }
}

pub fn Span.is_at_most_a_year(self) -> Bool {
  claim result == (whole_months(@first, @last) < 12)

  @end_of_months(12) == @last
}

// Returns the last day of the span's first `months` months, or its own last day if that's earlier.
fn Span.end_of_months(self, months: Int) -> DayNumber {
  require months > 0
  claim result <= @last
  claim every day in @first..=@last { (day <= result) == (whole_months(@first, day) < months) }

  start = @first_date()
  later = start.plus_months(months) else return @last

  // Three months from January 31 end on April 30, since April has no 31st to stop before.
  end = if later.day < start.day { later.day_number() } else { later.day_number() - 1 }
  min(end, @last)
}
