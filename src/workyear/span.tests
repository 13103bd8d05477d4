import ./fixtures { date, dates }

test "a span includes both of its ends" {
  expect dates("2027-04-01", "2028-03-31").size() == 366
  expect "{dates("2027-04-01", "2027-04-03")}" == "2027-04-01 to 2027-04-03"
  expect "{dates("2027-04-01", "2027-04-01")}" == "2027-04-01"
  expect Span.between(date("2027-04-02"), date("2027-04-01")) is none
}

test "spans overlap only if they share a day" {
  april = dates("2027-04-01", "2027-04-30")
  expect april.overlap(dates("2027-04-30", "2027-06-01")) == dates("2027-04-30", "2027-04-30")
  expect april.overlap(dates("2027-05-01", "2027-06-01")) is none
}

test "weeks start on the first day, and the last may be short" {
  expect dates("2027-04-01", "2027-04-15").weeks() == [
    dates("2027-04-01", "2027-04-07"),
    dates("2027-04-08", "2027-04-14"),
    dates("2027-04-15", "2027-04-15"),
  ]
}

test "a quarter ends with its month if that has no day to stop before" {
  expect dates("2027-01-31", "2027-11-05").quarters() == [
    dates("2027-01-31", "2027-04-30"),
    dates("2027-05-01", "2027-07-30"),
    dates("2027-07-31", "2027-10-30"),
    dates("2027-10-31", "2027-11-05"),
  ]
}

test "a quarter starts on February 29 only in a leap year" {
  expect dates("2027-11-29", "2028-03-05").quarters()
    == [dates("2027-11-29", "2028-02-28"), dates("2028-02-29", "2028-03-05")]
  expect dates("2026-11-29", "2027-03-05").quarters()
    == [dates("2026-11-29", "2027-02-28"), dates("2027-03-01", "2027-03-05")]
}

test "quarters run to the last date that there is" {
  expect dates("9999-08-15", "9999-12-31").quarters()
    == [dates("9999-08-15", "9999-11-14"), dates("9999-11-15", "9999-12-31")]
}

test "a year ends the day before its anniversary" {
  expect dates("2027-04-01", "2028-03-31").is_at_most_a_year()
  expect not dates("2027-04-01", "2028-04-01").is_at_most_a_year()
  expect not dates("2026-04-01", "2027-04-01").is_at_most_a_year()
  expect dates("2028-02-29", "2029-02-28").is_at_most_a_year()
  expect not dates("2028-02-29", "2029-03-01").is_at_most_a_year()
  expect dates("9999-01-01", "9999-12-31").is_at_most_a_year()
}

type ExtraDays = Int where 0 <= it < 400

test "weeks and quarters have each day once" (first: DayNumber, more_days: ExtraDays) {
  span = Span { first, last: DayNumber.of(first + more_days) else first }
  for parts in [span.weeks(), span.quarters()] {
    expect parts.all(part => span.covers(part))
    for day in span.first..=span.last { expect parts.count(part => part.has(day)) == 1 }
  }
}
