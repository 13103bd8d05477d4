import ./fixtures { date, dates }

fn described(first: Str, last: Str, closing: ClosingDay) -> List<Text> {
  split(dates(first, last), closing)
    .map(days => { "{PayMonth.of(days.first_date(), closing)}: {days}" })
}

test "a pay month ends on the closing day, and is named for that month" {
  expect described("2027-04-05", "2027-05-21", 20) == [
    "2027-04: 2027-04-05 to 2027-04-20",
    "2027-05: 2027-04-21 to 2027-05-20",
    "2027-06: 2027-05-21",
  ]
}

test "a month that has no such day closes on its last" {
  expect described("2027-12-31", "2028-03-31", 30) == [
    "2028-01: 2027-12-31 to 2028-01-30",
    "2028-02: 2028-01-31 to 2028-02-29",
    "2028-03: 2028-03-01 to 2028-03-30",
    "2028-04: 2028-03-31",
  ]
  expect described("2027-02-28", "2027-04-30", 31) == [
    "2027-02: 2027-02-28",
    "2027-03: 2027-03-01 to 2027-03-31",
    "2027-04: 2027-04-01 to 2027-04-30",
  ]
}

test "pay months run from the first date that there is to the last" {
  expect described("0000-01-01", "0000-01-02", 1) == ["0000-01: 0000-01-01", "0000-02: 0000-01-02"]
  expect described("9999-12-20", "9999-12-31", 20)
    == ["9999-12: 9999-12-20", "10000-01: 9999-12-21 to 9999-12-31"]
}

test "the first and last months that there are may be whole" {
  for (first, last) in [("0000-01-01", "0000-01-31"), ("9999-12-01", "9999-12-31")] {
    for closing in 1..=31 {
      for day in [first, last] {
        // November has no 31st, so a December that closes on the 30th starts on the 1st.
        is_whole = closing == 31 or (closing == 30 and day == "9999-12-01")
        expect PayMonth.of(date(day), closing).is_within(dates(first, last), closing) == is_whole
      }
    }
  }
}

test "every day is in the month of the next closing date" {
  closing = ClosingDay(each(1..32))
  var expected = List<Text>(), first = date("2026-12-02")
  for day in first.through(date("2028-04-30")) {
    tomorrow = day.plus_days(1) else panic("a test's date is valid")
    if day.day == closing or (tomorrow.day == 1 and day.day < closing) {
      days = dates("{first}", "{day}")
      for paid in first.through(day) {
        expect "{PayMonth.of(paid, closing)}" == "{day.year_month()}"
      }

      expected.push("{day.year_month()}: {days}")
      first = tomorrow
    }
  }

  expect described("2026-12-02", "2028-05-01", closing)[..expected.size] == expected
}
