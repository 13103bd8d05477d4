import ./workyear/fixtures { dates }

// No two values are alike, and none is the usual one, so each can only have come from its own
// field.
const unusual_agreement = `
  {
    "period": { "first": "2027-04-01", "last": "2028-02-29" },
    "standard_day": "7:45",
    "standard_week": "38:50",
    "max_day": "9:30",
    "max_week": "51:15",
    "long_week": "46:05",
    "max_long_weeks_in_a_row": 2,
    "max_long_weeks_per_quarter": 4,
    "max_workdays": 255,
    "max_workdays_per_week": 5,
    "max_workdays_in_a_row": 7,
    "max_busy_workdays_in_a_row": 11,
    "busy_seasons": [
      { "first": "2027-11-01", "last": "2027-12-24" },
      { "first": "2027-06-07", "last": "2027-06-07" },
      { "first": "2027-12-20", "last": "2028-03-15" }
    ]
  }
  `

test "each limit and each busy season in the file reaches the library" {
  expect read_agreement(unusual_agreement) == Agreement {
    period: dates("2027-04-01", "2028-02-29"),
    standard_day: 7 * 60 + 45,
    standard_week: 38 * 60 + 50,
    max_day: 9 * 60 + 30,
    max_week: 51 * 60 + 15,
    long_week: 46 * 60 + 5,
    max_long_weeks_in_a_row: 2,
    max_long_weeks_per_quarter: 4,
    max_workdays: 255,
    max_workdays_per_week: 5,
    max_workdays_in_a_row: 7,
    max_busy_workdays_in_a_row: 11,
    busy_seasons: [
      dates("2027-11-01", "2027-12-24"),
      dates("2027-06-07", "2027-06-07"),
      dates("2027-12-20", "2028-03-15"),
    ],
  }
}

test "no limit has a default" {
  lines = unusual_agreement.lines()
  missing = lines[each(1..=12)]
  name = missing.trim().cut(':').0
  expect read_agreement(lines.filter(line => line != missing).join("\n")) fails Invalid {
    message: "{name}: is needed",
  }
}

test "a limit may be the whole of a day or a week" {
  agreement = read_agreement(unusual_agreement.replace("9:30", "24:00").replace("51:15", "168:00"))
  expect (agreement.max_day, agreement.max_week) == (24 * 60, 168 * 60)
}
