import ./fixtures { date, days, days_off, hours, usual_agreement, usual_calendar }

fn breach(rule: Rule, span: Span, found: Int, limit: Int) -> Breach {
  Measure { rule, span, found, limit }
}

test "every day of the period has to be planned" {
  var plan = Timesheet(days(0, 1))
  plan.record(date("2027-04-01"), 480)
  expect Calendar(usual_agreement(2), plan) fails UnplannedDay { date: date("2027-04-02") }

  plan.record(date("2027-04-02"), 0)
  expect Calendar(usual_agreement(2), plan).planned == [480, 0]
}

test "a long week can be traded for a short one" {
  expect usual_calendar(hours([10, 10, 10, 10, 10, 2, 0, 7, 7, 7, 7, 0, 0, 0])).is_valid()
}

test "a day may not be a minute over the maximum" {
  expect usual_calendar([600, 601, 0, 0, 0, 0, 0]).breaches()
    == [breach(:max_day, days(1, 1), 601, 600)]
}

test "a week may not be a minute over the maximum" {
  expect usual_calendar(days_off(7) + [600, 600, 600, 600, 600, 121, 0]).breaches()
    == [breach(:max_week, days(7, 13), 3121, 3120)]
}

test "the period may not average more than a standard week" {
  expect usual_calendar(hours([8, 8, 8, 8, 8, 0, 0]) + [342]).is_valid()
  expect usual_calendar(hours([8, 8, 8, 8, 8, 0, 0]) + [343]).breaches()
    == [breach(:average_week, days(0, 7), 2743, 2742)]
}

test "a year holds 2085:42, or 2091:25 with a leap day" {
  expect usual_agreement(365).standard_minutes(days(0, 364)) == 2085 * 60 + 42
  expect usual_agreement(366).standard_minutes(days(0, 365)) == 2091 * 60 + 25
}

// Returns a calendar with a week for each letter: L is a minute over 48 hours, E is exactly 48, and
// any other is a week off.
fn calendar_of_weeks(letters: Str) -> Calendar {
  var planned = List<DayMinutes>()
  for letter in letters.bytes {
    planned += match letter {
      'L' => [480, 480, 480, 480, 480, 481, 0]
      'E' => hours([8, 8, 8, 8, 8, 8, 0])
      else => days_off(7)
    }
  }

  usual_calendar(planned)
}

test "four long weeks in a row are too many, even across two quarters" {
  expect calendar_of_weeks("...........LLLEL").is_valid()
  expect calendar_of_weeks("...........LLLL").breaches()
    == [breach(:max_long_weeks_in_a_row, days(77, 104), 4, 3)]
}

test "a long week counts in the quarter that it starts in" {
  // The first quarter is exactly 13 weeks. The second ends on the first day of the 27th week.
  expect calendar_of_weeks("L.L.L........L").is_valid()
  expect calendar_of_weeks("L.L.L.......L.").breaches()
    == [breach(:max_long_weeks_per_quarter, days(0, 90), 4, 3)]
  expect calendar_of_weeks(".............L.L.L........L").breaches()
    == [breach(:max_long_weeks_per_quarter, days(91, 182), 4, 3)]
}

// Returns a calendar with a day for each letter, in which w is an hour's work.
fn calendar_of_days(letters: Str, busy_seasons: List<Span> = []) -> Calendar {
  Calendar {
    agreement: Agreement { ..usual_agreement(letters.size), busy_seasons },
    planned: hours(letters.bytes.map(letter => if letter == 'w' { 1 } else { 0 })),
  }
}

test "seven workdays in a row are too many, even across two weeks" {
  expect calendar_of_days(".wwwwww.wwwwww").is_valid()
  expect calendar_of_days(".wwwwwww").breaches()
    == [breach(:max_workdays_in_a_row, days(1, 7), 7, 6)]
}

test "a busy season allows twelve workdays in a row, if they're all inside it" {
  twelve = ".wwwwwwwwwwww."
  expect calendar_of_days(twelve, [days(1, 12)]).is_valid()
  expect calendar_of_days(twelve, [days(6, 12), days(1, 5)]).is_valid()
  expect calendar_of_days(twelve, [each(days(2, 12), days(1, 11))]).breaches()
    == [breach(:max_workdays_in_a_row, days(1, 12), 12, 6)]
}

test "a busy week still needs a day off" {
  expect calendar_of_days("wwwwwww.", [days(0, 7)]).breaches()
    == [breach(:max_workdays_per_week, days(0, 6), 7, 6)]
  expect calendar_of_days(".wwwwwwwwwwwww", [days(0, 13)]).breaches() == [
    breach(:max_workdays_per_week, days(7, 13), 7, 6),
    breach(:max_workdays_in_a_row, days(1, 13), 13, 12),
  ]
}

test "the period has a limit on its workdays" {
  expect calendar_of_days("wwwww.".repeat(56)).is_valid()
  expect calendar_of_days("wwwww.".repeat(56) + "w").breaches()
    == [breach(:max_workdays, days(0, 336), 281, 280)]
}

test "every breach of a rule is listed, by date" {
  // The 13th week is the last of the first quarter, and the 15th is cut short.
  calendar = Calendar {
    agreement: Agreement {
      ..usual_agreement(102),
      max_week: 30 * 60,
      long_week: 20 * 60,
      max_long_weeks_in_a_row: 1,
      max_long_weeks_per_quarter: 1,
      max_workdays_per_week: 3,
      max_workdays_in_a_row: 2,
      max_busy_workdays_in_a_row: 3,
      busy_seasons: [days(98, 101), days(7, 9)],
    },
    planned: hours([11, 9, 9, 9, 0, 0, 0, 8, 8, 8, 0, 0, 0, 0])
      + days_off(70)
      + hours([0, 9, 9, 0, 9, 0, 0, 0, 10, 0, 12, 0, 0, 0, 8, 8, 8, 8]),
  }

  expect calendar.breaches() == [
    breach(:max_day, days(0, 0), 11 * 60, 10 * 60),
    breach(:max_day, days(94, 94), 12 * 60, 10 * 60),
    breach(:max_week, days(0, 6), 38 * 60, 30 * 60),
    breach(:max_week, days(98, 101), 32 * 60, 30 * 60),
    breach(:max_long_weeks_in_a_row, days(0, 13), 2, 1),
    breach(:max_long_weeks_in_a_row, days(84, 101), 3, 1),
    breach(:max_long_weeks_per_quarter, days(0, 90), 3, 1),
    breach(:max_long_weeks_per_quarter, days(91, 101), 2, 1),
    breach(:max_workdays_per_week, days(0, 6), 4, 3),
    breach(:max_workdays_per_week, days(98, 101), 4, 3),
    breach(:max_workdays_in_a_row, days(0, 3), 4, 2),
    breach(:max_workdays_in_a_row, days(98, 101), 4, 3),
  ]
}
