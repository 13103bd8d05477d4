// Tests what `check` prints.
import server/scenarios { CommandResult, run_command, write_file }
import ../workyear/fixtures { date }
import ./office {
  change_file, change_period, check_command, overtime_command, with_example, write_plant,
}

test "the example's calendar is valid" with scenarios {
  with_example(() => {
    expect run_command(check_command) == CommandResult {
      stdout: "2027-04-05 to 2027-05-09: valid, with 22 workdays and 192:30 planned of 200:00 allowed\n",
    }
  })
}

test "a calendar that plans just the most for a day, a week and the period is valid"
    with scenarios {
  with_example(() => {
    write_plant("2027-04-05", "10 10 10 10 10 2 0  7 7 7 7 0 0 0  5:42", [])
    expect run_command(check_command) == CommandResult {
      stdout: "2027-04-05 to 2027-04-19: valid, with 11 workdays and 85:42 planned of 85:42 allowed\n",
    }
  })
}

test "every kind of breach is listed" with scenarios {
  with_example(() => {
    change_file("agreement.json", `"max_workdays": 26`, `"max_workdays": 23`)
    change_file("agreement.json", `in_a_row": 3`, `in_a_row": 1`)
    change_file("agreement.json", `quarter": 3`, `quarter": 0`)
    change_file("agreement.json", `in_a_row": 12`, `in_a_row": 11`)
    change_file("calendar.csv", "04-10,0:00", "04-10,10:01")
    change_file("calendar.csv", "04-11,0:00", "04-11,1")
    expect run_command(check_command) == CommandResult {
      exit_code: 1,
      stdout: """
        2027-04-10: 10:01 planned in a day, over the limit of 10:00
        2027-04-05 to 2027-04-11: 61:01 planned in a week, over the limit of 52:00
        2027-04-05 to 2027-05-09: 203:31 planned in the period, over the limit of 200:00
        2027-04-05 to 2027-04-18: 2 long weeks in a row, over the limit of 1
        2027-04-05 to 2027-05-09: 2 long weeks in a quarter, over the limit of 0
        2027-04-05 to 2027-05-09: 24 workdays in the period, over the limit of 23
        2027-04-05 to 2027-04-11: 7 workdays in a week, over the limit of 6
        2027-04-05 to 2027-04-16: 12 workdays in a row, over the limit of 11

        """,
    }
  })
}

test "a run of workdays that ends a day after the busy season has the stricter limit"
    with scenarios {
  with_example(() => {
    write_plant("2027-04-05", "0 6 6 6 6 6 6  6 6 6 6 6 10:01 0", [])
    change_file("agreement.json", `"max_workdays": 26`, `"max_workdays": 11`)
    change_file("agreement.json", "[]", `[{ "first": "2027-04-05", "last": "2027-04-16" }]`)
    expect run_command(check_command) == CommandResult {
      exit_code: 1,
      stdout: """
        2027-04-17: 10:01 planned in a day, over the limit of 10:00
        2027-04-05 to 2027-04-18: 12 workdays in the period, over the limit of 11
        2027-04-06 to 2027-04-17: 12 workdays in a row, over the limit of 6

        """,
    }
  })
}

test "both commands list every breach, however many there are" with scenarios {
  year = date("2027-04-01").through(date("2028-03-31"))
  var expected =
    year.map(day => "{day}: 24:00 planned in a day, over the limit of 10:00\n").join("")
  weeks = List.filled_by(52, week => "{year[7 * week]} to {year[7 * week + 6]}")
  for week in weeks {
    expected.add("{week}: 168:00 planned in a week, over the limit of 52:00\n")
  }

  expected.add("""
    2027-04-01 to 2028-03-31: 8784:00 planned in the period, over the limit of 2091:25
    2027-04-01 to 2028-03-29: 52 long weeks in a row, over the limit of 3
    2027-04-01 to 2027-06-30: 13 long weeks in a quarter, over the limit of 3
    2027-07-01 to 2027-09-30: 14 long weeks in a quarter, over the limit of 3
    2027-10-01 to 2027-12-31: 13 long weeks in a quarter, over the limit of 3
    2028-01-01 to 2028-03-31: 12 long weeks in a quarter, over the limit of 3
    2027-04-01 to 2028-03-31: 366 workdays in the period, over the limit of 26

    """)
  for week in weeks {
    expected.add("{week}: 7 workdays in a week, over the limit of 6\n")
  }

  expected.add("2027-04-01 to 2028-03-31: 366 workdays in a row, over the limit of 6\n")

  with_example(() => {
    change_period("2027-04-01", "2028-03-31")
    write_file("calendar.csv", "date,hours\n" + year.map(day => "{day},24\n").join(""))
    expect run_command(check_command) == CommandResult { exit_code: 1, stdout: expected }
    expect run_command(overtime_command).stderr
      == "workyear: the calendar isn't valid, so overtime starts at the standard day and week\n{expected}"
  })
}
