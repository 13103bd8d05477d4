// These tests run the real main on a simulated machine, which starts with the files in example/.
import server/scenarios { CommandResult, read_file, run_command, start_command, write_file }

const example_agreement: Str = embed "../example/agreement.json"
const example_calendar: Str = embed "../example/calendar.csv"
const check_command = "check agreement.json calendar.csv"

fn with_example(scene: fn()) {
  files = [("agreement.json", example_agreement), ("calendar.csv", example_calendar)]
  scenarios.run(main, autostart: false, files: files.map(x => (x.0, x.1.bytes)), scene)
}

fn change_file(name: Str, before: Str, after: Str) {
  text = read_file(name) else panic("the example has that file")
  expect text.contains(before)
  write_file(name, text.replace(before, after))
}

fn refusal(message: Str) -> CommandResult {
  CommandResult { exit_code: 2, stderr: "workyear: {message}\n" }
}

test "the example's calendar is valid" with scenarios {
  with_example(() => {
    expect run_command(check_command) == CommandResult {
      stdout: "2027-04-05 to 2027-05-09: valid, with 22 workdays and 192:30 planned of 200:00 allowed\n",
    }
  })
}

test "every kind of breach is listed" with scenarios {
  with_example(() => {
    change_file("agreement.json", `"max_workdays": 26`, `"max_workdays": 23`)
    change_file("agreement.json", `in_a_row": 3`, `in_a_row": 1`)
    change_file("agreement.json", `quarter": 3`, `quarter": 0`)
    change_file("agreement.json", `in_a_row": 12`, `in_a_row": 11`)
    change_file("calendar.csv", "04-10,0:00", "04-10,10:01")
    change_file("calendar.csv", "04-11,0:00", "04-11,1")
    expect run_command(check_command) == CommandResult {
      exit_code: 1,
      stdout: """
        2027-04-10: 10:01 planned in a day, over the limit of 10:00
        2027-04-05 to 2027-04-11: 61:01 planned in a week, over the limit of 52:00
        2027-04-05 to 2027-05-09: 203:31 planned in the period, over the limit of 200:00
        2027-04-05 to 2027-04-18: 2 long weeks in a row, over the limit of 1
        2027-04-05 to 2027-05-09: 2 long weeks in a quarter, over the limit of 0
        2027-04-05 to 2027-05-09: 24 workdays in the period, over the limit of 23
        2027-04-05 to 2027-04-11: 7 workdays in a week, over the limit of 6
        2027-04-05 to 2027-04-16: 12 workdays in a row, over the limit of 11

        """,
    }
  })
}

test "a mistake in the agreement is refused" with scenarios {
  (before, after, message) = each(
    ("2027-05-09", "2028-04-05", "the period is longer than a year"),
    ("2027-05-09", "2027-04-04", `"period": can't end before it starts`),
    (`"max_day": "10:00",`, "", `"max_day": is needed`),
    (
      "busy_seasons",
      "busy_season",
      "line 14: busy_season isn't allowed here. Did you mean busy_seasons?",
    ),
    ("52:00", "168:01", `"max_week": can't be more than 168:00`),
    ("26", "-1", `"max_workdays": must be at least 0, and not too large`),
  )
  with_example(() => {
    change_file("agreement.json", before, after)
    expect run_command(check_command) == refusal("agreement.json: {message}")
  })
}

test "a mistake in the calendar is refused" with scenarios {
  (before, after, message) = each(
    ("2027-04-10,0:00\n", "", "2027-04-10 is missing (list a day off as 0:00)"),
    ("04-10", "04-09", "2027-04-09 is listed twice, on line 7"),
    ("04-10", "04-04", "2027-04-04 is outside the period (2027-04-05 to 2027-05-09), on line 7"),
    ("04-10", "04-31", "date: must be a date, such as 2026-01-02, on line 7"),
    ("04-10,0:00", "04-10,24:01", "hours: can't be more than 24:00, on line 7"),
    ("04-10,0:00", "04-10,7.5", "hours: must be hours and minutes, such as 8:30, on line 7"),
    ("04-10,0:00", "04-10", "a row has a different number of cells than the header, on line 7"),
    ("date,", "day,", "the header has no column named date"),
  )
  with_example(() => {
    change_file("calendar.csv", before, after)
    expect run_command(check_command) == refusal("calendar.csv: {message}")
  })
}

test "files saved on Windows are read" with scenarios {
  with_example(() => {
    expected = run_command(check_command)
    write_file("agreement.json", "\u{feff}{example_agreement.replace("\n", "\r\n")}")
    write_file("calendar.csv", "\u{feff}{example_calendar.replace("\n", "\r\n")}")
    expect run_command(check_command) == expected
  })
}

test "a missing file is refused" with scenarios {
  with_example(() => {
    expect run_command("check agreement.json x") == refusal("x: no such file or folder")
  })
}

test "a reader that goes away ends the tool with 141" with scenarios {
  with_example(() => {
    process = start_command(check_command)
    process.close_output()
    expect process.wait_for_exit(1m) == 141
  })
}
