// Tests what `payroll` prints, by examples. The whole table comes first, then `--detail`, and then
// `--month`.
import csv
import server/scenarios { CommandResult, run_command, write_file }
import ./office {
  change_file, example_hours, overtime_command, payroll_command, refusal, two_runs_warning,
  with_example, write_busy_season_leaver, write_plant,
}

// With `--closing 16`, the second week is split after its fifth day.
const split_week_plan = "8 8 8 8 8 0 0  0 0 10 10 10 7 7  0 0 8 8 8 8 0"

fn write_split_week() {
  write_plant("2027-04-05", split_week_plan, [
    ("Aoki,,", "8 8 8 8 8 - -  8 9 10 10 10 7 7  - - 8 8 8 9:30"),
    ("Baba,,2027-04-17", "8 8 8 8 8 - -  8 8 10 10 10 7"),
    ("Chiba,,2027-04-16", "8 8 8 8 8 - -  8 8 10 10 10"),
    ("Doi,2027-04-14,", "- - - - - - -  - - 10 10 10 8 8  - - 8 8 8 8"),
    ("Endo,2027-04-17,", ""),
  ])
}

test "the example's pay months" with scenarios {
  with_example(() => {
    expect run_command("{payroll_command} --closing 20") == CommandResult {
      stdout: """
        employee,month,first,last,worked,daily,weekly,period,overtime,to_date
        Aoki,2027-04,2027-04-05,2027-04-20,121:00,1:00,4:00,0:00,5:00,5:00
        Aoki,2027-05,2027-04-21,2027-05-09,86:00,1:00,0:00,1:00,2:00,7:00
        Baba,2027-04,2027-04-05,2027-04-18,100:00,0:00,0:00,20:00,20:00,20:00
        Chiba,2027-04,2027-04-19,2027-04-20,16:00,0:00,0:00,0:00,0:00,0:00
        Chiba,2027-05,2027-04-21,2027-05-09,76:30,0:00,0:00,0:00,0:00,0:00

        """,
    }
  })
}

test "a split week is paid by both months, for stayers, leavers and joiners" with scenarios {
  with_example(() => {
    write_split_week()
    expect run_command("{payroll_command} --closing 16") == CommandResult {
      stdout: """
        employee,month,first,last,worked,daily,weekly,period,overtime,to_date
        Aoki,2027-04,2027-04-05,2027-04-16,87:00,1:00,2:00,0:00,3:00,3:00
        Aoki,2027-05,2027-04-17,2027-04-25,47:30,1:30,14:00,0:00,15:30,18:30
        Baba,2027-04,2027-04-05,2027-04-16,86:00,0:00,2:00,0:00,2:00,2:00
        Baba,2027-05,2027-04-17,2027-04-17,7:00,0:00,11:00,5:43,16:43,18:43
        Chiba,2027-04,2027-04-05,2027-04-16,86:00,0:00,6:00,11:26,17:26,17:26
        Doi,2027-04,2027-04-14,2027-04-16,30:00,0:00,0:00,0:00,0:00,0:00
        Doi,2027-05,2027-04-17,2027-04-25,48:00,0:00,2:00,7:26,9:26,9:26
        Endo,2027-05,2027-04-17,2027-04-25,0:00,0:00,0:00,0:00,0:00,0:00

        """,
    }
  })
}

test "payroll refuses files, and warns of an invalid calendar, as overtime does" with scenarios {
  (name, before, after, exit_code) = each(
    ("agreement.json", `"40:00"`, `"40:01"`, 2),
    ("calendar.csv", "2027-04-10,0:00\n", "", 2),
    ("staff.csv", "2024-10-01", "2027-04-19", 2),
    ("hours.csv", "Chiba,2027-05-08", "Baba,2027-05-08", 2),
    ("calendar.csv", "04-05,10:00", "04-05,10:01", 1),
  )
  option = each("", " --pay-early")
  with_example(() => {
    change_file(name, before, after)
    outcome = run_command("{payroll_command} --closing 20{option}")
    expect outcome.exit_code == exit_code
    expect outcome.stdout.is_empty() == (exit_code == 2)
    expect outcome.stderr == run_command(overtime_command).stderr
  })
}

test "the detail shows both months' parts of a split week" with scenarios {
  with_example(() => {
    write_split_week()
    expect run_command("{payroll_command} --closing 16 --detail") == CommandResult {
      stdout: """
        employee,month,first,last,pass,counted,limit,earlier,overtime
        Aoki,2027-04,2027-04-13,2027-04-13,daily,9:00,8:00,0:00,1:00
        Aoki,2027-04,2027-04-12,2027-04-16,weekly,46:00,44:00,0:00,2:00
        Aoki,2027-05,2027-04-24,2027-04-24,daily,9:30,8:00,0:00,1:30
        Aoki,2027-05,2027-04-12,2027-04-18,weekly,60:00,44:00,2:00,14:00
        Baba,2027-04,2027-04-12,2027-04-16,weekly,46:00,44:00,0:00,2:00
        Baba,2027-05,2027-04-12,2027-04-17,weekly,53:00,40:00,2:00,11:00
        Baba,2027-05,2027-04-05,2027-04-17,period,80:00,74:17,0:00,5:43
        Chiba,2027-04,2027-04-12,2027-04-16,weekly,46:00,40:00,0:00,6:00
        Chiba,2027-04,2027-04-05,2027-04-16,period,80:00,68:34,0:00,11:26
        Doi,2027-05,2027-04-14,2027-04-18,weekly,46:00,44:00,0:00,2:00
        Doi,2027-05,2027-04-14,2027-04-25,period,76:00,68:34,0:00,7:26

        """,
    }
  })
}

test "a split week that the closing month paid in full has no row in the next" with scenarios {
  with_example(() => {
    write_plant("2027-04-05", split_week_plan, [("Aoki,,", "- - - - - - -  8 6:01 10 10 10")])
    expect run_command("{payroll_command} --closing 16 --detail") == CommandResult {
      stdout: """
        employee,month,first,last,pass,counted,limit,earlier,overtime
        Aoki,2027-04,2027-04-12,2027-04-16,weekly,44:01,44:00,0:00,0:01

        """,
    }
  })
}

test "the detail has a split short last week, under an invalid calendar" with scenarios {
  with_example(() => {
    write_plant("2027-04-22", "10:30 8 0 0 8 8 8  7 7 0", [("Aoki,,", "10:30 8 - - 8 8 8  8 8 4")])
    expect run_command("{payroll_command} --closing 31 --detail") == CommandResult {
      exit_code: 1,
      stdout: """
        employee,month,first,last,pass,counted,limit,earlier,overtime
        Aoki,2027-04,2027-04-22,2027-04-22,daily,10:30,8:00,0:00,2:30
        Aoki,2027-05,2027-04-29,2027-05-01,weekly,20:00,17:08,0:00,2:52

        """,
      stderr: """
        workyear: the calendar isn't valid, so overtime starts at the standard day and week
        2027-04-22: 10:30 planned in a day, over the limit of 10:00

        """,
    }
  })
}

test "a month's run needs only the hours so far, and no later joining or leaving" with scenarios {
  with_example(() => {
    write_plant("2027-04-05", split_week_plan, [
      ("Aoki,,", "8 8 8 8 8 - -  8 9 10 10 10"),
      ("Baba,,", "8 8 8 8 8 - -  8 8 10 10 10"),
      ("Chiba,,2027-04-16", "8 8 8 8 8 - -  8 8 10 10 10"),
      ("Doi,2027-04-14,", "- - - - - - -  - - 10 10 10"),
    ])
    expect run_command("{payroll_command} --closing 16 --month 2027-04") == CommandResult {
      stdout: """
        employee,month,first,last,worked,daily,weekly,period,overtime,to_date
        Aoki,2027-04,2027-04-05,2027-04-16,87:00,1:00,2:00,0:00,3:00,3:00
        Baba,2027-04,2027-04-05,2027-04-16,86:00,0:00,2:00,0:00,2:00,2:00
        Chiba,2027-04,2027-04-05,2027-04-16,86:00,0:00,6:00,11:26,17:26,17:26
        Doi,2027-04,2027-04-14,2027-04-16,30:00,0:00,0:00,0:00,0:00,0:00

        """,
      stderr: two_runs_warning("2027-04"),
    }
  })
}

test "a month's run counts the earlier months to date, across a new year and a leap day"
    with scenarios {
  with_example(() => {
    planned = "7:30 7:30 7:30 7:30 7:30 0 0 ".repeat(9) + "7:30 7:30 7:30"
    write_plant("2027-12-27", planned, [
      ("Aoki,,", ""),
      ("Baba,,2028-01-30", ""),
      ("Chiba,2028-02-29,", ""),
    ])
    change_file("agreement.json", `"max_workdays": 26`, `"max_workdays": 50`)
    write_file(
      "hours.csv",
      """
        employee,date,hours
        Aoki,2027-12-30,9:00
        Aoki,2027-12-31,10:00
        Aoki,2028-01-30,8:30
        Aoki,2028-01-31,8:15
        Aoki,2028-02-28,8:00
        Aoki,2028-02-29,12:00
        Aoki,2028-03-01,9:00
        Baba,2028-01-28,8:00
        """,
    )
    expect run_command("{payroll_command} --closing 30 --month 2028-02") == CommandResult {
      stdout: """
        employee,month,first,last,worked,daily,weekly,period,overtime,to_date
        Aoki,2028-02,2028-01-31,2028-02-29,28:15,4:15,0:00,0:00,4:15,7:45
        Chiba,2028-02,2028-02-29,2028-02-29,0:00,0:00,0:00,0:00,0:00,0:00

        """,
    }
  })
}

test "a month in which nobody was employed has just the header" with scenarios {
  with_example(() => {
    write_plant("2027-04-05", split_week_plan, [("Baba,,2027-04-16", "9")])
    expect run_command("{payroll_command} --closing 16 --month 2027-05") == CommandResult {
      stdout: "employee,month,first,last,worked,daily,weekly,period,overtime,to_date\n",
      stderr: two_runs_warning("2027-05"),
    }
  })
}

test "someone who left on the closing date has no row in the next month" with scenarios {
  with_example(() => {
    write_busy_season_leaver()
    expect run_command("{payroll_command} --closing 26 --month 2027-05") == CommandResult {
      stdout: "employee,month,first,last,worked,daily,weekly,period,overtime,to_date\n",
      stderr: two_runs_warning("2027-05"),
    }
  })
}

test "a month's rows are the same as in the whole table, however an id is quoted" with scenarios {
  command = "{payroll_command} --closing 16{each("", " --detail")}"
  month = each("2027-04", "2027-05")
  with_example(() => {
    write_split_week()
    for name in ["staff.csv", "hours.csv"] {
      change_file(name, "Aoki", "=1+1")
      change_file(name, "Baba", `"黒部, 花子"`)
    }

    whole = run_command(command).stdout.lines().map(line => "{line}\n")
    rows = whole.filter(row => csv.rows(row, ',')[0][1] == month)
    expect rows.size >= 4
    expect run_command("{command} --month {month}")
      == CommandResult { stdout: whole[0] + rows.join(""), stderr: two_runs_warning(month) }
  })
}

test "hours for days after the month are still checked" with scenarios {
  with_example(() => {
    write_file("hours.csv", "{example_hours}Aoki,2027-05-08,1\n")
    expect run_command("{payroll_command} --closing 20 --month 2027-04")
      == refusal("hours.csv: Aoki has two rows for 2027-05-08, on line 48")
  })
}

// The example's period is from April 5 to May 9.
test "a month is refused just when it has no day of the period" with scenarios {
  (closing, accepted) = each(
    (4, ["2027-05", "2027-06"][..]),
    (5, ["2027-04", "2027-05", "2027-06"][..]),
    (8, ["2027-04", "2027-05", "2027-06"][..]),
    (9, ["2027-04", "2027-05"][..]),
    (20, ["2027-04", "2027-05"][..]),
  )
  with_example(() => {
    for month in [
      "0000-01", "2026-05", "2027-03", "2027-04", "2027-05", "2027-06", "2027-07", "9999-12",
    ] {
      outcome = run_command("{payroll_command} --closing {closing} --month {month}")
      if accepted.has(month) {
        expect outcome.exit_code == 0 and outcome.stdout.contains("\nAoki,{month},")
      } else {
        expect outcome
          == refusal("--month: {month} has no day of the period (2027-04-05 to 2027-05-09)")
      }
    }
  })
}
