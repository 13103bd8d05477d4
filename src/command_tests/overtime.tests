// Tests what `overtime` prints, by examples.
import server/scenarios { CommandResult, run_command, write_file }
import ./office { change_file, change_standards, overtime_command, with_example, write_plant }

test "the example's overtime" with scenarios {
  with_example(() => {
    expect run_command(overtime_command) == CommandResult {
      stdout: """
        employee,first,last,worked,regular,daily,weekly,period,overtime
        Aoki,2027-04-05,2027-05-09,207:00,200:00,2:00,4:00,1:00,7:00
        Baba,2027-04-05,2027-04-18,100:00,80:00,0:00,0:00,20:00,20:00
        Chiba,2027-04-19,2027-05-09,92:30,92:30,0:00,0:00,0:00,0:00

        """,
    }
  })
}

test "everyone who was employed in the period has a row, in the staff list's order" with scenarios {
  with_example(() => {
    write_file(
      "staff.csv",
      "employee,joined,left,line\n\"黒部, 花子\",,,A\nDoi,,2027-04-04,B\n=1+1,2027-05-09,,B\n",
    )
    write_file("hours.csv", "employee,date,hours\n=1+1,2027-05-09,24:00\n")
    expect run_command(overtime_command) == CommandResult {
      stdout: """
        employee,first,last,worked,regular,daily,weekly,period,overtime
        "黒部, 花子",2027-04-05,2027-05-09,0:00,0:00,0:00,0:00,0:00,0:00
        "'=1+1","2027-05-09","2027-05-09","24:00","5:42","16:00","0:00","2:18","18:18"

        """,
    }
  })
}

test "an id gets a ' before each formula, even inside it, and is otherwise unchanged"
    with scenarios {
  with_example(() => {
    write_file("staff.csv", "employee,joined,left\n-C,,\nDoi,,2027-04-04\n\"A,-B\",,\n007,,\n")
    write_file("hours.csv", "employee,date,hours\n-C,2027-04-05,11\n")
    expect run_command(overtime_command) == CommandResult {
      stdout: """
        employee,first,last,worked,regular,daily,weekly,period,overtime
        "'-C","2027-04-05","2027-05-09","11:00","10:00","1:00","0:00","0:00","1:00"
        "A,'-B","2027-04-05","2027-05-09","0:00","0:00","0:00","0:00","0:00","0:00"
        007,2027-04-05,2027-05-09,0:00,0:00,0:00,0:00,0:00,0:00

        """,
    }
  })
}

// Aoki works 60 hours from Monday to Saturday, but the period starts on a Thursday.
test "weeks start on the period's first weekday" with scenarios {
  with_example(() => {
    write_plant("2027-04-01", "0 0 0 0 10 10 10  10 10 10 0 0 0 0  0 0 0 0 0 0 0", [
      ("Aoki,,", "- - - - 10 10 10  10 10 10"),
      ("Baba,,", "8 8 - - 10 10 10"),
    ])
    expect run_command(overtime_command) == CommandResult {
      stdout: """
        employee,first,last,worked,regular,daily,weekly,period,overtime
        Aoki,2027-04-01,2027-04-21,60:00,60:00,0:00,0:00,0:00,0:00
        Baba,2027-04-01,2027-04-21,46:00,40:00,0:00,6:00,0:00,6:00

        """,
    }
  })
}

test "standard hours that are shorter than the ceilings are used" with scenarios {
  with_example(() => {
    change_standards(7 * 60 + 45, 38 * 60 + 45)
    write_plant("2027-04-05", "9 9 9 9 9 0 0 6:30 6:30 6:30 6:30 6:30 0 0", [
      ("Goto,,", "9 9 9 9 9 - - 8 6:30 6:30 6:30 6:30 - -"),
    ])
    outcome = run_command(overtime_command)
    expect outcome.exit_code == 0
    expect outcome.stdout == """
      employee,first,last,worked,regular,daily,weekly,period,overtime
      Goto,2027-04-05,2027-04-18,79:00,77:30,0:15,0:00,1:15,1:30

      """
  })
}

test "overtime under an invalid calendar comes with a warning" with scenarios {
  with_example(() => {
    change_file("calendar.csv", "04-05,10:00", "04-05,10:01")
    expect run_command(overtime_command) == CommandResult {
      exit_code: 1,
      stdout: """
        employee,first,last,worked,regular,daily,weekly,period,overtime
        Aoki,2027-04-05,2027-05-09,207:00,181:00,22:00,4:00,0:00,26:00
        Baba,2027-04-05,2027-04-18,100:00,80:00,20:00,0:00,0:00,20:00
        Chiba,2027-04-19,2027-05-09,92:30,92:30,0:00,0:00,0:00,0:00

        """,
      stderr: """
        workyear: the calendar isn't valid, so overtime starts at the standard day and week
        2027-04-05: 10:01 planned in a day, over the limit of 10:00

        """,
    }
  })
}

test "the detail shows where each minute of overtime was found" with scenarios {
  with_example(() => {
    expect run_command("{overtime_command} --detail") == CommandResult {
      stdout: """
        employee,first,last,pass,counted,limit,overtime
        Aoki,2027-04-06,2027-04-06,daily,11:00,10:00,1:00
        Aoki,2027-04-26,2027-04-26,daily,9:00,8:00,1:00
        Aoki,2027-04-05,2027-04-11,weekly,54:00,50:00,4:00
        Aoki,2027-04-05,2027-05-09,period,201:00,200:00,1:00
        Baba,2027-04-05,2027-04-18,period,100:00,80:00,20:00

        """,
    }
  })
}

test "the detail lists even one minute of overtime" with scenarios {
  with_example(() => {
    write_file("hours.csv", "employee,date,hours\nChiba,2027-04-19,8:01\nChiba,2027-04-20,8:00\n")
    expect run_command("{overtime_command} --detail") == CommandResult {
      stdout: """
        employee,first,last,pass,counted,limit,overtime
        Chiba,2027-04-19,2027-04-19,daily,8:01,8:00,0:01

        """,
    }
  })
}

test "the detail is printed under an invalid calendar too" with scenarios {
  with_example(() => {
    write_plant("2027-04-05", "10:01 10 10 10 10 0 0 5:59 6 6 6 6 0 0", [
      ("Doi,,", "10 8 8 8 8 4 - 6 6 6 6 6 - -"),
    ])
    outcome = run_command("{overtime_command} --detail")
    expect outcome.exit_code == 1
    expect outcome.stdout == """
      employee,first,last,pass,counted,limit,overtime
      Doi,2027-04-05,2027-04-05,daily,10:00,8:00,2:00
      Doi,2027-04-05,2027-04-11,weekly,44:00,40:00,4:00

      """
  })
}

test "the detail lists weeks of fewer than seven days" with scenarios {
  with_example(() => {
    write_plant("2027-04-05", "8 8 8 8 8 0 0 8 8 0", [("Endo,2027-04-06,", "- 8 8 8 8 8 3 8 8 4")])
    outcome = run_command("{overtime_command} --detail")
    expect outcome.exit_code == 0
    expect outcome.stdout == """
      employee,first,last,pass,counted,limit,overtime
      Endo,2027-04-06,2027-04-11,weekly,43:00,40:00,3:00
      Endo,2027-04-12,2027-04-14,weekly,20:00,17:08,2:52
      Endo,2027-04-06,2027-04-14,period,57:08,51:25,5:43

      """
  })
}

test "the detail lists the period for someone with weekly but no daily overtime" with scenarios {
  with_example(() => {
    write_plant("2027-04-05", "10 10 10 10 10 0 0 6 6 6 6 6 0 0", [
      ("Fujii,,", "10 10 10 10 10 3 - 7 7 7 7 7 - -"),
    ])
    outcome = run_command("{overtime_command} --detail")
    expect outcome.exit_code == 0
    expect outcome.stdout == """
      employee,first,last,pass,counted,limit,overtime
      Fujii,2027-04-05,2027-04-11,weekly,53:00,50:00,3:00
      Fujii,2027-04-05,2027-04-18,period,85:00,80:00,5:00

      """
  })
}
