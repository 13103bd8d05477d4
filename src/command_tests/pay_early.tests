// Tests `payroll --pay-early`, by examples.
import server/scenarios { CommandResult, run_command }
import ./office {
  change_file, payroll_command, two_runs_warning, with_example, write_busy_season_leaver,
  write_plant,
}

// The third week ends on April 25, two days before the period does. A stayer's limit is 131:25.
const busy_plan = "10 10 10 10 10 0 0  10 10 10 10 10 0 0  6 6 6 6 0 0 0  7 0"
const aokis_busy_hours = "11 10 10 10 10 3 -  10 10 10 10 10 - -  8 8 8 8 8 - -  8 6"

fn write_busy_period() {
  write_plant("2027-04-05", busy_plan, [
    ("Aoki,,", aokis_busy_hours),
    ("Baba,,", "10 10 10 10 10 - -  10 10 10 10 10 - -  8 8 8 7:25 - - -  7"),
    ("Chiba,,", "10 10 10 10 10 - -  10 10 10 10 10 - -  8 8 8 7:26"),
    ("Doi,2027-04-07,", "- - 10 10 10 4 -  10 10 10 10 10 - -  8 8 8 8 8 - -  7"),
    ("Endo,,2027-04-25", "10 10 10 10 10 - -  10 10 10 10 10 - -  6 6 6 6"),
  ])
}

test "period overtime waits for the last month without --pay-early" with scenarios {
  with_example(() => {
    write_busy_period()
    expect run_command("{payroll_command} --closing 25") == CommandResult {
      stdout: """
        employee,month,first,last,worked,daily,weekly,period,overtime,to_date
        Aoki,2027-04,2027-04-05,2027-04-25,144:00,1:00,3:00,0:00,4:00,4:00
        Aoki,2027-05,2027-04-26,2027-04-27,14:00,0:00,2:35,20:00,22:35,26:35
        Baba,2027-04,2027-04-05,2027-04-25,131:25,0:00,0:00,0:00,0:00,0:00
        Baba,2027-05,2027-04-26,2027-04-27,7:00,0:00,0:00,7:00,7:00,7:00
        Chiba,2027-04,2027-04-05,2027-04-25,131:26,0:00,0:00,0:00,0:00,0:00
        Chiba,2027-05,2027-04-26,2027-04-27,0:00,0:00,0:00,0:01,0:01,0:01
        Doi,2027-04,2027-04-07,2027-04-25,124:00,0:00,0:00,0:00,0:00,0:00
        Doi,2027-05,2027-04-26,2027-04-27,7:00,0:00,0:00,11:00,11:00,11:00
        Endo,2027-04,2027-04-05,2027-04-25,124:00,0:00,0:00,4:00,4:00,4:00

        """,
    }
  })
}

test "--pay-early pays what's over the limit at a closing date, even a minute" with scenarios {
  with_example(() => {
    write_busy_period()
    expect run_command("{payroll_command} --closing 25 --pay-early") == CommandResult {
      stdout: """
        employee,month,first,last,worked,daily,weekly,period,overtime,to_date
        Aoki,2027-04,2027-04-05,2027-04-25,144:00,1:00,3:00,8:35,12:35,12:35
        Aoki,2027-05,2027-04-26,2027-04-27,14:00,0:00,2:35,11:25,14:00,26:35
        Baba,2027-04,2027-04-05,2027-04-25,131:25,0:00,0:00,0:00,0:00,0:00
        Baba,2027-05,2027-04-26,2027-04-27,7:00,0:00,0:00,7:00,7:00,7:00
        Chiba,2027-04,2027-04-05,2027-04-25,131:26,0:00,0:00,0:01,0:01,0:01
        Chiba,2027-05,2027-04-26,2027-04-27,0:00,0:00,0:00,0:00,0:00,0:01
        Doi,2027-04,2027-04-07,2027-04-25,124:00,0:00,0:00,4:00,4:00,4:00
        Doi,2027-05,2027-04-26,2027-04-27,7:00,0:00,0:00,7:00,7:00,11:00
        Endo,2027-04,2027-04-05,2027-04-25,124:00,0:00,0:00,4:00,4:00,4:00

        """,
    }

    expect run_command("{payroll_command} --closing 25 --pay-early --detail") == CommandResult {
      stdout: """
        employee,month,first,last,pass,counted,limit,earlier,overtime
        Aoki,2027-04,2027-04-05,2027-04-05,daily,11:00,10:00,0:00,1:00
        Aoki,2027-04,2027-04-05,2027-04-11,weekly,53:00,50:00,0:00,3:00
        Aoki,2027-04,2027-04-05,2027-04-25,period,140:00,131:25,0:00,8:35
        Aoki,2027-05,2027-04-26,2027-04-27,weekly,14:00,11:25,0:00,2:35
        Aoki,2027-05,2027-04-05,2027-04-27,period,151:25,131:25,8:35,11:25
        Baba,2027-05,2027-04-05,2027-04-27,period,138:25,131:25,0:00,7:00
        Chiba,2027-04,2027-04-05,2027-04-25,period,131:26,131:25,0:00,0:01
        Doi,2027-04,2027-04-07,2027-04-25,period,124:00,120:00,0:00,4:00
        Doi,2027-05,2027-04-07,2027-04-27,period,131:00,120:00,4:00,7:00
        Endo,2027-04,2027-04-05,2027-04-25,period,124:00,120:00,0:00,4:00

        """,
    }
  })
}

test "a month's run pays early from only the hours so far" with scenarios {
  with_example(() => {
    write_busy_period()
    for row in ["Aoki,2027-04-26,8", "Aoki,2027-04-27,6", "Baba,2027-04-26,7", "Doi,2027-04-26,7"] {
      change_file("hours.csv", "{row}\n", "")
    }

    expect run_command("{payroll_command} --closing 25 --month 2027-04 --pay-early")
      == CommandResult {
        stdout: """
          employee,month,first,last,worked,daily,weekly,period,overtime,to_date
          Aoki,2027-04,2027-04-05,2027-04-25,144:00,1:00,3:00,8:35,12:35,12:35
          Baba,2027-04,2027-04-05,2027-04-25,131:25,0:00,0:00,0:00,0:00,0:00
          Chiba,2027-04,2027-04-05,2027-04-25,131:26,0:00,0:00,0:01,0:01,0:01
          Doi,2027-04,2027-04-07,2027-04-25,124:00,0:00,0:00,4:00,4:00,4:00
          Endo,2027-04,2027-04-05,2027-04-25,124:00,0:00,0:00,4:00,4:00,4:00

          """,
        stderr: two_runs_warning("2027-04"),
      }
  })
}

test "--pay-early leaves a week that's still running for the next month" with scenarios {
  with_example(() => {
    write_plant("2027-04-05", busy_plan, [("Aoki,,", aokis_busy_hours)])
    expect run_command("{payroll_command} --closing 24 --pay-early") == CommandResult {
      stdout: """
        employee,month,first,last,worked,daily,weekly,period,overtime,to_date
        Aoki,2027-04,2027-04-05,2027-04-24,144:00,1:00,3:00,0:00,4:00,4:00
        Aoki,2027-05,2027-04-25,2027-04-27,14:00,0:00,2:35,20:00,22:35,26:35

        """,
    }

    expect run_command("{payroll_command} --closing 26 --pay-early --detail") == CommandResult {
      stdout: """
        employee,month,first,last,pass,counted,limit,earlier,overtime
        Aoki,2027-04,2027-04-05,2027-04-05,daily,11:00,10:00,0:00,1:00
        Aoki,2027-04,2027-04-05,2027-04-11,weekly,53:00,50:00,0:00,3:00
        Aoki,2027-04,2027-04-05,2027-04-25,period,140:00,131:25,0:00,8:35
        Aoki,2027-05,2027-04-26,2027-04-27,weekly,14:00,11:25,0:00,2:35
        Aoki,2027-05,2027-04-05,2027-04-27,period,151:25,131:25,8:35,11:25

        """,
    }
  })
}

test "each month that pays early takes off what all the earlier ones paid" with scenarios {
  with_example(() => {
    busy = "9:36 9:36 0 0 9:36 9:36 9:36 ".repeat(36)
    planned = busy + "4 4 0 0 4 4 4 ".repeat(16) + "4 4"
    worked = busy + "8 8 0 0 8 8 8 ".repeat(16) + "8 8"
    write_plant("2027-04-01", planned, [("Aoki,,", worked)])
    change_file("agreement.json", `"max_workdays": 26`, `"max_workdays": 280`)
    expect run_command("{payroll_command} --closing 20 --pay-early --detail") == CommandResult {
      stdout: """
        employee,month,first,last,pass,counted,limit,earlier,overtime
        Aoki,2028-02,2027-04-01,2028-02-16,period,2128:00,2091:25,0:00,36:35
        Aoki,2028-03,2027-04-01,2028-03-15,period,2288:00,2091:25,36:35,160:00
        Aoki,2028-04,2028-03-30,2028-03-31,weekly,16:00,11:25,0:00,4:35
        Aoki,2028-04,2027-04-01,2028-03-31,period,2379:25,2091:25,196:35,91:25

        """,
    }
  })
}

test "a joiner is paid early under an invalid calendar" with scenarios {
  with_example(() => {
    write_plant("2027-04-05", "10:30 8 8 8 0 0 0  8 8 8 8 8 0 0  8 8 8 8 8 0 0  8", [
      ("Doi,2027-04-07,", "- - 9 8 8 8 8  8 8 8 8 8 - -  8 8 8 8 8 2 -  4"),
    ])
    expect run_command("{payroll_command} --closing 25 --pay-early --detail") == CommandResult {
      exit_code: 1,
      stdout: """
        employee,month,first,last,pass,counted,limit,earlier,overtime
        Doi,2027-04,2027-04-07,2027-04-07,daily,9:00,8:00,0:00,1:00
        Doi,2027-04,2027-04-19,2027-04-25,weekly,42:00,40:00,0:00,2:00
        Doi,2027-04,2027-04-07,2027-04-25,period,120:00,114:17,0:00,5:43
        Doi,2027-05,2027-04-07,2027-04-26,period,124:00,114:17,5:43,4:00

        """,
      stderr: """
        workyear: the calendar isn't valid, so overtime starts at the standard day and week
        2027-04-05: 10:30 planned in a day, over the limit of 10:00

        """,
    }
  })
}

test "a leaving date that's entered later doesn't change what was paid early" with scenarios {
  with_example(() => {
    command = "{payroll_command} --closing 25 --pay-early --detail"
    write_plant("2027-04-05", busy_plan, [
      ("Aoki,,", "10 10 10 10 10 - -  10 10 10 10 10 - -  8 8 8 8 8"),
    ])
    closed = """
      employee,month,first,last,pass,counted,limit,earlier,overtime
      Aoki,2027-04,2027-04-05,2027-04-25,period,140:00,131:25,0:00,8:35

      """
    expect run_command(command) == CommandResult { stdout: closed }

    change_file("staff.csv", "Aoki,,", "Aoki,,2027-04-26")
    expect run_command(command) == CommandResult {
      stdout: "{closed}Aoki,2027-05,2027-04-05,2027-04-26,period,140:00,125:42,8:35,5:43\n",
    }
  })
}

test "a leaver's own limit isn't used before their last month, though their date is known"
    with scenarios {
  with_example(() => {
    write_busy_season_leaver()
    expect run_command("{payroll_command} --closing 25 --pay-early") == CommandResult {
      stdout: """
        employee,month,first,last,worked,daily,weekly,period,overtime,to_date
        Baba,2027-04,2027-04-05,2027-04-25,150:00,0:00,0:00,0:00,0:00,0:00
        Baba,2027-05,2027-04-26,2027-04-26,6:00,0:00,0:00,30:18,30:18,30:18

        """,
    }
  })
}
