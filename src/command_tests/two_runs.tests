// Tests the warning that `payroll --month` gives for a month with days outside the period.
import server/scenarios { CommandResult, run_command }
import ../workyear/fixtures { date }
import ../workyear/paymonth { PayMonth }
import ./office {
  change_file, may_command, overtime_command, payroll_command, two_runs_warning, with_example,
  write_plant,
}

test "a month that starts before the period comes with a warning" with scenarios {
  with_example(() => {
    expect run_command("{payroll_command} --closing 20 --month 2027-04") == CommandResult {
      stdout: """
        employee,month,first,last,worked,daily,weekly,period,overtime,to_date
        Aoki,2027-04,2027-04-05,2027-04-20,121:00,1:00,4:00,0:00,5:00,5:00
        Baba,2027-04,2027-04-05,2027-04-18,100:00,0:00,0:00,20:00,20:00,20:00
        Chiba,2027-04,2027-04-19,2027-04-20,16:00,0:00,0:00,0:00,0:00,0:00

        """,
      stderr: two_runs_warning("2027-04"),
    }
  })
}

test "an invalid calendar's breaches follow the warning of two runs" with scenarios {
  with_example(() => {
    change_file("calendar.csv", "04-05,10:00", "04-05,10:01")
    outcome = run_command(may_command)
    expect outcome.exit_code == 1
    expect outcome.stderr == two_runs_warning("2027-05") + run_command(overtime_command).stderr
  })
}

// The period starts and ends on the edges of the pay months from 2028-01 to 2028-03, or a day to
// either side. It has no workdays, so it needs no hours.
test "a month comes with a warning just when its rows leave out some of its days" with scenarios {
  closing = each(1, 20, 29, 30, 31)
  days = date("2027-11-01").through(date("2028-05-31"))
  days_of = days.group_by(day => "{PayMonth.of(day, closing)}")
  first = (days.find(days_of["2028-01"][0]) else panic("it's one of the days")) + each(-1, 0, 1)
  end = (days.find(days_of["2028-04"][0]) else panic("it's one of the days")) + each(-1, 0, 1)
  period = days[first..end]
  with_example(() => {
    write_plant("{period[0]}", "0 ".repeat(period.size), [("Aoki,,", "")])
    command = "{payroll_command} --closing {closing}"
    whole = run_command(command)
    expect (whole.exit_code, whole.stderr) == (0, "")

    lines = whole.stdout.lines()
    for line in lines[1..] {
      [_, month, from, to, ..] = line.split(',').list() else panic("a row has these cells")
      is_whole = date(from).through(date(to)) == days_of[month]
      expect run_command("{command} --month {month}") == CommandResult {
        stdout: "{lines[0]}\n{line}\n",
        stderr: if is_whole { "" } else { two_runs_warning(month) },
      }
    }
  })
}
