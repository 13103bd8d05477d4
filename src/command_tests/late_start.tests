// Tests that `payroll --month` refuses hours that leave out all of the earlier months.
import server/scenarios { read_file, run_command, write_file }
import ../workyear/paymonth { ClosingDay }
import ../workyear/timesheet { DayMinutes }
import ./generated_plant {
  Day, People, Person, clerks_month, period_size, starts_late, write_people,
}
import ./office {
  change_file, example_staff, late_start_refusal, may_command, payroll_command, refusal,
  two_runs_warning, with_example,
}

// Drops the rows of hours that are dated before `first`.
fn keep_hours_from(first: Str) {
  lines = (read_file("hours.csv") else panic("the example has that file")).lines()
  kept = lines[1..].filter(line => line.split(',').list()[1] >= first)
  write_file("hours.csv", (lines[..1] + kept).map(line => "{line}\n").join(""))
}

test "a file with only the month's hours is refused" with scenarios {
  with_example(() => {
    keep_hours_from("2027-04-21")
    expect run_command("{may_command}{each("", " --detail", " --pay-early")}")
      == late_start_refusal("2027-05")
  })
}

test "one earlier row is enough, even of 0:00 for someone else" with scenarios {
  with_example(() => {
    keep_hours_from("2027-04-21")
    change_file(
      "hours.csv",
      "Chiba,2027-05-08,7:30",
      "Chiba,2027-05-08,7:30\nChiba,2027-04-20,0:00",
    )
    outcome = run_command(may_command)
    expect (outcome.exit_code, outcome.stderr) == (0, two_runs_warning("2027-05"))
    expect outcome.stdout == """
      employee,month,first,last,worked,daily,weekly,period,overtime,to_date
      Aoki,2027-05,2027-04-21,2027-05-09,86:00,1:00,0:00,0:00,1:00,1:00
      Chiba,2027-05,2027-04-21,2027-05-09,76:30,0:00,0:00,0:00,0:00,0:00

      """
  })
}

test "no earlier row is needed for someone who joined on the days off before the month"
    with scenarios {
  with_example(() => {
    write_file("staff.csv", "employee,joined,left\nChiba,2027-04-17,\n")
    write_file("hours.csv", "employee,date,hours\nChiba,2027-04-19,9:00\n")
    outcome = run_command("{payroll_command} --closing 18 --month 2027-05")
    expect outcome.exit_code == 0
    expect outcome.stdout == """
      employee,month,first,last,worked,daily,weekly,period,overtime,to_date
      Chiba,2027-05,2027-04-19,2027-05-09,9:00,1:00,0:00,0:00,1:00,1:00

      """
  })
}

// With `--closing 5`, the example's April 5 is two pay months before 2027-06.
test "the planned work and the earlier row may be in any earlier month" with scenarios {
  with_example(() => {
    command = "{payroll_command} --closing 5 --month 2027-06"
    write_file("staff.csv", "employee,joined,left\nBaba,,2027-04-05\n")
    write_file("hours.csv", "employee,date,hours\n")
    expect run_command(command) == late_start_refusal("2027-06")

    write_file("staff.csv", example_staff)
    write_file("hours.csv", "employee,date,hours\nBaba,2027-04-05,8\n")
    expect run_command(command).exit_code == 0
  })
}

test "a mistake in the hours is named before their late start" with scenarios {
  with_example(() => {
    keep_hours_from("2027-04-21")
    change_file("hours.csv", "Chiba,2027-05-08", "Doi,2027-05-08")
    expect run_command(may_command) == refusal("hours.csv: Doi isn't on the staff list, on line 22")
  })
}

// Each month's run is either refused for its late start, or has its rows of the whole table.
fn expect_late_starts_refused(people: [Person], planned: [DayMinutes], closing: Int) {
  with_example(() => {
    write_people(people, planned, 8 * 60, 40 * 60)
    command = "{payroll_command} --closing {closing}"
    whole = run_command(command)
    expect whole.exit_code != 2

    for month in Set.of(List.filled_by(period_size, day => clerks_month(day, closing))) {
      outcome = run_command("{command} --month {month}")
      if starts_late(people, planned, closing, month) {
        expect outcome == late_start_refusal(month)
      } else {
        expect outcome.exit_code == whole.exit_code
        expect outcome.stdout.lines()[1..]
          == whole.stdout.lines().filter(row => row.contains(",{month},"))
      }
    }
  })
}

test "a month is refused just when the hours start too late, for any staff and calendar" (
  people: People,
  is_workday: [Bool; period_size],
  first_row: Day,
  closing: ClosingDay,
) with scenarios {
  var listed = copy people
  for edit person in listed {
    for day in 0..min(first_row, period_size) { person.worked[day] = 0 }
  }

  planned = is_workday.map(works => DayMinutes(if works { 480 } else { 0 }))
  expect_late_starts_refused(listed, planned, closing)
}

// February closes on day 5. The first person has no rows, and the second has one, on their only
// day.
test "a month is refused just when the hours start too late, for each day near its start"
    with scenarios {
  var planned = List.filled(period_size, DayMinutes(0))
  planned[each(0, 4, 5, 6)] = 1
  (joined, left) = each((-2, -1), (0, 0), (1, 4), (5, 5), (5, 16), (6, 16))
  only_row = each(0, 5, 6)
  people = [
    Person { joined, left, worked: [0; period_size] },
    Person { joined: only_row, left: only_row, worked: [1; period_size] },
  ]
  expect_late_starts_refused(people, planned, closing: 25)
}
