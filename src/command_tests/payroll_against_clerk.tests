// Compares all that `payroll` prints with the tables of the clerk in workyear/clerk.tests.
import csv
import server/scenarios { CommandResult, run_command }
import ../workyear/clerk { pay_by_month }
import ../workyear/paymonth { ClosingDay }
import ../workyear/timesheet { DayMinutes }
import ./generated_plant {
  People, Person, StandardDay, StandardWeek, clerks_closings, clerks_month, clerks_plan, date_cell,
  period_size, starts_late, write_people,
}
import ./office {
  late_start_refusal, minutes_in, overtime_command, payroll_command, time_cell, two_runs_warning,
  with_example,
}

// Goes by the three printed tables alone, as the office would.
fn expect_months_to_add_up(totals: Str, months: Str, detail: Str) {
  (month_rows, detail_rows) = (csv.rows(months, ','), csv.rows(detail, ','))
  for total in csv.rows(totals, ',')[1..] {
    own = month_rows.filter(row => row[0] == total[0])
    for (in_totals, in_months) in [(3, 4), (5, 5), (6, 6), (7, 7), (8, 8)] {
      expect own.sum(row => minutes_in(row[in_months])) == minutes_in(total[in_totals])
    }
  }

  for month in month_rows[1..] {
    own = detail_rows.filter(row => row[..2] == month[..2])
    for (pass, column) in [("daily", 5), ("weekly", 6), ("period", 7)] {
      expect own.filter(row => row[4] == pass).sum(row => minutes_in(row[8]))
        == minutes_in(month[column])
    }
  }
}

// Runs `payroll` on these people's files, in both layouts and for each month, and compares all that
// it prints with the clerk's tables.
fn expect_clerks_payroll(
  people: [Person],
  planned: [DayMinutes],
  standard_day: Int,
  standard_week: Int,
  is_valid: Bool,
  closing: ClosingDay,
  pay_early: Bool = false,
) {
  closings = clerks_closings(closing)
  var rows = List<Text>(), detail_rows = List<Text>(), names = Set<Text>()
  for id, person in people {
    employed = List.filled_by(planned.size, day => day).filter(day => person.is_employed(day))
    (some(first), some(last)) = (employed.first(), employed.last()) else continue
    worked = person.worked[first..last + 1]
    var to_date = 0
    for paid in pay_by_month(
      planned, is_valid, first, worked, closings, standard_day, standard_week, pay_early,
    ) {
      name = clerks_month(paid.last, closing)
      names.add(name)
      for line in paid.lines {
        times = [line.counted, line.limit, line.earlier, line.paid].map(time_cell).join(",")
        detail_rows.push(
          "E{id},{name},{date_cell(line.first)},{date_cell(line.last)},{line.pass},{times}\n"
        )
      }

      passes = ["daily", "weekly", "period"].map(pass => paid.in_pass(pass))
      to_date += passes.sum()
      times = ([paid.worked] + passes + [passes.sum(), to_date]).map(time_cell).join(",")
      rows.push("E{id},{name},{date_cell(paid.first)},{date_cell(paid.last)},{times}\n")
    }
  }

  with_example(() => {
    write_people(people, planned, standard_day, standard_week)
    totals = run_command(overtime_command)
    command = "{payroll_command} --closing {closing}" + if pay_early { " --pay-early" } else { "" }
    expect_months_to_add_up(
      totals.stdout,
      run_command(command).stdout,
      run_command("{command} --detail").stdout,
    )
    for (option, header, expected) in [
      ("", "employee,month,first,last,worked,daily,weekly,period,overtime,to_date\n", rows),
      (" --detail", "employee,month,first,last,pass,counted,limit,earlier,overtime\n", detail_rows),
    ] {
      expect run_command("{command}{option}")
        == CommandResult { ..totals, stdout: header + expected.join("") }
      for name in names {
        outcome = run_command("{command}{option} --month {name}")
        if starts_late(people, planned, closing, name) {
          expect outcome == late_start_refusal(name)
          continue
        }

        expect outcome == CommandResult {
          ..totals,
          stdout: header + expected.filter(row => row.contains(",{name},")).join(""),
          stderr: two_runs_warning(name) + totals.stderr,  // No month fits in the period.
        }
      }
    }
  })
}

test "payroll agrees with the clerk, for any staff, standard hours and closing day" (
  people: People,
  standard_day: StandardDay,
  standard_week: StandardWeek,
  is_valid: Bool,
  closing: ClosingDay,
  pay_early: Bool,
) with scenarios {
  planned = clerks_plan(is_valid)
  expect_clerks_payroll(people, planned, standard_day, standard_week, is_valid, closing, pay_early)
}

// These closing dates fall on the period's first and last days, and in and at the end of each week.
test "payroll agrees with the clerk, for every joining and leaving date" with scenarios {
  var people = List<Person>()
  worked: [DayMinutes; period_size] = [
    610, 600, 600, 600, 600, 45, 30, 470, 420, 480, 490, 480, 400, 60, 500, 550, 450,
  ]
  for joined in -1..=period_size {
    for left in joined..=period_size { people.push(Person { joined, left, worked }) }
  }

  closing = ClosingDay(each(20, 24, 25, 26, 31, 3, 4, 6, 7))
  is_valid = each(true, false)
  expect_clerks_payroll(people, clerks_plan(is_valid), 7 * 60 + 45, 38 * 60 + 50, is_valid, closing)
}

// The first week's long days come late in it, so its joiners pass their limits by March 4.
test "payroll agrees with the clerk when joiners are paid early" with scenarios {
  planned: [DayMinutes; period_size] = [
    0, 0, 600, 600, 600, 600, 600, 0, 420, 420, 0, 420, 420, 0, 450, 0, 0,
  ]
  var people = List<Person>()
  for joined in 0..=3 {
    for left in 12..=period_size {
      people.push(Person { joined, left, worked: [610; period_size] })
    }
  }

  closing = ClosingDay(each(3..8))
  expect_clerks_payroll(people, planned, 7 * 60 + 45, 38 * 60 + 50, true, closing, pay_early: true)
}
