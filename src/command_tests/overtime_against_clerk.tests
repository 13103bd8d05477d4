// Compares all that `overtime` prints with the tables of the clerk in workyear/clerk.tests.
import csv
import server/scenarios { CommandResult, run_command }
import ../workyear/clerk { Filed, add_up, file_by_day }
import ../workyear/timesheet { DayMinutes }
import ./generated_plant {
  People, Person, StandardDay, StandardWeek, clerks_plan, date_cell, period_size, write_people,
}
import ./office { minutes_in, overtime_command, time_cell, with_example }

// Returns the clerk's rows for `--detail`. `days` starts on the day `joined`.
fn clerks_detail(employee: Str, joined: Int, days: [Filed]) -> Text {
  var rows = ""
  for (pass, size) in [("daily", 1), ("weekly", 7), ("period", period_size)] {
    for start in 0..period_size by size {
      (first, last) = (max(start, joined), min(start + size, joined + days.size) - 1)
      if last < first { continue }

      // A pass's limit is the time that it left for the later ones.
      (limit, extra) = add_up(days[first - joined..last + 1 - joined]).split(pass)
      if extra == 0 { continue }
      times = [limit + extra, limit, extra].map(time_cell).join(",")
      rows.add("{employee},{date_cell(first)},{date_cell(last)},{pass},{times}\n")
    }
  }

  rows
}

// Goes by the two printed tables alone, as the office would.
fn expect_detail_to_add_up(totals: Str, detail: Str) {
  var listed = Map<(Text, Text), Int>()
  for row in csv.rows(detail, ',')[1..] {
    expect minutes_in(row[6]) > 0
    listed.get_or_insert((row[0], row[3]), 0) += minutes_in(row[6])
  }

  for row in csv.rows(totals, ',')[1..] {
    for (pass, column) in [("daily", 5), ("weekly", 6), ("period", 7)] {
      expect (listed.swap_remove((row[0], pass)) else 0) == minutes_in(row[column])
    }
  }

  expect listed.is_empty()
}

// Runs the command on these people's files, with and without `--detail`, and compares all that it
// prints with the clerk's tables.
fn expect_clerks_table(people: [Person], standard_day: Int, standard_week: Int, is_valid: Bool) {
  planned = clerks_plan(is_valid)
  var expected = "employee,first,last,worked,regular,daily,weekly,period,overtime\n"
  var expected_detail = "employee,first,last,pass,counted,limit,overtime\n"
  for id, person in people {
    employed = List.filled_by(planned.size, day => day).filter(day => person.is_employed(day))
    (some(first), some(last)) = (employed.first(), employed.last()) else continue
    worked = person.worked[first..last + 1]
    days = file_by_day(planned, is_valid, first, worked, standard_day, standard_week)
    expected_detail.add(clerks_detail("E{id}", first, days))

    filed = add_up(days)
    extra = filed.daily + filed.weekly + filed.period
    times = [filed.regular + extra, filed.regular, filed.daily, filed.weekly, filed.period, extra]
    expected.add("E{id},{date_cell(first)},{date_cell(last)},{times.map(time_cell).join(",")}\n")
  }

  with_example(() => {
    write_people(people, planned, standard_day, standard_week)
    outcome = run_command(overtime_command)
    expect outcome.stdout == expected
    expect outcome.exit_code == if is_valid { 0 } else { 1 }

    detail = run_command("{overtime_command} --detail")
    expect_detail_to_add_up(outcome.stdout, detail.stdout)
    expect detail == CommandResult { ..outcome, stdout: expected_detail }
  })
}

test "the tables agree with the clerk, for any staff and standard hours" (
  people: People,
  standard_day: StandardDay,
  standard_week: StandardWeek,
  is_valid: Bool,
) with scenarios {
  expect_clerks_table(people, standard_day, standard_week, is_valid)
}

test "the tables agree with the clerk, for every joining and leaving date" with scenarios {
  var people = List<Person>()
  worked: [DayMinutes; period_size] = [
    610, 600, 600, 600, 600, 45, 0, 470, 420, 300, 420, 420, 400, 0, 500, 450, 450,
  ]
  people.push(Person { joined: none, left: none, worked })
  for joined in -2..=period_size + 1 {
    people.push(Person { joined, left: none, worked })
    people.push(Person { joined: none, left: joined, worked })
    for left in joined..=period_size + 1 { people.push(Person { joined, left, worked }) }
  }

  expect_clerks_table(people, 7 * 60 + 45, 38 * 60 + 50, is_valid: each(true, false))
}

// Random hours nearly always have overtime in every pass, so these have it in each set of passes.
test "the tables agree with the clerk, whichever passes find overtime" with scenarios {
  var people = List<Person>()
  for long_day in [0, 1, 90] {
    for day_off in [0, 1, 300] {
      for quiet_day in [0, 1, 480] {
        for last_day in [0, 480] {
          for joined in [0, 1, 7] {
            var worked: [DayMinutes; period_size] = [
              600, 600, 600, 600, 600, 0, 0, 420, 420, 0, 420, 420, 0, 0, 450, 0, 0,
            ]
            worked[3] += long_day
            worked[5] = day_off
            worked[9] = quiet_day
            worked[15] = last_day
            worked[16] = last_day
            people.push(Person { joined, left: none, worked })
          }
        }
      }
    }
  }

  expect_clerks_table(people, 8 * 60, 40 * 60, is_valid: each(true, false))
}
