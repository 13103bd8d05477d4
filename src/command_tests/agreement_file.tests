// Tests which agreements the command refuses.
import server/scenarios { run_command }
import ../workyear/agreement { WeekMinutes }
import ../workyear/timesheet { DayMinutes }
import ./office {
  change_file, change_standards, check_command, overtime_command, refusal, with_example,
}

const day_too_long = `agreement.json: "standard_day": can't be more than 8:00`
const week_too_long = `agreement.json: "standard_week": can't be more than 40:00`

test "a mistake in the agreement is refused" with scenarios {
  (before, after, message) = each(
    ("2027-05-09", "2028-04-05", "the period is longer than a year"),
    ("2027-05-09", "2027-04-04", `"period": can't end before it starts`),
    (`"max_day": "10:00",`, "", `"max_day": is needed`),
    (
      "busy_seasons",
      "busy_season",
      "line 14: busy_season isn't allowed here. Did you mean busy_seasons?",
    ),
    ("52:00", "168:01", `"max_week": can't be more than 168:00`),
    ("26", "-1", `"max_workdays": must be at least 0, and not too large`),
  )
  with_example(() => {
    change_file("agreement.json", before, after)
    expect run_command(check_command) == refusal("agreement.json: {message}")
  })
}

test "standard hours over the ceiling are refused" with scenarios {
  (before, after, message) = each(
    (`"40:00"`, `"48:00"`, week_too_long),
    (`"40:00"`, `"40:01"`, week_too_long),
    (`"40:00"`, `"400:00"`, week_too_long),
    (`"8:00"`, `"8:01"`, day_too_long),
    (`"8:00"`, `"18:00"`, day_too_long),
    (`"8:00"`, `"80:00"`, day_too_long),
  )
  with_example(() => {
    change_file("agreement.json", before, after)
    expect run_command(each(check_command, overtime_command)) == refusal(message)
  })
}

test "if both standards are over, the day is named, whichever comes first" with scenarios {
  fields = [`"standard_day": "8:01"`, `"standard_week": "400:00"`]
  first = each(0, 1)
  with_example(() => {
    change_file("agreement.json", `"standard_day": "8:00"`, "FIRST")
    change_file("agreement.json", `"standard_week": "40:00"`, fields[1 - first])
    change_file("agreement.json", "FIRST", fields[first])
    expect run_command(each(check_command, overtime_command)) == refusal(day_too_long)
  })
}

test "an agreement is refused exactly when its standard hours are over a ceiling" (
  standard_day: DayMinutes,
  standard_week: WeekMinutes,
) with scenarios {
  with_example(() => {
    change_standards(standard_day, standard_week)
    for command in [check_command, overtime_command] {
      outcome = run_command(command)
      if standard_day > 8 * 60 {
        expect outcome == refusal(day_too_long)
      } else if standard_week > 40 * 60 {
        expect outcome == refusal(week_too_long)
      } else {
        // The example plans 192:30 in five weeks, which is too much for a week under 38:30.
        expect outcome.exit_code == if standard_week >= 38 * 60 + 30 { 0 } else { 1 }
      }
    }
  })
}
