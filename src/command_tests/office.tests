// The tests in this folder run the real main on a simulated machine, which starts with the files in
// example/. These helpers change those files, and give the messages that several tests expect.
import server/scenarios { CommandResult, read_file, write_file }
import ../hours { Hours }
import ../main
import ../workyear/fixtures { date }

pub const example_agreement: Str = embed "../../example/agreement.json"
pub const example_calendar: Str = embed "../../example/calendar.csv"
pub const example_staff: Str = embed "../../example/staff.csv"
pub const example_hours: Str = embed "../../example/hours.csv"

pub const example_tables: [(Str, Str); 3] = [
  ("calendar.csv", example_calendar),
  ("staff.csv", example_staff),
  ("hours.csv", example_hours),
]

pub const check_command = "check agreement.json calendar.csv"
pub const overtime_command = "overtime agreement.json calendar.csv staff.csv hours.csv"
pub const payroll_command = "payroll agreement.json calendar.csv staff.csv hours.csv"
pub const may_command = "{payroll_command} --closing 20 --month 2027-05"

pub fn with_example(scene: fn()) {
  scenarios.run(
    main.main,
    autostart: false,
    files: [
      ("agreement.json", example_agreement.bytes),
      ("calendar.csv", example_calendar.bytes),
      ("staff.csv", example_staff.bytes),
      ("hours.csv", example_hours.bytes),
    ],
    scene,
  )
}

pub fn change_file(name: Str, before: Str, after: Str) {
  text = read_file(name) else panic("the example has that file")
  expect text.contains(before)
  write_file(name, text.replace(before, after))
}

pub fn change_period(first: Str, last: Str) {
  change_file(
    "agreement.json",
    `"2027-04-05", "last": "2027-05-09"`,
    "\"{first}\", \"last\": \"{last}\"",
  )
}

pub fn change_standards(day: Int, week: Int) {
  change_file("agreement.json", `day": "8:00`, `day": "` + time_cell(day))
  change_file("agreement.json", `week": "40:00`, `week": "` + time_cell(week))
}

// Writes a period with no busy season, from the date `first`. `planned` has a word for each day,
// and so has the text beside each row of the staff list, where - means that the day has no row.
pub fn write_plant(first: Str, planned: Str, people: [(Str, Str)]) {
  plan = planned.words().list()
  dates = date(first).through(date("2028-12-31"))[..plan.size]
  var calendar = "date,hours\n", staff = "employee,joined,left\n", hours = "employee,date,hours\n"
  for day, time in plan { calendar.add("{dates[day]},{time}\n") }
  for (staff_row, worked) in people {
    staff.add("{staff_row}\n")
    for day, work in worked.words().list() {
      if work != "-" { hours.add("{staff_row.cut(',').0},{dates[day]},{work}\n") }
    }
  }

  change_file("agreement.json", `[{ "first": "2027-04-05", "last": "2027-04-18" }]`, "[]")
  change_period(first, "{dates[plan.size - 1]}")
  write_file("calendar.csv", calendar)
  write_file("staff.csv", staff)
  write_file("hours.csv", hours)
}

// Three weeks of 50 hours are followed by three of 30. Baba works to plan, and leaves on April 26,
// which is the first of the short days.
pub fn write_busy_season_leaver() {
  planned = "10 10 10 10 10 0 0 ".repeat(3) + "6 6 6 6 6 0 0 ".repeat(3)
  worked = "10 10 10 10 10 - - ".repeat(3) + "6"
  write_plant("2027-04-05", planned, [("Baba,,2027-04-26", worked)])
  change_file("agreement.json", `"max_workdays": 26`, `"max_workdays": 30`)
}

pub fn time_cell(minutes: Int) -> Text { "{minutes / 60}:{(minutes % 60).zero_pad(2)}" }

pub fn minutes_in(cell: Str) -> Int { (Hours.read(cell) else panic("the cell is a time")).minutes }

pub fn refusal(message: Str) -> CommandResult {
  CommandResult { exit_code: 2, stderr: "workyear: {message}\n" }
}

pub fn late_start_refusal(month: Str) -> CommandResult {
  refusal(
    "hours.csv: must cover the period from its start, but has no row before pay month {month}"
  )
}

pub fn two_runs_warning(month: Str) -> Text {
  "workyear: pay month {month} has days outside the period, so run it with the other period's files too\n"
}
