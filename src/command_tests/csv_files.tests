// Tests how the command reads the calendar, the staff list and the hours. Mistakes in their rows
// come first, then the layout of their lines, and then their columns.
import server/scenarios { CommandResult, run_command, write_file }
import ./office {
  change_file, check_command, example_calendar, example_hours, example_staff, example_tables,
  overtime_command, refusal, with_example,
}

test "a mistake in the calendar is refused" with scenarios {
  (before, after, message) = each(
    ("2027-04-10,0:00\n", "", "2027-04-10 is missing (list a day off as 0:00)"),
    ("04-10", "04-09", "2027-04-09 is listed twice, on line 7"),
    ("04-10", "04-04", "2027-04-04 is outside the period (2027-04-05 to 2027-05-09), on line 7"),
    ("04-10", "04-31", "date: must be a date, such as 2026-01-02, on line 7"),
    ("04-10,0:00", "04-10,24:01", "hours: can't be more than 24:00, on line 7"),
    ("04-10,0:00", "04-10,7.5", "hours: must be hours and minutes, such as 8:30, on line 7"),
    ("04-10,0:00", "04-10", "a row has a different number of cells than the header, on line 7"),
    ("date,", "day,", "the header has no column named date"),
  )
  with_example(() => {
    change_file("calendar.csv", before, after)
    expect run_command(check_command) == refusal("calendar.csv: {message}")
  })
}

test "a mistake in the staff list is refused" with scenarios {
  (before, after, message) = each(
    ("Baba", "Aoki", "Aoki is listed twice, on line 3"),
    ("2024-10-01", "2027-04-19", "Baba left before joining, on line 3"),
    ("Baba", " ", "employee: can't be blank, on line 3"),
    (",left", ",leaving", "the header has no column named left"),
  )
  with_example(() => {
    change_file("staff.csv", before, after)
    expect run_command(overtime_command) == refusal("staff.csv: {message}")
  })
}

test "hours that are mistaken or fit no timesheet are refused" with scenarios {
  (row, message) = each(
    ("Endo,2027-04-05,8", "Endo isn't on the staff list"),
    ("Doi,2027-04-05,8", "Doi wasn't employed during the period"),
    (
      "Baba,2027-04-19,8",
      "2027-04-19 is outside Baba's days in the period (2027-04-05 to 2027-04-18)",
    ),
    (
      "Baba,2027-04-19,0:00",
      "2027-04-19 is outside Baba's days in the period (2027-04-05 to 2027-04-18)",
    ),
    (
      "Aoki,2027-05-10,8",
      "2027-05-10 is outside Aoki's days in the period (2027-04-05 to 2027-05-09)",
    ),
    ("aoki,2027-04-11,8", "aoki isn't on the staff list"),
    ("Aoki ,2027-04-11,8", "Aoki  isn't on the staff list"),
    ("Aoki,2027-04-11,", "hours: must be hours and minutes, such as 8:30"),
    ("Aoki,2027-04-11,24:01", "hours: can't be more than 24:00"),
    ("Aoki,2027-04-05,1", "Aoki has two rows for 2027-04-05"),
  )
  with_example(() => {
    write_file("staff.csv", "{example_staff}Doi,2027-05-10,\n")
    write_file("hours.csv", "{example_hours}{row}\n")
    expect run_command(overtime_command) == refusal("hours.csv: {message}, on line 48")
  })
}

test "an empty file isn't taken to mean that nobody worked" with scenarios {
  with_example(() => {
    write_file("hours.csv", "")
    expect run_command(overtime_command)
      == refusal("hours.csv: the header has no column named employee")
  })
}

test "every row counts, however the file is laid out" with scenarios {
  (name, text) = each(example_tables)
  lines = text.lines()
  relaid = each(
    lines.join("\n"),
    lines.map(line => "\n{line}\n").join(""),
    "\u{feff}{lines.join("\r\n")}\r\n",
    lines.map(line => "#note,{line}\n").join(""),
    lines
      .map(line => "{line.split(',').map(cell => "\"{cell}\"").reversed().join(",")}\n")
      .join(""),
  )
  with_example(() => {
    expected = run_command(overtime_command)
    write_file(name, relaid)
    expect run_command(overtime_command) == expected
  })
}

test "a line may be of any length" with scenarios {
  with_example(() => {
    write_file("hours.csv", "employee,date,hours\nAoki,2027-04-06,11\n")
    expected = run_command(overtime_command)
    write_file("hours.csv", "employee,date,hours,note\nAoki,2027-04-06,11,{"x".repeat(1 << 20)}\n")
    expect run_command(overtime_command) == expected
  })
}

fn line_break_refusal(name: Str, line: Int) -> CommandResult {
  refusal("{name}: a cell has a line break, or a quote isn't closed, on line {line}")
}

test "two ditto marks are refused, and don't swallow a row" with scenarios {
  with_example(() => {
    change_file("hours.csv", "\n", ",\n")
    change_file("hours.csv", "hours,", "hours,note")
    for row in ["Aoki,2027-04-06,11:00,", "Aoki,2027-04-07,10:00,"] {
      change_file("hours.csv", row, "{row}\"")
    }

    expect run_command(overtime_command) == line_break_refusal("hours.csv", 3)
  })
}

table Note      | cell: Str        | fits_line: Bool {
  empty         | ""               | true
  quoted_comma  | `"line 2, days"` | true
  doubled_quote | `""""`           | true
  ditto         | `"`              | false
  open_quote    | `"5"" zip`       | false
  line_feed     | "\"one\ntwo\""   | false
  windows_break | "\"one\r\ntwo\"" | false
  lone_return   | "\"one\rtwo\""   | false
}

// The notes go on the header and the first rows.
test "a file is refused at its first row with a line break, and no other note changes anything" (
  notes: [Note?; 4],
  is_first_column: Bool,
) with scenarios {
  with_example(() => {
    expected = run_command(overtime_command)
    for (name, text) in example_tables {
      var lines = List<Text>()
      for index, line in text.lines() {
        cell = if notes.get(index) is some(some(note)) { note.cell } else { "note" }
        lines.push(if is_first_column { "{cell},{line}" } else { "{line},{cell}" })
      }

      for ending in ["\n", "\r\n", "\n\r\n"] {
        write_file(name, lines.join(ending))
        outcome = run_command(overtime_command)
        if notes.find_where(note => note?.fits_line == false) is some(index) {
          expect outcome == line_break_refusal(name, 1 + index * ending.count("\n"))
        } else {
          expect outcome == expected
        }
      }

      write_file(name, text)
    }
  })
}

// Adds `names` to the end of a file's header, and `cells` to the end of each row.
fn add_columns(text: Str, names: Str, cells: Str) -> Text {
  lines = text.lines()
  "{lines[0]},{names}\n" + lines[1..].map(line => "{line},{cells}\n").join("")
}

test "a time clock's file is read, though its other columns share names" with scenarios {
  with_example(() => {
    write_file("calendar.csv", add_columns(example_calendar, "note,note", ","))
    staff = add_columns(example_staff, "note,note", `"line 2, days",""""`)
    write_file("staff.csv", staff.replace("\n", "\r\n"))
    write_file(
      "hours.csv",
      "employee,date,in,out,in,out,hours\nAoki,2027-04-06,8:00,12:00,13:00,20:00,11:00\n",
    )
    expect run_command(overtime_command) == CommandResult {
      stdout: """
        employee,first,last,worked,regular,daily,weekly,period,overtime
        Aoki,2027-04-05,2027-05-09,11:00,10:00,1:00,0:00,0:00,1:00
        Baba,2027-04-05,2027-04-18,0:00,0:00,0:00,0:00,0:00,0:00
        Chiba,2027-04-19,2027-05-09,0:00,0:00,0:00,0:00,0:00,0:00

        """,
    }
  })
}

test "a needed column that appears twice is refused by name" with scenarios {
  (name, text) = each(example_tables)
  with_example(() => {
    for column in text.lines()[0].split(',') {
      write_file(name, add_columns(text, column, ""))
      expect run_command(overtime_command)
        == refusal("{name}: the header has more than one column named {column}")
    }
  })
}

// There are few, so that they often repeat, and most look like the name of a needed column.
table Ignored | heading: Str {
  unnamed     | ""
  note        | "note"
  quoted_note | `"note"`
  capitalized | "Date"
  padded      | " hours"
  plural      | "employees"
  two_in_one  | `"joined,left"`
}

type IgnoredColumns = List<Ignored> where it.size <= 6

test "the names of the ignored columns never change an answer" (
  before: IgnoredColumns,
  after: IgnoredColumns,
) with scenarios {
  with_example(() => {
    expected = run_command(overtime_command)
    for (name, text) in example_tables {
      // A name that only another kind of file needs is ignored too.
      foreign = if name == "staff.csv" { "hours" } else { "left" }
      var widened = ""
      for index, line in text.lines() {
        for column in before {
          widened.add(if index == 0 { "{column.heading}," } else { "1," })
        }

        widened.add(line)
        for column in after {
          widened.add(if index == 0 { ",{column.heading}" } else { ",1" })
        }

        widened.add("\n")
      }

      write_file(name, add_columns(widened, "{foreign},{foreign}", "1,1"))
    }

    expect run_command(overtime_command) == expected
  })
}
