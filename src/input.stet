// Reads the office's files into the library's types.
import csv
import json { Json }
import system
import time { Date }
import ./hours { Hours, format_minutes }
import ./workyear/agreement { Agreement, Period }
import ./workyear/calendar { Calendar }
import ./workyear/span { Span }
import ./workyear/timesheet { Timesheet }

// Says what's wrong with a file, and where in it.
pub data Invalid { message: Text }

// The law's standard hours. An agreement may set shorter ones, but longer ones would hide overtime.
const max_standard_day = 8 * 60
const max_standard_week = 40 * 60

type DayHours = Hours where it.minutes <= 24 * 60, "can't be more than 24:00"
type WeekHours = Hours where it.minutes <= 7 * 24 * 60, "can't be more than 168:00"

data DateRange { first: Date, last: Date } where first <= last, "can't end before it starts"

// No limit has a default, so that a calendar is never checked against one that nobody agreed to.
data AgreementFile {
  period: DateRange,
  standard_day: Hours,
  standard_week: Hours,
  max_day: DayHours,
  max_week: WeekHours,
  long_week: WeekHours,
  max_long_weeks_in_a_row: Size,
  max_long_weeks_per_quarter: Size,
  max_workdays: Size,
  max_workdays_per_week: Size,
  max_workdays_in_a_row: Size,
  max_busy_workdays_in_a_row: Size,
  busy_seasons: List<DateRange>,
}

AgreementFile is Json

data CalendarRow { date: Date, hours: DayHours }

CalendarRow is csv.Csv

type EmployeeId = Text where not it.is_blank(), "can't be blank"

data StaffRow { employee: EmployeeId, joined: Date?, left: Date? }

StaffRow is csv.Csv

data HoursRow { employee: EmployeeId, date: Date, hours: DayHours }

HoursRow is csv.Csv

// The timesheet is for the days employed, or none for someone who wasn't employed during the
// period.
pub data Person { joined: Date?, left: Date?, sheet: Timesheet? }

pub data Staff { people: Map<Text, Person> }

pub fn read_agreement(text: Str) -> Agreement {
  claim if succeeds {
    any json.decode_strict<AgreementFile>(_, _, _) returned file { is_as_written(result, file) }
  }

  claim if succeeds { has_lawful_standards(result) }

  file = json.decode_strict<AgreementFile>(text.trim_prefix("\u{feff}")) catch e {
    fail Invalid { message: "{e}" }
  }

  // A `where` would name whichever comes first in the file, and the day has to be named first.
  check_ceiling("standard_day", file.standard_day, max_standard_day)
  check_ceiling("standard_week", file.standard_week, max_standard_week)

  Agreement {
    period: Period.of(file.period.span())
      else fail Invalid { message: "the period is longer than a year" },
    standard_day: file.standard_day.minutes,
    standard_week: file.standard_week.minutes,
    max_day: file.max_day.minutes,
    max_week: file.max_week.minutes,
    long_week: file.long_week.minutes,
    max_long_weeks_in_a_row: file.max_long_weeks_in_a_row,
    max_long_weeks_per_quarter: file.max_long_weeks_per_quarter,
    max_workdays: file.max_workdays,
    max_workdays_per_week: file.max_workdays_per_week,
    max_workdays_in_a_row: file.max_workdays_in_a_row,
    max_busy_workdays_in_a_row: file.max_busy_workdays_in_a_row,
    busy_seasons: file.busy_seasons.map(season => season.span()),
  }
}

fn check_ceiling(field: Str, hours: Hours, ceiling: Size) {
  if hours.minutes > ceiling {
    fail Invalid { message: "\"{field}\": can't be more than {format_minutes(ceiling)}" }
  }
}

// Each of the agreement's limits and dates is the one that the file gives under that name.
spec fn is_as_written(agreement: Agreement, file: AgreementFile) -> Bool {
  has_dates(agreement.period, file.period)
    and agreement.standard_day == file.standard_day.minutes
    and agreement.standard_week == file.standard_week.minutes
    and agreement.max_day == file.max_day.minutes
    and agreement.max_week == file.max_week.minutes
    and agreement.long_week == file.long_week.minutes
    and agreement.max_long_weeks_in_a_row == file.max_long_weeks_in_a_row
    and agreement.max_long_weeks_per_quarter == file.max_long_weeks_per_quarter
    and agreement.max_workdays == file.max_workdays
    and agreement.max_workdays_per_week == file.max_workdays_per_week
    and agreement.max_workdays_in_a_row == file.max_workdays_in_a_row
    and agreement.max_busy_workdays_in_a_row == file.max_busy_workdays_in_a_row
    and agreement.busy_seasons.size == file.busy_seasons.size
    and every index, season in agreement.busy_seasons {
      has_dates(season, file.busy_seasons[index])
    }
}

pub spec fn has_lawful_standards(agreement: Agreement) -> Bool {
  agreement.standard_day <= 8 * 60 and agreement.standard_week <= 40 * 60
}

spec fn has_dates(span: Span, range: DateRange) -> Bool {
  span.first == range.first.day_number() and span.last == range.last.day_number()
}

pub fn read_calendar(text: Str, take agreement: Agreement) -> Calendar {
  claim if succeeds { result.agreement == old agreement }
  claim if succeeds { read_every_row<CalendarRow>(text) }
  claim if succeeds {
    every csv.LineReader.decode<CalendarRow>(_, _) returned row {
      result.planned.get(row.date.day_number() - result.agreement.period.first) == row.hours.minutes
    }
  }

  claim if succeeds {
    every index in 0..result.planned.size {
      any csv.LineReader.decode<CalendarRow>(_, _) returned row {
        row.date.day_number() == result.agreement.period.first + index
      }
    }
  }

  plan = read_plan(text, agreement.period)
  Calendar(agreement, plan) catch e {
    fail Invalid { message: "{e.date} is missing (list a day off as 0:00)" }
  }
}

fn read_plan(text: Str, period: Span) -> Timesheet {
  claim if succeeds { result.span == period }
  claim if succeeds { read_every_row<CalendarRow>(text) }
  claim if succeeds {
    every csv.LineReader.decode<CalendarRow>(_, _) returned row {
      period.has(row.date.day_number())
        and result.entries[row.date.day_number() - period.first] == row.hours.minutes
    }
  }

  claim if succeeds {
    every index, entry in result.entries {
      entry is none or any csv.LineReader.decode<CalendarRow>(_, _) returned row {
        row.date.day_number() == period.first + index
      }
    }
  }

  var plan = Timesheet(period)
  for_each_row<CalendarRow>(text, row => {
    plan.record(row.date, row.hours.minutes) catch e {
      fail Invalid {
        message: match e {
          :outside_span => "{row.date} is outside the period ({plan.span})"
          :already_recorded => "{row.date} is listed twice"
        },
      }
    }
  })

  plan
}

// Returns the staff, with no hours recorded yet.
pub fn read_staff(text: Str, agreement: Agreement) -> Staff {
  claim if succeeds { read_every_row<StaffRow>(text) }
  claim if succeeds {
    every employee, person in result.people {
      is_listed(agreement, employee, person.sheet?.span)
        and person.sheet?.span == agreement.days_employed(person.joined, person.left)
    }
  }

  claim if succeeds {
    every csv.LineReader.decode<StaffRow>(_, _) returned row { result.people.has(row.employee) }
  }

  claim if succeeds {
    every _, person in result.people {
      if person.sheet is some(sheet) {
        every minutes in sheet.entries { minutes is none }
      }
    }
  }

  var people = Map<Text, Person>()
  for_each_row<StaffRow>(text, row => {
    if people.has(row.employee) { fail Invalid { message: "{row.employee} is listed twice" } }
    if row.joined is some(joined) and row.left is some(left) and left < joined {
      fail Invalid { message: "{row.employee} left before joining" }
    }

    sheet = agreement.days_employed(row.joined, row.left).map(span => Timesheet(span))
    people[row.employee] = Person { joined: row.joined, left: row.left, sheet }
  })

  Staff { people }
}

// A row that was read from the staff list names this employee, and `employed` is the days that
// `days_employed` gives for that row's dates.
pub spec fn is_listed(agreement: Agreement, employee: Str, employed: Span?) -> Bool {
  any csv.LineReader.decode<StaffRow>(_, _) returned row {
    row.employee == employee
      and employed == agreement.days_employed(joined: row.joined, left: row.left)
  }
}

// Work that fits no timesheet is refused and not skipped, since it would go unpaid.
pub fn Staff.read_hours(edit self, text: Str) {
  claim if succeeds { read_every_row<HoursRow>(text) }
  claim every employee, person in @people {
    (old @people).get(employee) is some(earlier) and has_same_days(person, earlier)
  }

  claim every employee, _ in old @people { @people.has(employee) }

  // Every row is recorded for its employee and date, and nothing else changes.
  claim if succeeds {
    every csv.LineReader.decode<HoursRow>(_, _) returned row {
      @recorded(row.employee, row.date.day_number()) == row.hours.minutes
    }
  }

  claim every employee: Text {
    every day: Int {
      @recorded(employee, day) == (old self).recorded(employee, day)
        or any csv.LineReader.decode<HoursRow>(_, _) returned row {
          row.employee == employee and row.date.day_number() == day
        }
    }
  }

  for_each_row<HoursRow>(text, row => {
    invariant every employee, person in @people {
      (old @people).get(employee) is some(earlier) and has_same_days(person, earlier)
    }

    HoursRow { employee, date, hours } = row
    edit person = @people.get(employee)
      else fail Invalid { message: "{employee} isn't on the staff list" }
    edit sheet = person.sheet
      else fail Invalid { message: "{employee} wasn't employed during the period" }
    sheet.record(date, hours.minutes) catch e {
      fail Invalid {
        message: match e {
          :outside_span => "{date} is outside {employee}'s days in the period ({sheet.span})"
          :already_recorded => "{employee} has two rows for {date}"
        },
      }
    }
  })
}

// Returns true if nobody has a row for any of these days, though the calendar plans work on one of
// them when someone was employed.
pub fn Staff.is_missing_hours(self, calendar: Calendar, days: Span) -> Bool {
  var is_work_planned = false
  for _, person in @people {
    sheet = person.sheet else continue
    employed = sheet.span.overlap(days) else continue
    if sheet.has_record_in(employed) { return false }
    if calendar.workdays(employed) > 0 { is_work_planned = true }
  }

  is_work_planned
}

spec fn has_same_days(person: Person, other: Person) -> Bool {
  person.joined == other.joined
    and person.left == other.left
    and person.sheet?.span == other.sheet?.span
}

pub spec fn Staff.recorded(self, employee: Str, day: Int) -> Int? {
  if @people.get(employee) is some(person)
      and person.sheet is some(sheet)
      and sheet.entries.get(day - sheet.span.first) is some(some(minutes)) {
    minutes
  } else {
    none
  }
}

fn DateRange.span(self) -> Span {
  Span.between(@first, @last) else panic("a range's dates are in order")
}

// Each of the text's lines was parsed, and a `Row` was made for each one after the header that
// isn't blank.
spec fn read_every_row<Row: csv.Csv + Owned>(text: Str) -> Bool {
  body = text.trim_prefix("\u{feff}")
  is_parsed_up_to(body, "")
    and csv.LineReader.decode<Row> never failed
    and csv.LineReader.decode<Row>.calls.size == max(filled_lines(body) - 1, 0)
}

// Each line of `text` has been given to the parser as it was written, or is still in `rest`.
spec fn is_parsed_up_to(text: [u8], rest: [u8]) -> Bool {
  every line in text.line_list() {
    rest.line_list().has(line) or any csv.LineReader.add_line(_, added) returned _ { added == line }
  }
}

spec fn filled_lines(text: [u8]) -> Int { text.line_list().count(line => line.size > 0) }

// Passes each row of a CSV file to `handle`, and adds the line's number to its failure.
fn for_each_row<Row: csv.Csv + Owned>(text: Str, handle: fn(Row) fails Invalid) {
  var reader = csv.named_line_reader_with(csv.Options {
    header_rules: csv.HeaderRules { duplicate_names: :first },
    max_row_bytes: system.no_limit,
  })

  body = text.trim_prefix("\u{feff}")
  var rest = body
  _ = read_line(edit reader, edit rest)  // This is the header.
  check_header(reader.names, needed: csv.column_names<Row>())

  spec row_count = filled_lines(rest)
  while read_line(edit reader, edit rest) {
    invariant csv.LineReader.decode<Row>.calls.size + filled_lines(rest) == row_count
    invariant is_parsed_up_to(body, rest)

    row = reader.decode<Row>() catch e { fail Invalid { message: "{e}" } }
    handle(row) catch e {
      fail Invalid { message: "{e.message}, on line {reader.line}" }
    }
  }
}

// Each needed column has to be there just once, even in a file with no rows, or an empty file would
// pass for one. The other columns may have any names.
fn check_header(names: [Text], needed: [Text]) {
  for column in needed {
    count = names.count(name => name == column)
    if count == 0 {
      fail Invalid { message: "the header has no column named {column}" }
    }

    if count > 1 {
      fail Invalid { message: "the header has more than one column named {column}" }
    }
  }
}

// Reads the next line of `rest` that isn't blank, or returns false if there's none. It has to be a
// whole row. CSV lets a quoted cell span lines, but then two stray quotes would swallow rows.
fn read_line(edit reader: csv.LineReader, edit rest: Str) -> Bool {
  claim if succeeds { filled_lines(rest) == filled_lines(old rest) - Int(result) }
  claim if succeeds { result or rest.is_empty() }
  claim if succeeds { is_parsed_up_to(old rest, rest) }

  while not rest.is_empty() {
    invariant filled_lines(rest) == filled_lines(old rest)
    invariant is_parsed_up_to(old rest, rest)

    line = take_line(edit rest)
    if reader.add_line(line) is :invalid(kind) {
      fail Invalid { message: "{csv.ParseError { line: reader.line, kind }}" }
    }

    if reader.is_mid_row() or line.has('\r') {
      fail Invalid {
        message: "a cell has a line break, or a quote isn't closed, on line {reader.line}",
      }
    }

    if not line.is_empty() { return true }
  }

  false
}

// Removes the first line, and returns it without its ending. Unlike `lines`, this needs no memory
// for a list of them all.
fn take_line(edit rest: Str) -> Str {
  require not rest.is_empty()
  claim (old rest).bytes.line_list() == [result.bytes] + rest.bytes.line_list()

  (line, after) = rest.cut('\n')
  rest = after else ""
  if after is none { line } else { line.trim_suffix("\r") }
}
