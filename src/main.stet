// The command that drives the library in workyear/.
import cli
import io
import system
import time { Date }
import ./input
import ./report
import ./workyear/calendar { Calendar }
import ./workyear/overtime
import ./workyear/paymonth { ClosingDay, PayMonth }
import ./workyear/payroll { Payslip }
import ./workyear/span { Span }
import ./workyear/timesheet { Timesheet }

// No calendar is judged, and nobody is settled, by standard hours that are over the ceilings.
claim before Calendar.breaches(calendar) { input.has_lawful_standards(calendar.agreement) }
claim before overtime.settle(calendar) { input.has_lawful_standards(calendar.agreement) }

// Checks a factory's averaged work calendar, and finds the overtime that's worked under it.
data Options { command: Command }

type Command =
  | check(agreement: cli.File, calendar: cli.File)  // list the calendar's breaches of the agreement
  | overtime(Overtime)                              // print each employee's overtime as CSV
  | payroll(Payroll)                                // print each pay month's overtime as CSV

data Overtime {
  agreement: cli.File,
  calendar: cli.File,
  staff: cli.File,
  hours: cli.File,
  detail: Bool,  // list each day, week and period with overtime, in place of the totals
}

data Payroll {
  agreement: cli.File,
  calendar: cli.File,
  staff: cli.File,
  hours: cli.File,
  closing: ClosingDay,  // the day of the month on which each pay month ends
  month: PayMonth?,  // print just this pay month
  detail: Bool,  // list each day, week and period that a month pays for, in place of the totals
  pay_early: Bool,  // pay period overtime once the limit is passed, and not only in the last month
}

Options is cli.Cli { command as "COMMAND" }

Overtime is cli.Cli {
  agreement as "AGREEMENT", calendar as "CALENDAR", staff as "STAFF", hours as "HOURS"
}

Payroll is cli.Cli {
  agreement as "AGREEMENT",
  calendar as "CALENDAR",
  staff as "STAFF",
  hours as "HOURS",
  closing as "--closing DAY",
  month as "--month YYYY-MM"
}

// The subcommands that print a table, each with the options that choose its rows.
type Table = overtime(Overtime) | payroll(Payroll)

table Outcome      | exit_code: u8 {
  valid_calendar   | 0
  invalid_calendar | 1
  bad_input        | 2
  lost_output      | 3
}

data Failure { outcome: Outcome, message: Text }

fn bad_input(take message: Text) -> Failure { Failure { outcome: :bad_input, message } }

fn load<T: Owned>(file: cli.File, parse: fn(Str) -> T fails input.Invalid) -> T {
  text = io.read_text(file.path()) catch e { fail bad_input("{e.unquoted()}") }

  parse(text) catch e { fail bad_input("{file}: {e.message}") }
}

fn load_calendar(agreement_file: cli.File, calendar_file: cli.File) -> Calendar {
  claim if succeeds {
    any input.read_agreement(_) returned written { result.agreement == written }
      and any input.read_calendar(_, _) returned calendar { result == calendar }
  }

  claim if succeeds { input.has_lawful_standards(result.agreement) }

  agreement = load(agreement_file, text => input.read_agreement(text))
  load(calendar_file, text => input.read_calendar(text, agreement))
}

fn load_staff(staff_file: cli.File, hours_file: cli.File, calendar: Calendar) -> input.Staff {
  var staff = load(staff_file, text => input.read_staff(text, calendar.agreement))
  load(hours_file, text => staff.read_hours(text))
  staff
}

fn print(text: Str) {
  io.with_stdout(add => add(text)) catch e {
    fail Failure { outcome: :lost_output, message: "the output is incomplete: {e}" }
  }
}

// A warning may have several lines, so it can't use `io.report` as a failure's message does.
fn warn(message: Str) { io.print_error("workyear: {message}") }

fn check_calendar(calendar: Calendar) -> Outcome {
  breaches = calendar.breaches()
  if breaches.is_empty() {
    print(report.describe_valid_calendar(calendar))
    :valid_calendar
  } else {
    print(report.describe_breaches(breaches))
    :invalid_calendar
  }
}

fn report_overtime(options: Overtime) -> Outcome {
  claim before report.OvertimeLayout.rows(_, employee, statement) {
    any input.read_agreement(_) returned agreement {
      input.is_listed(agreement, employee, statement.period.span)
        and statement.period.limit == agreement.standard_week * statement.period.span.size() / 7
    }
  }

  // Each statement is from that person's filled timesheet, under the calendar that was read.
  claim before report.OvertimeLayout.rows(_, employee, statement) {
    any overtime.settle(calendar, sheet) returned settled {
      settled == statement
        and any load_calendar returned loaded { loaded == calendar }
        and is_filled_sheet(employee, sheet)
    }
  }

  claim before report.OvertimeLayout.rows(layout) { (layout == :detail) == options.detail }

  // Nobody who was employed is left out.
  claim if succeeds {
    any input.Staff.read_hours(staff, _) returned _ {
      every employee, person in staff.people { person.sheet is none or has_overtime_rows(employee) }
    }
  }

  calendar = load_calendar(options.agreement, options.calendar)
  staff = load_staff(options.staff, options.hours, calendar)
  print_table(:overtime(options), calendar, staff)
  warn_if_invalid(calendar)
}

fn report_payroll(options: Payroll) -> Outcome {
  // The payslips are from that person's filled timesheet and dates, under the calendar that was
  // read and the closing day that was asked for. They pay early just if that was asked for too.
  claim before payroll_rows(_, employee, payslips, _) {
    any payroll.settle(calendar, sheet, joined, left, closing, pay_early) returned settled {
      settled == payslips
        and closing == options.closing
        and pay_early == options.pay_early
        and any load_calendar returned loaded { loaded == calendar }
        and is_filled_sheet(employee, sheet)
        and input.is_listed(
          calendar.agreement,
          employee,
          calendar.agreement.days_employed(joined, left),
        )
    }
  }

  claim before report.PayrollLayout.rows(layout, _, payslip) {
    (layout == :detail) == options.detail
      and (if options.month is some(month) { payslip.month == month })
  }

  // Nobody who was employed is left out.
  claim if succeeds {
    any input.Staff.read_hours(staff, _) returned _ {
      every employee, person in staff.people {
        person.sheet is none or has_payroll_rows(employee, options.month)
      }
    }
  }

  calendar = load_calendar(options.agreement, options.calendar)
  if options.month is some(month) {
    report_one_month(options, calendar, month)
  } else {
    print_table(:payroll(options), calendar, load_staff(options.staff, options.hours, calendar))
  }

  warn_if_invalid(calendar)
}

// Prints the month that `--month` names, with that option's two refusals and its warning.
fn report_one_month(options: Payroll, calendar: Calendar, month: PayMonth) {
  proved require input.has_lawful_standards(calendar.agreement)

  period = calendar.agreement.period
  if not month.has_any(period, options.closing) {
    fail bad_input("--month: {month} has no day of the period ({period})")
  }

  staff = load_staff(options.staff, options.hours, calendar)

  // A month's weekly and period overtime depend on the hours before it.
  if month.days_before(period, options.closing) is some(earlier)
      and is_missing_hours(staff, calendar, earlier) {
    fail bad_input(
      "{options.hours}: must cover the period from its start, but has no row before pay month {month}"
    )
  }

  print_table(:payroll(options), calendar, staff)
  if not month.is_within(period, options.closing) {
    warn(
      "pay month {month} has days outside the period, so run it with the other period's files too"
    )
  }
}

// Returns true if nobody has a row for any of these days, though the calendar plans work on one of
// them when someone was employed.
fn is_missing_hours(staff: input.Staff, calendar: Calendar, days: Span) -> Bool {
  var is_work_planned = false
  for _, person in staff.people {
    sheet = person.sheet else continue
    employed = sheet.span.overlap(days) else continue
    if sheet.has_record_in(employed) { return false }
    if calendar.workdays(employed) > 0 { is_work_planned = true }
  }

  is_work_planned
}

// Prints the header, and then the rows of each person who was employed during the period.
fn print_table(table: Table, calendar: Calendar, staff: input.Staff) {
  proved require input.has_lawful_standards(calendar.agreement)
  claim every employee, person in staff.people { person.sheet is none or table.has_rows(employee) }

  var output = "{table.header()}\n"
  for employee, person in staff.people {
    invariant every id, listed in staff.people {
      _rest.has(id) or listed.sheet is none or table.has_rows(id)
    }

    sheet = person.sheet else continue
    rows = table.settled_rows(calendar, employee, sheet, person.joined, person.left) catch _ {
      panic("the staff list and the hours were checked as they were read")
    }

    output.add(rows)
  }

  print(output)
}

fn Table.header(self) -> Str {
  match self {
    :overtime(options) => options.layout().header
    :payroll(options) => options.layout().header
  }
}

// Settles one person, and returns their rows.
fn Table.settled_rows(
  self,
  calendar: Calendar,
  employee: Str,
  sheet: Timesheet,
  joined: Date?,
  left: Date?,
) -> Text {
  match self {
    :overtime(options) => {
      statement = overtime.settle(calendar, sheet, joined, left)
      options.layout().rows(employee, statement)
    }
    :payroll(options) => {
      payslips = payroll.settle(calendar, sheet, joined, left, options.closing, options.pay_early)
      payroll_rows(options.layout(), employee, payslips, options.month)
    }
  }
}

fn Overtime.layout(self) -> report.OvertimeLayout {
  if @detail { :detail } else { :totals }
}

fn Payroll.layout(self) -> report.PayrollLayout {
  if @detail { :detail } else { :totals }
}

// Returns the rows for one month, or for all of them if `month` is none.
fn payroll_rows(
  layout: report.PayrollLayout,
  employee: Str,
  payslips: [Payslip],
  month: PayMonth?,
) -> Text {
  claim every payslip in payslips {
    (month is some(asked) and asked != payslip.month)
      or any report.PayrollLayout.rows(_, reported, written) returned _ {
        reported == employee and written == payslip
      }
  }

  var rows = ""
  for payslip in payslips {
    if month is none or month == payslip.month { rows.add(layout.rows(employee, payslip)) }
  }

  rows
}

fn warn_if_invalid(calendar: Calendar) -> Outcome {
  breaches = calendar.breaches()
  if breaches.is_empty() { return :valid_calendar }

  listed = report.describe_breaches(breaches)
  warn(
    "the calendar isn't valid, so overtime starts at the standard day and week\n{listed.trim_end()}"
  )
  :invalid_calendar
}

// This is the employee's timesheet, just as the hours file left it.
spec fn is_filled_sheet(employee: Str, sheet: Timesheet) -> Bool {
  any input.Staff.read_hours(staff, _) returned _ {
    staff.people.get(employee) is some(person) and person.sheet == sheet
  }
}

spec fn Table.has_rows(self, employee: Str) -> Bool {
  match self {
    :overtime(_) => has_overtime_rows(employee)
    :payroll(options) => has_payroll_rows(employee, options.month)
  }
}

spec fn has_overtime_rows(employee: Str) -> Bool {
  any report.OvertimeLayout.rows(_, reported, _) returned _ { reported == employee }
}

// The employee's rows were made for `month`, or for every month if it's none. There may be no rows.
spec fn has_payroll_rows(employee: Str, month: PayMonth?) -> Bool {
  any payroll_rows(_, reported, _, asked) returned _ { reported == employee and asked == month }
}

fn run(command: Command) -> Outcome {
  match command {
    :check(agreement, calendar) => check_calendar(load_calendar(agreement, calendar))
    :overtime(options) => report_overtime(options)
    :payroll(options) => report_payroll(options)
  }
}

fn main() -> u8 {
  options = cli.read<Options>("workyear", reject_repeats: true) catch e { return cli.report(e) }
  outcome = run(options.command) catch e {
    return io.report(e.outcome.exit_code, "workyear: {system.unquoted_line(e.message)}")
  }

  outcome.exit_code
}
