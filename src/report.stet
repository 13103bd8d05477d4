// Words the library's results for the office.
import csv
import ./hours { format_minutes }
import ./workyear/calendar { Breach, Calendar }
import ./workyear/overtime { Statement, Tally }
import ./workyear/paymonth { PayMonth }
import ./workyear/payroll { Payslip, Share }

pub fn describe_valid_calendar(calendar: Calendar) -> Text {
  period = calendar.agreement.period
  workdays = calendar.workdays(period).with_noun("workday", "workdays")
  planned = format_minutes(calendar.planned_minutes(period))
  allowed = format_minutes(calendar.agreement.standard_minutes(period))
  "{period}: valid, with {workdays} and {planned} planned of {allowed} allowed\n"
}

// Returns a line for each breach.
pub fn describe_breaches(breaches: [Breach]) -> Text {
  breaches.map(breach => "{breach.span}: {describe_breach(breach)}\n").join("")
}

fn describe_breach(breach: Breach) -> Text {
  match breach.rule {
    :max_day => too_much_time(breach, "in a day")
    :max_week => too_much_time(breach, "in a week")
    :average_week => too_much_time(breach, "in the period")
    :max_long_weeks_in_a_row => too_many(breach, "long week", "in a row")
    :max_long_weeks_per_quarter => too_many(breach, "long week", "in a quarter")
    :max_workdays => too_many(breach, "workday", "in the period")
    :max_workdays_per_week => too_many(breach, "workday", "in a week")
    :max_workdays_in_a_row => too_many(breach, "workday", "in a row")
  }
}

fn too_much_time(breach: Breach, scope: Str) -> Text {
  "{format_minutes(breach.found)} planned {scope}, over the limit of {format_minutes(breach.limit)}"
}

fn too_many(breach: Breach, noun: Str, scope: Str) -> Text {
  "{breach.found.with_noun(noun, "{noun}s")} {scope}, over the limit of {breach.limit}"
}

// Totals have a row for each employee. Detail has one for each day, week or period with overtime.
pub table OvertimeLayout | header: Str {
  totals                 | "employee,first,last,worked,regular,daily,weekly,period,overtime"
  detail                 | "employee,first,last,pass,counted,limit,overtime"
}

// Returns one employee's rows of CSV.
pub fn OvertimeLayout.rows(self, employee: Str, statement: Statement) -> Text {
  // The detail has a row for each tally with overtime, and no more rows than that. Each pass's
  // total is the sum of the same tallies, so the two layouts agree.
  claim if self == :detail {
    is_overtime_detail_written(employee, "daily", statement.days)
      and is_overtime_detail_written(employee, "weekly", statement.weeks)
      and is_overtime_detail_written(employee, "period", [statement.period])
      and csv.Writer.write_row.calls.size
        == count_overtime_detail_rows(statement.days)
          + count_overtime_detail_rows(statement.weeks)
          + count_overtime_detail_rows([statement.period])
  }

  claim if self == :totals {
    csv.Writer.write_row.calls.size == 1 and are_overtime_totals_written(employee, statement)
  }

  var writer = csv.Writer.for_people(',', line_ending: :lf)
  match self {
    :totals => write_overtime_totals(edit writer, employee, statement)
    :detail => {
      write_overtime_detail(edit writer, employee, "daily", statement.days)
      write_overtime_detail(edit writer, employee, "weekly", statement.weeks)
      write_overtime_detail(edit writer, employee, "period", [statement.period])
    }
  }

  writer.take_text()
}

fn write_overtime_totals(edit writer: csv.Writer, employee: Str, statement: Statement) {
  employed = statement.period.span
  writer.write_row([
    employee,
    "{employed.first_date()}",
    "{employed.last_date()}",
    format_minutes(statement.worked()),
    format_minutes(statement.regular()),
    format_minutes(statement.daily_overtime()),
    format_minutes(statement.weekly_overtime()),
    format_minutes(statement.period_overtime()),
    format_minutes(statement.overtime()),
  ])
}

fn write_overtime_detail(edit writer: csv.Writer, employee: Str, pass: Str, tallies: [Tally]) {
  claim is_overtime_detail_written(employee, pass, tallies)
  claim csv.Writer.write_row.calls.size == count_overtime_detail_rows(tallies)

  for done, tally in tallies {
    invariant csv.Writer.write_row.calls.size == count_overtime_detail_rows(tallies[..done])

    if tally.overtime() == 0 { continue }
    writer.write_row([
      employee,
      "{tally.span.first_date()}",
      "{tally.span.last_date()}",
      pass,
      format_minutes(tally.minutes),
      format_minutes(tally.limit),
      format_minutes(tally.overtime()),
    ])
  }
}

spec fn count_overtime_detail_rows(tallies: [Tally]) -> Int {
  tallies.count(tally => tally.minutes > tally.limit)
}

// Each of the tallies that has overtime was written as a row, with its dates and figures.
spec fn is_overtime_detail_written(employee: Str, pass: Str, tallies: [Tally]) -> Bool {
  every tally in tallies {
    tally.minutes <= tally.limit or any csv.Writer.write_row(_, cells) returned _ {
      cells.size == 7
        and cells[0] == employee
        and cells[1] == "{tally.span.first_date()}"
        and cells[2] == "{tally.span.last_date()}"
        and cells[3] == pass
        and cells[4] == format_minutes(tally.minutes)
        and cells[5] == format_minutes(tally.limit)
        and cells[6] == format_minutes(tally.overtime())
    }
  }
}

spec fn are_overtime_totals_written(employee: Str, statement: Statement) -> Bool {
  any csv.Writer.write_row(_, cells) returned _ {
    cells.size == 9
      and cells[0] == employee
      and cells[5] == format_minutes(statement.daily_overtime())
      and cells[6] == format_minutes(statement.weekly_overtime())
      and cells[7] == format_minutes(statement.period_overtime())
  }
}

// Totals have a row for each employee and pay month. Detail has one for each day, week or period
// that gives a month some overtime.
pub table PayrollLayout | header: Str {
  totals                | "employee,month,first,last,worked,daily,weekly,period,overtime,to_date"
  detail                | "employee,month,first,last,pass,counted,limit,earlier,overtime"
}

// Returns one employee's rows of CSV for one pay month.
pub fn PayrollLayout.rows(self, employee: Str, payslip: Payslip) -> Text {
  // The detail has a row for each share with overtime, and no more rows than that. Each pass's
  // figure is the sum of the same shares, so the two layouts agree.
  claim if self == :detail {
    is_payroll_detail_written(employee, payslip.month, "daily", payslip.days)
      and is_payroll_detail_written(employee, payslip.month, "weekly", payslip.weeks)
      and is_payroll_detail_written(employee, payslip.month, "period", period_shares(payslip))
      and csv.Writer.write_row.calls.size
        == count_payroll_detail_rows(payslip.days)
          + count_payroll_detail_rows(payslip.weeks)
          + count_payroll_detail_rows(period_shares(payslip))
  }

  claim if self == :totals {
    csv.Writer.write_row.calls.size == 1 and are_payroll_totals_written(employee, payslip)
  }

  var writer = csv.Writer.for_people(',', line_ending: :lf)
  match self {
    :totals => write_payroll_totals(edit writer, employee, payslip)
    :detail => {
      write_payroll_detail(edit writer, employee, payslip.month, "daily", payslip.days)
      write_payroll_detail(edit writer, employee, payslip.month, "weekly", payslip.weeks)
      if payslip.period is some(share) {
        write_payroll_detail(edit writer, employee, payslip.month, "period", [share])
      }
    }
  }

  writer.take_text()
}

fn write_payroll_totals(edit writer: csv.Writer, employee: Str, payslip: Payslip) {
  writer.write_row([
    employee,
    "{payslip.month}",
    "{payslip.span.first_date()}",
    "{payslip.span.last_date()}",
    format_minutes(payslip.worked()),
    format_minutes(payslip.daily_overtime()),
    format_minutes(payslip.weekly_overtime()),
    format_minutes(payslip.period_overtime()),
    format_minutes(payslip.overtime()),
    format_minutes(payslip.to_date()),
  ])
}

fn write_payroll_detail(
  edit writer: csv.Writer,
  employee: Str,
  month: PayMonth,
  pass: Str,
  shares: [Share],
) {
  claim is_payroll_detail_written(employee, month, pass, shares)
  claim csv.Writer.write_row.calls.size == count_payroll_detail_rows(shares)

  for done, share in shares {
    invariant csv.Writer.write_row.calls.size == count_payroll_detail_rows(shares[..done])

    if share.overtime() == 0 { continue }
    writer.write_row([
      employee,
      "{month}",
      "{share.tally.span.first_date()}",
      "{share.tally.span.last_date()}",
      pass,
      format_minutes(share.tally.minutes),
      format_minutes(share.tally.limit),
      format_minutes(share.earlier),
      format_minutes(share.overtime()),
    ])
  }
}

spec fn period_shares(payslip: Payslip) -> [Share] {
  if payslip.period is some(share) { [share] } else { [] }
}

spec fn count_payroll_detail_rows(shares: [Share]) -> Int {
  shares.count(share => share.overtime() > 0)
}

// Each of the shares that has overtime was written as a row, with its month, dates and figures.
spec fn is_payroll_detail_written(
  employee: Str,
  month: PayMonth,
  pass: Str,
  shares: [Share],
) -> Bool {
  every share in shares {
    share.overtime() <= 0 or any csv.Writer.write_row(_, cells) returned _ {
      cells.size == 9
        and cells[0] == employee
        and cells[1] == "{month}"
        and cells[2] == "{share.tally.span.first_date()}"
        and cells[3] == "{share.tally.span.last_date()}"
        and cells[4] == pass
        and cells[5] == format_minutes(share.tally.minutes)
        and cells[6] == format_minutes(share.tally.limit)
        and cells[7] == format_minutes(share.earlier)
        and cells[8] == format_minutes(share.tally.minutes - share.tally.limit - share.earlier)
    }
  }
}

spec fn are_payroll_totals_written(employee: Str, payslip: Payslip) -> Bool {
  any csv.Writer.write_row(_, cells) returned _ {
    cells.size == 10
      and cells[0] == employee
      and cells[1] == "{payslip.month}"
      and cells[2] == "{payslip.span.first_date()}"
      and cells[3] == "{payslip.span.last_date()}"
      and cells[4] == format_minutes(payslip.worked())
      and cells[5] == format_minutes(payslip.daily_overtime())
      and cells[6] == format_minutes(payslip.weekly_overtime())
      and cells[7] == format_minutes(payslip.period_overtime())
      and cells[8] == format_minutes(payslip.overtime())
      and cells[9] == format_minutes(payslip.to_date())
  }
}
