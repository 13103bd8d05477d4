// Reads the agreement, which is JSON.
part of input

// The law's standard hours. An agreement may set shorter ones, but longer ones would hide overtime.
const max_standard_day = 8 * 60
const max_standard_week = 40 * 60

type WeekHours = Hours where it.minutes <= 7 * 24 * 60, "can't be more than 168:00"

data DateRange { first: Date, last: Date } where first <= last, "can't end before it starts"

fn DateRange.span(self) -> Span {
  Span.between(@first, @last) else panic("a range's dates are in order")
}

// No limit has a default, so that a calendar is never checked against one that nobody agreed to.
data AgreementFile {
  period: DateRange,
  standard_day: Hours,
  standard_week: Hours,
  max_day: DayHours,
  max_week: WeekHours,
  long_week: WeekHours,
  max_long_weeks_in_a_row: Size,
  max_long_weeks_per_quarter: Size,
  max_workdays: Size,
  max_workdays_per_week: Size,
  max_workdays_in_a_row: Size,
  max_busy_workdays_in_a_row: Size,
  busy_seasons: List<DateRange>,
}

AgreementFile is Json

pub fn read_agreement(text: Str) -> Agreement {
  claim if succeeds {
    any json.decode_strict<AgreementFile>(_, _, _) returned file { is_as_written(result, file) }
  }

  claim if succeeds { has_lawful_standards(result) }

  file = json.decode_strict<AgreementFile>(text.trim_prefix("\u{feff}")) catch e {
    fail Invalid { message: "{e}" }
  }

  // A `where` would name whichever comes first in the file, and the day has to be named first.
  check_ceiling("standard_day", file.standard_day, max_standard_day)
  check_ceiling("standard_week", file.standard_week, max_standard_week)

  Agreement {
    period: Period.of(file.period.span())
      else fail Invalid { message: "the period is longer than a year" },
    standard_day: file.standard_day.minutes,
    standard_week: file.standard_week.minutes,
    max_day: file.max_day.minutes,
    max_week: file.max_week.minutes,
    long_week: file.long_week.minutes,
    max_long_weeks_in_a_row: file.max_long_weeks_in_a_row,
    max_long_weeks_per_quarter: file.max_long_weeks_per_quarter,
    max_workdays: file.max_workdays,
    max_workdays_per_week: file.max_workdays_per_week,
    max_workdays_in_a_row: file.max_workdays_in_a_row,
    max_busy_workdays_in_a_row: file.max_busy_workdays_in_a_row,
    busy_seasons: file.busy_seasons.map(season => season.span()),
  }
}

fn check_ceiling(field: Str, hours: Hours, ceiling: Size) {
  if hours.minutes > ceiling {
    fail Invalid { message: "\"{field}\": can't be more than {format_minutes(ceiling)}" }
  }
}

// This repeats the ceilings on purpose. If it named the constants that the code checks, a slip in
// one of them would change the claims too, and they'd still be proved.
pub spec fn has_lawful_standards(agreement: Agreement) -> Bool {
  agreement.standard_day <= 8 * 60 and agreement.standard_week <= 40 * 60
}

// Each of the agreement's limits and dates is the one that the file gives under that name.
spec fn is_as_written(agreement: Agreement, file: AgreementFile) -> Bool {
  has_dates(agreement.period, file.period)
    and agreement.standard_day == file.standard_day.minutes
    and agreement.standard_week == file.standard_week.minutes
    and agreement.max_day == file.max_day.minutes
    and agreement.max_week == file.max_week.minutes
    and agreement.long_week == file.long_week.minutes
    and agreement.max_long_weeks_in_a_row == file.max_long_weeks_in_a_row
    and agreement.max_long_weeks_per_quarter == file.max_long_weeks_per_quarter
    and agreement.max_workdays == file.max_workdays
    and agreement.max_workdays_per_week == file.max_workdays_per_week
    and agreement.max_workdays_in_a_row == file.max_workdays_in_a_row
    and agreement.max_busy_workdays_in_a_row == file.max_busy_workdays_in_a_row
    and agreement.busy_seasons.size == file.busy_seasons.size
    and every index, season in agreement.busy_seasons {
      has_dates(season, file.busy_seasons[index])
    }
}

spec fn has_dates(span: Span, range: DateRange) -> Bool {
  span.first == range.first.day_number() and span.last == range.last.day_number()
}
