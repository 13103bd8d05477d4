// What it means for a calendar to keep its agreement. These definitions are only for claims, and
// are kept apart from the checks in calendar.stet so that one slip can't change both. Days and
// weeks are numbered from 0, at the start of the period.
import ../agreement { Agreement }
import ../calendar { Rule }
import ../timesheet { DayMinutes }
import ./month_boundaries { quarter_of }

pub spec fn keeps_agreement(agreement: Agreement, planned: [DayMinutes]) -> Bool {
  keeps_max_day(agreement, planned)
    and keeps_max_week(agreement, planned)
    and keeps_average(agreement, planned)
    and keeps_long_weeks_in_a_row(agreement, planned)
    and keeps_long_weeks_per_quarter(agreement, planned)
    and keeps_workdays(agreement, planned)
    and keeps_workdays_per_week(agreement, planned)
    and keeps_workdays_in_a_row(agreement, planned)
}

pub spec fn keeps(agreement: Agreement, planned: [DayMinutes], rule: Rule) -> Bool {
  match rule {
    :max_day => keeps_max_day(agreement, planned)
    :max_week => keeps_max_week(agreement, planned)
    :average_week => keeps_average(agreement, planned)
    :max_long_weeks_in_a_row => keeps_long_weeks_in_a_row(agreement, planned)
    :max_long_weeks_per_quarter => keeps_long_weeks_per_quarter(agreement, planned)
    :max_workdays => keeps_workdays(agreement, planned)
    :max_workdays_per_week => keeps_workdays_per_week(agreement, planned)
    :max_workdays_in_a_row => keeps_workdays_in_a_row(agreement, planned)
  }
}

pub spec fn keeps_max_day(agreement: Agreement, planned: [DayMinutes]) -> Bool {
  every minutes in planned { minutes <= agreement.max_day }
}

pub spec fn keeps_max_week(agreement: Agreement, planned: [DayMinutes]) -> Bool {
  every week in 0..week_count(planned) { days_of_week(planned, week).sum() <= agreement.max_week }
}

pub spec fn keeps_average(agreement: Agreement, planned: [DayMinutes]) -> Bool {
  7 * planned.sum() <= agreement.standard_week * planned.size
}

pub spec fn keeps_long_weeks_in_a_row(agreement: Agreement, planned: [DayMinutes]) -> Bool {
  every start in 0..week_count(planned) {
    every end in start + 1..=week_count(planned) {
      if are_long(agreement, planned, start, end) {
        end - start <= agreement.max_long_weeks_in_a_row
      }
    }
  }
}

pub spec fn keeps_long_weeks_per_quarter(agreement: Agreement, planned: [DayMinutes]) -> Bool {
  every quarter in 0..=quarter_of(agreement.period.first, agreement.period.last) {
    long_weeks_starting_in(agreement, planned, quarter) <= agreement.max_long_weeks_per_quarter
  }
}

pub spec fn keeps_workdays(agreement: Agreement, planned: [DayMinutes]) -> Bool {
  planned.count(minutes => minutes > 0) <= agreement.max_workdays
}

pub spec fn keeps_workdays_per_week(agreement: Agreement, planned: [DayMinutes]) -> Bool {
  every week in 0..week_count(planned) {
    days_of_week(planned, week).count(minutes => minutes > 0) <= agreement.max_workdays_per_week
  }
}

// No day is part of more workdays in a row than its season allows.
pub spec fn keeps_workdays_in_a_row(agreement: Agreement, planned: [DayMinutes]) -> Bool {
  every start in 0..planned.size {
    every end in start + 1..=planned.size {
      if are_workdays(planned, start, end) { is_short_enough(agreement, start, end) }
    }
  }
}

pub spec fn is_short_enough(agreement: Agreement, start: Int, end: Int) -> Bool {
  every day in start..end { end - start <= season_limit(agreement, day) }
}

pub spec fn season_limit(agreement: Agreement, day: Int) -> Int {
  number = agreement.period.first + day
  if any season in agreement.busy_seasons { season.first <= number <= season.last } {
    agreement.max_busy_workdays_in_a_row
  } else {
    agreement.max_workdays_in_a_row
  }
}

pub spec fn are_workdays(planned: [DayMinutes], start: Int, end: Int) -> Bool {
  every day in start..end { planned.get(day) is some(minutes) and minutes > 0 }
}

pub spec fn long_weeks_starting_in(
  agreement: Agreement,
  planned: [DayMinutes],
  quarter: Int,
) -> Int {
  first = agreement.period.first
  range_list(0, week_count(planned)).count(
    week => quarter_of(first, first + 7 * week) == quarter and is_long(agreement, planned, week)
  )
}

pub spec fn are_long(agreement: Agreement, planned: [DayMinutes], start: Int, end: Int) -> Bool {
  every week in start..end { is_long(agreement, planned, week) }
}

pub spec fn is_long(agreement: Agreement, planned: [DayMinutes], week: Int) -> Bool {
  days_of_week(planned, week).sum() > agreement.long_week
}

pub spec fn week_count(planned: [DayMinutes]) -> Int { (planned.size + 6) / 7 }

pub spec fn days_of_week(planned: [DayMinutes], week: Int) -> [DayMinutes] {
  if 0 <= week < week_count(planned) {
    planned[7 * week..min(7 * week + 7, planned.size)]
  } else {
    []
  }
}
