// The limits that the plant and its workers agreed on. All times are in minutes.
pub module

import time { Date }
import ./span { Span }
import ./timesheet { DayMinutes }

pub type WeekMinutes = Int where 0 <= it <= 7 * 24 * 60
pub type Period = Span where it.is_at_most_a_year()

pub data Agreement {
  period: Period,  // the days that hours are averaged over

  // Work beyond these is overtime, unless a valid calendar plans it.
  standard_day: DayMinutes,
  standard_week: WeekMinutes,

  // The most that a calendar may plan.
  max_day: DayMinutes,
  max_week: WeekMinutes,

  long_week: WeekMinutes,  // A week is long if it plans more than this.
  max_long_weeks_in_a_row: Size,
  max_long_weeks_per_quarter: Size,

  max_workdays: Size,  // in the whole period
  max_workdays_per_week: Size,
  max_workdays_in_a_row: Size,
  max_busy_workdays_in_a_row: Size,  // replaces the limit above within a busy season
  busy_seasons: List<Span>,
}

// Returns the most minutes that these days can hold and still average no more than a standard week.
pub fn Agreement.standard_minutes(self, days: Span) -> Int {
  claim 7 * result <= @standard_week * days.size() < 7 * (result + 1)

  @standard_week * days.size() / 7
}

// Returns the limit on a run of workdays over these days, which is the strictest that any of them
// has.
pub fn Agreement.run_limit(self, days: Span) -> Size {
  claim every day in days.first..=days.last { result <= @run_limit_on(day) }
  claim any day in days.first..=days.last { result == @run_limit_on(day) }

  var limit = @run_limit_on(days.first)
  for day in days.first + 1..days.last + 1 { limit = min(limit, @run_limit_on(day)) }
  limit
}

internal fn Agreement.run_limit_on(self, day: Int) -> Size {
  is_busy = @busy_seasons.any(season => season.has(day))
  if is_busy { @max_busy_workdays_in_a_row } else { @max_workdays_in_a_row }
}

// Returns the days of the period on which someone was employed, or none if there weren't any. Both
// dates are days of employment, and a missing one is beyond that end of the period.
pub fn Agreement.days_employed(self, joined: Date?, left: Date?) -> Span? {
  claim every day: Int {
    (result is some(days) and days.has(day))
      == (@period.has(day)
        and (if joined is some(start) { start.day_number() <= day })
        and (if left is some(end) { day <= end.day_number() }))
  }

  @period.overlap(try Span.between(joined else @period.first_date(), left else @period.last_date()))
}
