// The minutes for each day of a span, whether they're planned or worked.
pub module

import time { Date, DayNumber }
import ./span { Span }

pub type DayMinutes = Int where 0 <= it <= 24 * 60

pub type Timesheet { pub readonly span: Span, pub readonly entries: List<DayMinutes?> }
  claim @entries.size == @span.size()

pub type RecordError = outside_span | already_recorded

// Returns a timesheet with nothing recorded.
pub fn Timesheet.new(span: Span) -> Timesheet {
  Timesheet { span, entries: List.filled_by(span.size(), _ => none) }
}

pub fn Timesheet.record(edit self, date: Date, minutes: DayMinutes) {
  spec index = date.day_number() - (old @span).first
  claim @span == old @span
  claim succeeds == (@span.has(date.day_number()) and (old @entries)[index] is none)
  claim @entries
    == if succeeds { (old @entries).with_item_at(index, minutes) } else { old @entries }

  day = date.day_number()
  if not @span.has(day) { fail RecordError.outside_span }
  if @entries[day - @span.first] is not none { fail RecordError.already_recorded }

  @entries[day - @span.first] = minutes
}

// Returns each day's minutes, with 0 for a day that has no record.
pub fn Timesheet.minutes(self) -> List<DayMinutes> { @entries.map(entry => entry else 0) }

// Returns 0 for a day that has no record, whether or not it's in the span.
pub fn Timesheet.minutes_on(self, day: DayNumber) -> DayMinutes {
  if @span.has(day) { @entries[day - @span.first] else 0 } else { 0 }
}

// A record of no minutes counts.
pub fn Timesheet.has_record_in(self, days: Span) -> Bool {
  require @span.covers(days)

  start = days.first - @span.first
  @entries[start..start + days.size()].any(entry => entry is not none)
}

pub fn Timesheet.first_recorded_outside(self, days: Span) -> Date? {
  claim (result is none)
    == every index, entry in @entries { entry is none or days.has(@span.first + index) }

  for index, entry in @entries {
    day = @span.first + index
    if entry is not none and not days.has(day) { return Date.from_day_number(day) }
  }

  none
}

pub fn Timesheet.first_unrecorded(self) -> Date? {
  index = try @entries.find_where(entry => entry is none)
  Date.from_day_number(@span.first + index)
}
