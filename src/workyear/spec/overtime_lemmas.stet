// The lemmas behind the rules of overtime.
part of overtime_rules

proof fn all_work_is_tallied(sheet: Timesheet, employed: Span, days: [Tally]) {
  require is_all_within(sheet, employed), days.size == employed.size()
  require every index, day in days { day.minutes == worked_on(sheet, employed.first + index) }
  claim days.sum(day => day.minutes) == sheet.entries.sum(entry => entry else 0)

  work_is_tallied_before(sheet, employed, days, max(employed.last, sheet.span.last) + 1)
}

// The tallies and the timesheet have the same total for the days before `end`.
proof fn work_is_tallied_before(sheet: Timesheet, employed: Span, days: [Tally], end: Int) {
  require is_all_within(sheet, employed), days.size == employed.size()
  require every index, day in days { day.minutes == worked_on(sheet, employed.first + index) }
  decreases end - min(employed.first, sheet.span.first)
  claim days[..min(max(end - employed.first, 0), days.size)].sum(day => day.minutes)
    == sheet.entries[..min(max(end - sheet.span.first, 0), sheet.entries.size)].sum(
      entry => entry else 0
    )

  if end > min(employed.first, sheet.span.first) {
    work_is_tallied_before(sheet, employed, days, end - 1)
  }
}

proof fn minutes_are_regular_or_overtime(tallies: [Tally]) {
  claim tallies.sum(tally => tally.minutes)
    == tallies.sum(tally => tally.regular()) + tallies.sum(tally => tally.overtime())
}

proof fn regular_time_is_within(days: [Tally], planned: [DayMinutes]) {
  require days.size == planned.size, every index, day in days { day.minutes <= planned[index] }
  claim days.sum(day => day.regular()) <= planned.sum()

  if not days.is_empty() {
    regular_time_is_within(days[..days.size - 1], planned[..days.size - 1])
  }
}

proof fn regular_time_is_no_more(lower: [Tally], higher: [Tally]) {
  require lower.size == higher.size
  require every index, tally in lower { tally.regular() <= higher[index].regular() }
  claim lower.sum(tally => tally.regular()) <= higher.sum(tally => tally.regular())

  if not lower.is_empty() {
    regular_time_is_no_more(lower[..lower.size - 1], higher[..lower.size - 1])
  }
}

// Which days each weekly tally has depends only on the period and the days employed.
pub proof fn weeks_are_the_calendars(calendar: Calendar, statement: Statement) {
  spec period = calendar.agreement.period
  spec employed = statement.period.span
  spec weeks = statement.weeks
  spec skipped = (employed.first - period.first) / 7

  require has_its_weeks(calendar, statement)

  claim weeks.size == (employed.last - period.first) / 7 + 1 - skipped
  claim every index, week in weeks {
    first = period.first + 7 * (skipped + index)
    week.span.first == max(first, employed.first)
      and week.span.last == min(first + 6, employed.last)
  }

  prove every index in 0..weeks.size {
    (weeks[index].span.first - period.first) / 7 == skipped + index
  } by {
    no_week_is_skipped(calendar, statement, index)
  }
}

proof fn no_week_is_skipped(calendar: Calendar, statement: Statement, index: Int) {
  spec period = calendar.agreement.period
  spec employed = statement.period.span
  spec weeks = statement.weeks

  require has_its_weeks(calendar, statement), 0 <= index < weeks.size

  claim (weeks[index].span.first - period.first) / 7 == (employed.first - period.first) / 7 + index

  if index > 0 { no_week_is_skipped(calendar, statement, index - 1) }
}

proof fn week_limit_is_allowed(calendar: Calendar, employed: Span, days: [Tally], week: Tally) {
  spec agreement = calendar.agreement

  require agreement.period.covers(employed)
  require is_week_tally(
    calendar,
    keeps_agreement(agreement, calendar.planned),
    employed,
    days,
    week,
  )

  claim week.limit <= max(agreement.standard_week, agreement.max_week)

  spec number = (week.span.first - agreement.period.first) / 7
  prove 0 <= number < week_count(calendar.planned)
  prove planned_for(calendar, week.span) <= days_of_week(calendar.planned, number).sum()
}
