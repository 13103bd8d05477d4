// What a calendar's list of breaches has to hold. These definitions are only for claims, and are
// kept apart from the checks in calendar.stet so that one slip can't change both. `start` and `end`
// number the days from 0, at the start of the period, and `end` is the day after the last.
import ../agreement { Agreement }
import ../calendar { Breach, Calendar, Measure, Rule }
import ../span { Span }
import ../timesheet { DayMinutes }
import ./month_boundaries { quarter_of }
import ./validity { are_long, are_workdays, days_of_week, is_long, season_limit, week_count }

// The measure is for a span that its rule applies to, and has the right figures.
pub spec fn is_true(calendar: Calendar, measure: Measure) -> Bool {
  (agreement, planned) = (calendar.agreement, calendar.planned)
  (period, span, found, limit) = (agreement.period, measure.span, measure.found, measure.limit)
  (start, end) = (span.first - period.first, span.last + 1 - period.first)
  is_week = start % 7 == 0 and end == min(start + 7, planned.size)
  week = days_of_week(planned, start / 7)

  0 <= start < end <= planned.size and match measure.rule {
    :max_day => end == start + 1 and found == planned[start] and limit == agreement.max_day
    :max_week => is_week and found == week.sum() and limit == agreement.max_week
    :average_week => span == period
      and found == planned.sum()
      and limit == agreement.standard_week * planned.size / 7
    :max_long_weeks_in_a_row => start % 7 == 0
      and (end % 7 == 0 or end == planned.size)
      and is_run_of_long_weeks(agreement, planned, start / 7, (end + 6) / 7)
      and found == (end + 6) / 7 - start / 7
      and limit == agreement.max_long_weeks_in_a_row
    :max_long_weeks_per_quarter => period.has_quarter(quarter_of(period.first, span.first), span)
      and found
        == validity.long_weeks_starting_in(agreement, planned, quarter_of(period.first, span.first))
      and limit == agreement.max_long_weeks_per_quarter
    :max_workdays => span == period
      and found == planned.count(minutes => minutes > 0)
      and limit == agreement.max_workdays
    :max_workdays_per_week => is_week
      and found == week.count(minutes => minutes > 0)
      and limit == agreement.max_workdays_per_week
    :max_workdays_in_a_row => is_run_of_workdays(planned, start, end)
      and found == end - start
      and is_strictest_limit(agreement, start, end, limit)
  }
}

// The measures are in the order of their rules and then by date, and none is there twice.
pub spec fn is_in_order(measures: [Measure]) -> Bool {
  every later in 0..measures.size {
    every earlier in 0..later {
      (a, b) = (measures[earlier], measures[later])
      Int(a.rule) < Int(b.rule) or (a.rule == b.rule and a.span.first < b.span.first)
    }
  }
}

// These are all of the rule's true measures, in order, whether or not they're over its limit.
pub spec fn are_all_measures(calendar: Calendar, rule: Rule, measures: [Measure]) -> Bool {
  is_in_order(measures)
    and every measure in measures { measure.rule == rule and is_true(calendar, measure) }
    and every measure: Measure {
      if measure.rule == rule and is_true(calendar, measure) { measures.has(measure) }
    }
}

// Here `start` and `end` number the weeks. A run can't be extended at either end.
pub spec fn is_run_of_long_weeks(
  agreement: Agreement,
  planned: [DayMinutes],
  start: Int,
  end: Int,
) -> Bool {
  are_long(agreement, planned, start, end)
    and not is_long(agreement, planned, start - 1)
    and not is_long(agreement, planned, end)
}

pub spec fn is_run_of_workdays(planned: [DayMinutes], start: Int, end: Int) -> Bool {
  are_workdays(planned, start, end)
    and (planned.get(start - 1) else 0) == 0
    and (planned.get(end) else 0) == 0
}

pub spec fn is_strictest_limit(agreement: Agreement, start: Int, end: Int, limit: Int) -> Bool {
  every day in start..end { limit <= season_limit(agreement, day) }
    and any day in start..end { limit == season_limit(agreement, day) }
}

pub proof fn is_one_of_the_quarters(period: Span, quarters: [Span], span: Span) {
  spec own = quarter_of(period.first, span.first)

  require quarters.size == quarter_of(period.first, period.last) + 1
  require every number, quarter in quarters { period.has_quarter(number, quarter) }
  require period.has_quarter(own, span)

  claim quarters.get(own) == span
}
