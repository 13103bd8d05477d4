// A calendar of planned hours, and the checks that it keeps its agreement.
pub module

import time { Date }
import ./agreement { Agreement }
import ./runs { Run, are_all_true, find_runs }
import ./span { Span }
import ./spec/listing
import ./spec/month_boundaries { quarter_of }
import ./spec/validity
import ./timesheet { DayMinutes, Timesheet }

// `planned` has the minutes for each day of the agreement's period, with 0 for a day off.
pub data Calendar { agreement: Agreement, planned: List<DayMinutes> }
  where planned.size == agreement.period.size()

// The limits that a calendar can break. The average is what the whole period may hold.
pub type Rule =
  | max_day
  | max_week
  | average_week
  | max_long_weeks_in_a_row
  | max_long_weeks_per_quarter
  | max_workdays
  | max_workdays_per_week
  | max_workdays_in_a_row

// Something that was counted over a span, and the most that a rule allows there.
pub data Measure { rule: Rule, span: Span, found: Int, limit: Int }

// A measure that's over its limit.
pub type Breach = Measure where it.found > it.limit

pub data UnplannedDay { date: Date }

// Fails unless `plan`, which is for the agreement's period, has a record for every day. A forgotten
// day isn't taken as a day off, since that could make an invalid calendar pass.
pub fn Calendar.new(take agreement: Agreement, plan: Timesheet) -> Calendar {
  require plan.span == agreement.period
  claim succeeds == every entry in plan.entries { entry is not none }
  claim if succeeds { result.agreement == old agreement }
  claim if succeeds {
    every index, minutes in result.planned { plan.entries[index] == minutes }
  }

  if plan.first_unrecorded() is some(date) { fail UnplannedDay { date } }
  Calendar { agreement, planned: plan.minutes() }
}

// Returns the minutes that are planned for each of these days.
pub fn Calendar.plan_for(self, days: Span) -> [DayMinutes] {
  require @agreement.period.covers(days)

  start = days.first - @agreement.period.first
  @planned[start..start + days.size()]
}

pub fn Calendar.planned_minutes(self, days: Span) -> Int {
  @plan_for(days).sum(minutes => Int(minutes))
}

pub fn Calendar.workdays(self, days: Span) -> Int { @plan_for(days).count(minutes => minutes > 0) }

// Returns every breach of the agreement, in the order of the rules and then by date.
pub fn Calendar.breaches(self) -> List<Breach> {
  claim result.is_empty() == validity.keeps_agreement(@agreement, @planned)
  claim every breach: Breach { result.has(breach) == listing.is_true(self, breach) }
  claim listing.is_in_order(result)

  var breaches = List<Breach>()
  for done, rule in Rule.all {
    invariant breaches.is_empty() == every earlier: Rule {
      if Int(earlier) < done { validity.keeps(@agreement, @planned, earlier) }
    }

    invariant every breach: Breach {
      breaches.has(breach) == (Int(breach.rule) < done and listing.is_true(self, breach))
    }

    found = over_limit(@measure(rule))

    // The list stays in order, since all that's in it so far is for earlier rules.
    prove every breach in found { breach.rule == rule }
    prove every breach in breaches { Int(breach.rule) < done }
    breaches += found
  }

  breaches
}

pub fn Calendar.is_valid(self) -> Bool {
  claim result == validity.keeps_agreement(@agreement, @planned)

  @breaches().is_empty()
}

fn over_limit(measures: [Measure]) -> List<Breach> {
  claim result.is_empty() == are_within_limits(measures)
  claim every breach: Breach { result.has(breach) == measures.has(breach) }
  claim if listing.is_in_order(measures) { listing.is_in_order(result) }

  measures.filter_map(measure => Breach.of(measure))
}

spec fn are_within_limits(measures: [Measure]) -> Bool {
  every measure in measures { measure.found <= measure.limit }
}

fn Calendar.measure(self, rule: Rule) -> List<Measure> {
  claim are_within_limits(result) == validity.keeps(@agreement, @planned, rule)
  claim listing.are_all_measures(self, rule, result)

  match rule {
    :max_day => @measure_days()
    :max_week => @measure_weeks()
    :average_week => [@measure_average()]
    :max_long_weeks_in_a_row => @measure_long_weeks_in_a_row()
    :max_long_weeks_per_quarter => @measure_long_weeks_per_quarter()
    :max_workdays => [@measure_workdays()]
    :max_workdays_per_week => @measure_workdays_per_week()
    :max_workdays_in_a_row => @measure_workdays_in_a_row()
  }
}

fn Calendar.measure_days(self) -> List<Measure> {
  claim are_within_limits(result) == validity.keeps_max_day(@agreement, @planned)
  claim listing.are_all_measures(self, :max_day, result)

  List.filled_by(@planned.size, index => Measure {
    rule: :max_day,
    span: Span.of_day(@agreement.period.first + index),
    found: @planned[index],
    limit: @agreement.max_day,
  })
}

fn Calendar.measure_weeks(self) -> List<Measure> {
  claim are_within_limits(result) == validity.keeps_max_week(@agreement, @planned)
  claim listing.are_all_measures(self, :max_week, result)

  measures = @agreement.period.weeks().map(week => Measure {
    rule: :max_week,
    span: week,
    found: @planned_minutes(week),
    limit: @agreement.max_week,
  })

  prove every measure: Measure {
    if measure.rule == :max_week and listing.is_true(self, measure) {
      measures.get((measure.span.first - @agreement.period.first) / 7) == measure
    }
  }

  measures
}

fn Calendar.measure_average(self) -> Measure {
  claim (result.found <= result.limit) == validity.keeps_average(@agreement, @planned)
  claim listing.are_all_measures(self, :average_week, [result])

  period = @agreement.period
  Measure {
    rule: :average_week,
    span: period,
    found: @planned_minutes(period),
    limit: @agreement.standard_minutes(period),
  }
}

fn Calendar.is_long(self, week: Span) -> Bool { @planned_minutes(week) > @agreement.long_week }

fn Calendar.measure_long_weeks_in_a_row(self) -> List<Measure> {
  claim are_within_limits(result) == validity.keeps_long_weeks_in_a_row(@agreement, @planned)
  claim listing.are_all_measures(self, :max_long_weeks_in_a_row, result)

  weeks = @agreement.period.weeks()
  is_long = weeks.map(week => @is_long(week))
  prove weeks.size == validity.week_count(@planned)
  prove every week in 0..weeks.size {
    is_long[week] == validity.is_long(@agreement, @planned, week)
  }

  prove every start in 0..weeks.size {
    every end in start + 1..=weeks.size {
      are_all_true(is_long, start, end) == validity.are_long(@agreement, @planned, start, end)
    }
  }

  find_runs(is_long).map(run => Measure {
    rule: :max_long_weeks_in_a_row,
    span: Span { first: weeks[run.start].first, last: weeks[run.end - 1].last },
    found: run.end - run.start,
    limit: @agreement.max_long_weeks_in_a_row,
  })
}

fn Calendar.measure_long_weeks_per_quarter(self) -> List<Measure> {
  claim are_within_limits(result) == validity.keeps_long_weeks_per_quarter(@agreement, @planned)
  claim listing.are_all_measures(self, :max_long_weeks_per_quarter, result)

  quarters = @agreement.period.quarters()
  measures = quarters.map(quarter => Measure {
    rule: :max_long_weeks_per_quarter,
    span: quarter,
    found: @long_weeks_starting_in(quarter),
    limit: @agreement.max_long_weeks_per_quarter,
  })

  prove every number in 0..quarters.size {
    measures[number].found == validity.long_weeks_starting_in(@agreement, @planned, number)
  }

  prove every measure: Measure {
    if measure.rule == :max_long_weeks_per_quarter and listing.is_true(self, measure) {
      measures.get(quarter_of(@agreement.period.first, measure.span.first)) == measure
    }
  } by {
    listing.is_one_of_the_quarters(@agreement.period, quarters, measure.span)
  }

  measures
}

fn Calendar.long_weeks_starting_in(self, quarter: Span) -> Int {
  claim every number: Int {
    if @agreement.period.has_quarter(number, quarter) {
      result == validity.long_weeks_starting_in(@agreement, @planned, number)
    }
  }

  weeks = @agreement.period.weeks()
  prove weeks.size == validity.week_count(@planned)
  prove every week in 0..weeks.size {
    weeks[week].first == @agreement.period.first + 7 * week
      and @is_long(weeks[week]) == validity.is_long(@agreement, @planned, week)
  }

  weeks.count(week => quarter.has(week.first) and @is_long(week))
}

fn Calendar.measure_workdays(self) -> Measure {
  claim (result.found <= result.limit) == validity.keeps_workdays(@agreement, @planned)
  claim listing.are_all_measures(self, :max_workdays, [result])

  period = @agreement.period
  Measure {
    rule: :max_workdays,
    span: period,
    found: @workdays(period),
    limit: @agreement.max_workdays,
  }
}

fn Calendar.measure_workdays_per_week(self) -> List<Measure> {
  claim are_within_limits(result) == validity.keeps_workdays_per_week(@agreement, @planned)
  claim listing.are_all_measures(self, :max_workdays_per_week, result)

  measures = @agreement.period.weeks().map(week => Measure {
    rule: :max_workdays_per_week,
    span: week,
    found: @workdays(week),
    limit: @agreement.max_workdays_per_week,
  })

  prove every measure: Measure {
    if measure.rule == :max_workdays_per_week and listing.is_true(self, measure) {
      measures.get((measure.span.first - @agreement.period.first) / 7) == measure
    }
  }

  measures
}

fn Calendar.measure_workdays_in_a_row(self) -> List<Measure> {
  claim are_within_limits(result) == validity.keeps_workdays_in_a_row(@agreement, @planned)
  claim listing.are_all_measures(self, :max_workdays_in_a_row, result)

  is_workday = @planned.map(minutes => minutes > 0)
  prove every start in 0..@planned.size {
    every end in start + 1..=@planned.size {
      are_all_true(is_workday, start, end) == validity.are_workdays(@planned, start, end)
    }
  }

  runs = find_runs(is_workday)
  measures = runs.map(run => @measure_run_of_workdays(run))
  prove are_within_limits(measures)
    == every run in runs { validity.is_short_enough(@agreement, run.start, run.end) }
  measures
}

fn Calendar.measure_run_of_workdays(self, run: Run) -> Measure {
  require run.end <= @planned.size
  claim (result.found <= result.limit) == validity.is_short_enough(@agreement, run.start, run.end)
  claim result.rule == :max_workdays_in_a_row and result.found == run.end - run.start
  claim result.span.first == @agreement.period.first + run.start
    and result.span.size() == result.found
  claim listing.is_strictest_limit(@agreement, run.start, run.end, result.limit)

  first = @agreement.period.first
  span = Span { first: first + run.start, last: first + run.end - 1 }
  prove every day in run.start..run.end {
    validity.season_limit(@agreement, day) == @agreement.run_limit_on(first + day)
  }

  Measure {
    rule: :max_workdays_in_a_row,
    span,
    found: span.size(),
    limit: @agreement.run_limit(span),
  }
}
