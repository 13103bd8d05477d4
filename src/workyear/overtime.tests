import ./fixtures {
  date, date_of, days, days_off, filled_sheet, hours, usual_agreement, usual_calendar,
}
import ./timesheet { DayMinutes }

// Two weeks that average 40 hours: one of 48, and then one of 32.
fn busy_then_quiet() -> List<DayMinutes> { hours([10, 10, 10, 9, 9, 0, 0, 7, 7, 6, 6, 6, 0, 0]) }

// Settles for someone who was employed for as many days as `worked` has, from day `joined`.
fn settled(planned: [DayMinutes], worked: [DayMinutes], joined: Int = 0) -> Statement {
  sheet = filled_sheet(worked, joined)
  settle(usual_calendar(planned), sheet, sheet.span.first_date(), sheet.span.last_date())
}

// Returns the minutes of daily, weekly and period overtime.
fn Statement.by_pass(self) -> (Int, Int, Int) {
  (@daily_overtime(), @weekly_overtime(), @period_overtime())
}

// Returns the overtime for working to plan, but for one day.
fn with_one_day(day: Int, minutes: DayMinutes) -> (Int, Int, Int) {
  var worked = busy_then_quiet()
  worked[day] = minutes
  settled(busy_then_quiet(), worked).by_pass()
}

test "working to plan is never overtime" {
  statement = settled(busy_then_quiet(), busy_then_quiet())
  expect statement.by_pass() == (0, 0, 0)
  expect statement.regular() == 80 * 60
}

test "a minute past a planned long day is daily overtime, and nothing else" {
  expect with_one_day(0, 601) == (1, 0, 0)
  expect with_one_day(3, 600) == (60, 0, 0)
}

test "a short day has no daily overtime until eight hours" {
  expect with_one_day(7, 480) == (0, 0, 60)
  expect with_one_day(7, 481) == (1, 0, 60)
}

test "work on a long week's day off is weekly overtime, apart from what's daily" {
  expect with_one_day(5, 1) == (0, 1, 0)
  expect with_one_day(5, 540) == (60, 480, 0)
}

test "a short week has no weekly overtime until forty hours" {
  worked = hours([10, 10, 10, 9, 9, 0, 0, 9, 7, 6, 6, 6, 8, 0])
  statement = settled(busy_then_quiet(), worked)
  expect statement.by_pass() == (60, 60, 480)
  expect (statement.worked(), statement.regular(), statement.overtime()) == (5400, 4800, 600)
}

test "a day's absence doesn't cancel another day's overtime" {
  expect settled(busy_then_quiet(), hours([12]) + days_off(13)).by_pass() == (120, 0, 0)
}

test "someone who leaves after the busy week is averaged over that week" {
  expect settled(busy_then_quiet(), hours([10, 10, 10, 9, 9, 0, 0])).by_pass() == (0, 0, 480)
  expect settled(busy_then_quiet(), hours([11, 10, 10, 9, 9, 2, 0])).by_pass() == (60, 120, 480)
}

test "someone who joins for the quiet week owes nothing" {
  statement = settled(busy_then_quiet(), hours([7, 7, 6, 6, 6, 0, 0]), joined: 7)
  expect statement.by_pass() == (0, 0, 0)
  expect statement.regular() == 32 * 60
}

test "a joiner keeps the calendar's weeks, and only their own days' plan" {
  statement = settled(busy_then_quiet(), hours([10, 10, 9, 9, 4, 0, 7]), joined: 1)
  expect statement.weeks == [
    Tally { span: days(1, 6), minutes: 42 * 60, limit: 40 * 60 },
    Tally { span: days(7, 7), minutes: 7 * 60, limit: 40 * 60 },
  ]
  expect statement.by_pass() == (0, 120, 420)
}

test "the period's short last week is prorated" {
  expect settled(days_off(8), days_off(7) + [480]).by_pass() == (0, 480 - 342, 0)
  expect settled(days_off(7) + [480], days_off(7) + [480]).by_pass() == (0, 0, 0)
}

test "an invalid calendar allows no long days or weeks" {
  planned = hours([11, 10, 10, 9, 4, 5, 0]) + days_off(7)
  expect settled(planned, planned).by_pass() == (8 * 60, 60, 0)
}

test "an invalid calendar can move overtime to an earlier pass, but doesn't lessen it" {
  worked = hours([10, 10, 10, 9, 9, 0, 0])
  invalid = busy_then_quiet()[..13] + hours([11])
  expect settled(busy_then_quiet(), worked).by_pass() == (0, 0, 480)
  expect settled(invalid, worked).by_pass() == (480, 0, 0)
}

type DayIndex = Int where 0 <= it < 14

test "planning a day that's too long never saves the plant any overtime" (
  too_long: DayIndex,
  joined: DayIndex,
  worked: [DayMinutes; 14],
) {
  var invalid = busy_then_quiet()
  invalid[too_long] = 601
  for end in joined + 1..=14 {
    expect settled(invalid, worked[joined..end], joined).overtime()
      >= settled(busy_then_quiet(), worked[joined..end], joined).overtime()
  }
}

test "employment is cut to the period" {
  agreement = usual_agreement(14)
  expect agreement.days_employed(none, none) == days(0, 13)
  expect agreement.days_employed(date("2020-01-01"), date("2027-04-01")) == days(0, 0)
  expect agreement.days_employed(date("2027-04-14"), date("9999-12-31")) == days(13, 13)
  expect agreement.days_employed(none, date("2027-03-31")) is none
  expect agreement.days_employed(date("2027-04-15"), none) is none
}

// This is Baba in example/, who leaves after the two busy weeks of five.
test "a leaver whose timesheet is for the whole period is averaged over the days employed" {
  busy = hours([10, 10, 10, 10, 10, 0, 0])
  quiet: List<DayMinutes> = [450, 450, 450, 0, 450, 0, 0, 0, 0, 0, 450, 450, 450, 0]
  calendar = usual_calendar(busy + busy + hours([8, 8, 8, 8, 8, 0, 0]) + quiet)
  var sheet = Timesheet(calendar.agreement.period)
  for day, minutes in busy + busy { sheet.record(date_of(day), minutes) }

  statement = settle(calendar, sheet, joined: date("2024-10-01"), left: date("2027-04-14"))
  expect statement.by_pass() == (0, 0, 20 * 60)
}
