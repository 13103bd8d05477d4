// A short period with generated staff, for the tests that work out the command's answer themselves.
import server/scenarios { write_file }
import ../workyear/fixtures { date }
import ../workyear/timesheet { DayMinutes }
import ./office { change_period, change_standards, time_cell }

// The period has this many days from February 20, 2028, so it has a leap day and a short last week.
pub const period_size = 17

// Days are numbered from the period's start, and may be up to two days beyond either end.
pub type Day = Int where -2 <= it <= period_size + 1

pub data Person { joined: Day?, left: Day?, worked: [DayMinutes; period_size] }
  where not (joined is some(first) and left is some(last) and last < first)

pub type People = List<Person> where it.size <= 4
pub type StandardDay = Int where 7 * 60 <= it <= 8 * 60
pub type StandardWeek = Int where 36 * 60 <= it <= 40 * 60

pub fn Person.is_employed(self, day: Int) -> Bool { (@joined else day) <= day <= (@left else day) }

pub fn date_cell(day: Int?) -> Text {
  number = day else return ""
  "{date("2028-02-20").plus_days(number) else panic("a test's date is valid")}"
}

pub fn clerks_plan(is_valid: Bool) -> List<DayMinutes> {
  var planned: List<DayMinutes> = [
    600, 600, 600, 600, 600, 0, 0, 420, 420, 0, 420, 420, 0, 0, 450, 0, 0,
  ]
  if not is_valid { planned[1] = 601 }
  planned
}

pub fn write_people(
  people: [Person],
  planned: [DayMinutes],
  standard_day: Int,
  standard_week: Int,
) {
  var calendar = "date,hours\n", hours = "employee,date,hours\n"
  for day in reverse 0..planned.size {
    calendar.add("{date_cell(day)},{time_cell(planned[day])}\n")
    for id, person in people {
      if person.is_employed(day) and person.worked[day] > 0 {
        hours.add("E{id},{date_cell(day)},{time_cell(person.worked[day])}\n")
      }
    }
  }

  var staff = "employee,joined,left\n"
  for id, person in people {
    staff.add("E{id},{date_cell(person.joined)},{date_cell(person.left)}\n")
  }

  change_period(date_cell(0), date_cell(period_size - 1))
  change_standards(standard_day, standard_week)
  write_file("calendar.csv", calendar)
  write_file("staff.csv", staff)
  write_file("hours.csv", hours)
}

// Returns the days on which February and March close.
pub fn clerks_closings(closing: Int) -> [Int; 2] { [min(closing, 29) - 20, 9 + closing] }

// Names the pay month that has this day.
pub fn clerks_month(day: Int, closing: Int) -> Text {
  "2028-0{2 + clerks_closings(closing).count(closed => closed < day)}"
}

// Nobody has a row before the month, though work was planned for someone.
pub fn starts_late(people: [Person], planned: [DayMinutes], closing: Int, month: Str) -> Bool {
  earlier =
    List.filled_by(period_size, day => day).filter(day => clerks_month(day, closing) < month)
  earlier.all(day => people.all(person => not person.is_employed(day) or person.worked[day] == 0))
    and earlier.any(day => planned[day] > 0 and people.any(person => person.is_employed(day)))
}
