// Reads the hours that were worked onto the staff's timesheets.
part of input

data HoursRow { employee: EmployeeId, date: Date, hours: DayHours }

HoursRow is csv.Csv

// Work that fits no timesheet is refused and not skipped, since it would go unpaid.
pub fn Staff.read_hours(edit self, text: Str) {
  claim if succeeds { read_every_row<HoursRow>(text) }
  claim every employee, person in @people {
    (old @people).get(employee) is some(earlier) and has_same_days(person, earlier)
  }

  claim every employee, _ in old @people { @people.has(employee) }

  // Every row is recorded for its employee and date, and nothing else changes.
  claim if succeeds {
    every csv.LineReader.decode<HoursRow>(_, _) returned row {
      @recorded(row.employee, row.date.day_number()) == row.hours.minutes
    }
  }

  claim every employee: Text {
    every day: Int {
      @recorded(employee, day) == (old self).recorded(employee, day)
        or any csv.LineReader.decode<HoursRow>(_, _) returned row {
          row.employee == employee and row.date.day_number() == day
        }
    }
  }

  for_each_row<HoursRow>(text, row => {
    invariant every employee, person in @people {
      (old @people).get(employee) is some(earlier) and has_same_days(person, earlier)
    }

    HoursRow { employee, date, hours } = row
    edit person = @people.get(employee)
      else fail Invalid { message: "{employee} isn't on the staff list" }
    edit sheet = person.sheet
      else fail Invalid { message: "{employee} wasn't employed during the period" }
    sheet.record(date, hours.minutes) catch e {
      fail Invalid {
        message: match e {
          :outside_span => "{date} is outside {employee}'s days in the period ({sheet.span})"
          :already_recorded => "{employee} has two rows for {date}"
        },
      }
    }
  })
}

spec fn has_same_days(person: Person, other: Person) -> Bool {
  person.joined == other.joined
    and person.left == other.left
    and person.sheet?.span == other.sheet?.span
}

pub spec fn Staff.recorded(self, employee: Str, day: Int) -> Int? {
  if @people.get(employee) is some(person)
      and person.sheet is some(sheet)
      and sheet.entries.get(day - sheet.span.first) is some(some(minutes)) {
    minutes
  } else {
    none
  }
}
