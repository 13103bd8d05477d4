// Reads the staff list, which has a row for each person.
part of input

data StaffRow { employee: EmployeeId, joined: Date?, left: Date? }

StaffRow is csv.Csv

// The timesheet is for the days employed, or none for someone who wasn't employed during the
// period.
pub data Person { joined: Date?, left: Date?, sheet: Timesheet? }

pub data Staff { people: Map<Text, Person> }

// Returns the staff, with no hours recorded yet.
pub fn read_staff(text: Str, agreement: Agreement) -> Staff {
  claim if succeeds { read_every_row<StaffRow>(text) }
  claim if succeeds {
    every employee, person in result.people {
      is_listed(agreement, employee, person.sheet?.span)
        and person.sheet?.span == agreement.days_employed(person.joined, person.left)
    }
  }

  claim if succeeds {
    every csv.LineReader.decode<StaffRow>(_, _) returned row { result.people.has(row.employee) }
  }

  claim if succeeds {
    every _, person in result.people {
      if person.sheet is some(sheet) {
        every minutes in sheet.entries { minutes is none }
      }
    }
  }

  var people = Map<Text, Person>()
  for_each_row<StaffRow>(text, row => {
    if people.has(row.employee) { fail Invalid { message: "{row.employee} is listed twice" } }
    if row.joined is some(joined) and row.left is some(left) and left < joined {
      fail Invalid { message: "{row.employee} left before joining" }
    }

    sheet = agreement.days_employed(row.joined, row.left).map(span => Timesheet(span))
    people[row.employee] = Person { joined: row.joined, left: row.left, sheet }
  })

  Staff { people }
}

// A row that was read from the staff list names this employee, and `employed` is the days that
// `days_employed` gives for that row's dates.
pub spec fn is_listed(agreement: Agreement, employee: Str, employed: Span?) -> Bool {
  any csv.LineReader.decode<StaffRow>(_, _) returned row {
    row.employee == employee
      and employed == agreement.days_employed(joined: row.joined, left: row.left)
  }
}
