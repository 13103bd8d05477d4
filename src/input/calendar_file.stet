// Reads the calendar, which has a row for each day of the period.
part of input

data CalendarRow { date: Date, hours: DayHours }

CalendarRow is csv.Csv

pub fn read_calendar(text: Str, take agreement: Agreement) -> Calendar {
  claim if succeeds { result.agreement == old agreement }
  claim if succeeds { read_every_row<CalendarRow>(text) }
  claim if succeeds {
    every csv.LineReader.decode<CalendarRow>(_, _) returned row {
      result.planned.get(row.date.day_number() - result.agreement.period.first) == row.hours.minutes
    }
  }

  claim if succeeds {
    every index in 0..result.planned.size {
      any csv.LineReader.decode<CalendarRow>(_, _) returned row {
        row.date.day_number() == result.agreement.period.first + index
      }
    }
  }

  plan = read_plan(text, agreement.period)
  Calendar(agreement, plan) catch e {
    fail Invalid { message: "{e.date} is missing (list a day off as 0:00)" }
  }
}

fn read_plan(text: Str, period: Span) -> Timesheet {
  claim if succeeds { result.span == period }
  claim if succeeds { read_every_row<CalendarRow>(text) }
  claim if succeeds {
    every csv.LineReader.decode<CalendarRow>(_, _) returned row {
      period.has(row.date.day_number())
        and result.entries[row.date.day_number() - period.first] == row.hours.minutes
    }
  }

  claim if succeeds {
    every index, entry in result.entries {
      entry is none or any csv.LineReader.decode<CalendarRow>(_, _) returned row {
        row.date.day_number() == period.first + index
      }
    }
  }

  var plan = Timesheet(period)
  for_each_row<CalendarRow>(text, row => {
    plan.record(row.date, row.hours.minutes) catch e {
      fail Invalid {
        message: match e {
          :outside_span => "{row.date} is outside the period ({plan.span})"
          :already_recorded => "{row.date} is listed twice"
        },
      }
    }
  })

  plan
}
