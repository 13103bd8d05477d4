// Reads the office's files into the library's types. Each kind of file has a part, and the three
// that are CSV share the last one.
part input/agreement_file, input/calendar_file, input/staff_file, input/hours_file, input/csv_rows

import csv
import json { Json }
import system
import time { Date }
import ./hours { Hours, format_minutes }
import ./workyear/agreement { Agreement, Period }
import ./workyear/calendar { Calendar }
import ./workyear/span { Span }
import ./workyear/timesheet { Timesheet }

// Says what's wrong with a file, and where in it.
pub data Invalid { message: Text }

type DayHours = Hours where it.minutes <= 24 * 60, "can't be more than 24:00"
type EmployeeId = Text where not it.is_blank(), "can't be blank"
