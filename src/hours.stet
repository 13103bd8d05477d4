// Lengths of time as the office writes them, such as 8:30.

pub data Hours { minutes: Size }

pub Hours is Shown {
  fn text(self) -> Text { "{@minutes / 60}:{(@minutes % 60).zero_pad(2)}" }
}

pub Hours is FromText {
  misfit = "must be hours and minutes, such as 8:30"

  // Whole hours may leave out the minutes. Decimals are refused, since 7.30 could mean 7:30 or
  // 7:18.
  fn read(text: Str) -> Hours? {
    (before, after) = text.cut(':')
    minutes_text = after else "00"
    hours = try Size.of(try before.parse_digits(10))
    minutes = try minutes_text.parse_digits(10)
    if minutes_text.size != 2 or minutes >= 60 { return none }

    Hours { minutes: try Size.of(hours * 60 + Int(minutes)) }
  }
}

pub fn format_minutes(minutes: Size) -> Text { "{Hours { minutes }}" }

expect format_minutes(0) == "0:00"
expect format_minutes(125_142) == "2085:42"
expect Hours.read("08:05") == Hours { minutes: 485 }
expect Hours.read("8") == Hours { minutes: 480 }

test "anything else is refused" {
  text = each(
    "",
    ":30",
    "8:",
    "8:5",
    "8:60",
    "8:005",
    "-1:00",
    "+8",
    "7.5",
    "8:00:00",
    "72057594037927936",
    "9".repeat(30),
  )
  expect Hours.read(text) is none
}

test "what's printed reads back" (hours: Hours) { expect Hours.read("{hours}") == hours }
