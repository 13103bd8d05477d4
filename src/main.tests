// Tests how the command takes its options, opens its files and ends. The tests of each subcommand
// and each kind of file are in command_tests/.
import server/scenarios { read_file_bytes, run_command, start_command, write_file }
import ./command_tests/office {
  check_command, example_agreement, example_calendar, overtime_command, payroll_command, refusal,
  with_example,
}

test "a missing or bad closing day is refused" with scenarios {
  option = each(
    "",
    " --closing",
    " --closing 0",
    " --closing 32",
    " --closing -1",
    " --closing 2.5",
    " --closing last",
  )
  with_example(() => {
    outcome = run_command("{payroll_command}{option}")
    expect (outcome.exit_code, outcome.stdout) == (2, "")
    expect outcome.stderr.lines()[0].contains("--closing")
  })
}

test "a malformed month is refused" with scenarios {
  month =
    each("", "2027", "2027-4", "2027-00", "2027-13", "27-04", "2027/04", "2027-04-20", "+027-04")
  with_example(() => {
    expect run_command("{payroll_command} --closing 20 --month={month}")
      == refusal("--month has to be a month, such as 2027-05 (see --help)")
  })
}

test "a second month or closing day is refused, even with the same value" with scenarios {
  (options, repeated) = each(
    ("--closing 20 --month 2027-04 --month 2027-05", "--month"),
    ("--month=2027-04 --closing 20 --month 2027-04", "--month"),
    ("--closing 15 --closing 20", "--closing"),
    ("--closing 20 --month 2027-04 --closing=20", "--closing"),
  )
  with_example(() => {
    expect run_command("{payroll_command} {options}")
      == refusal("{repeated} was given twice (see --help)")
  })
}

test "a missing file is refused" with scenarios {
  with_example(() => {
    expect run_command("check agreement.json x") == refusal("x: no such file or folder")
  })
}

test "files saved on Windows are read" with scenarios {
  with_example(() => {
    expected = run_command(check_command)
    write_file("agreement.json", "\u{feff}{example_agreement.replace("\n", "\r\n")}")
    write_file("calendar.csv", "\u{feff}{example_calendar.replace("\n", "\r\n")}")
    expect run_command(check_command) == expected
  })
}

// Changes one byte of one of the example's files, or cuts the file short there.
test "a damaged file is read or refused, and never crashes the command" (
  file: u8,
  position: u16,
  new_byte: u8?,
) with scenarios {
  name = ["agreement.json", "calendar.csv", "staff.csv", "hours.csv"][file % 4]
  with_example(() => {
    var contents = read_file_bytes(name) else panic("the example has that file")
    index = Int(position) % contents.size
    if new_byte is some(byte) { contents[index] = byte } else { contents.truncate(index) }
    write_file(name, contents)

    outcome = run_command(overtime_command)
    expect outcome.exit_code <= 2
    expect outcome.stdout.is_empty() == (outcome.exit_code == 2)
    expect outcome.stderr.is_empty() == (outcome.exit_code == 0)
  })
}

test "a reader that goes away ends the tool with 141" with scenarios {
  with_example(() => {
    process = start_command(check_command)
    process.close_output()
    expect process.wait_for_exit(1m) == 141
  })
}
