# Averaged Factory Work Year

This program is for the personnel office of a factory that trades long busy weeks for short quiet
ones. It checks the planned calendar against the limits that the plant and its workers agreed on.
It then finds each person's overtime for each pay month, without counting any minute twice. The
results are times, and not amounts of pay. You can use it as a command or as a library.

Where SPEC.md is silent, the program follows Japan's one-year variable working hours system (Labor
Standards Act, articles 32-4 and 32-4-2), from memory and not from the text. A labor specialist
should confirm the rules here and in NOTES.md before anyone is paid by them.

## Check a calendar
Run `stet build`, which writes the command to tmp/main. Then give `check` an agreement and a
calendar. The ones in example/ average the hours over a *period* of five weeks.

    $ cd example
    $ ../tmp/main check agreement.json calendar.csv
    2027-04-05 to 2027-05-09: valid, with 22 workdays and 192:30 planned of 200:00 allowed

If the calendar breaks the agreement, `check` lists each breach instead.

## Run a pay month
A pay month ends on the `--closing` day, from 1 to 31, or on the month's last day if it has no such
day. It's named for the month that it ends in. Once it has closed, run `payroll` with the staff list
and **all the hours since the period's start.** In the example, Baba leaves after the two busy
weeks, and Chiba joins for the rest.

    $ ../tmp/main payroll agreement.json calendar.csv staff.csv hours.csv --closing 20 --month 2027-04
    employee,month,first,last,worked,daily,weekly,period,overtime,to_date
    Aoki,2027-04,2027-04-05,2027-04-20,121:00,1:00,4:00,0:00,5:00,5:00
    Baba,2027-04,2027-04-05,2027-04-18,100:00,0:00,0:00,20:00,20:00,20:00
    Chiba,2027-04,2027-04-19,2027-04-20,16:00,0:00,0:00,0:00,0:00,0:00
    workyear: pay month 2027-04 has days outside the period, so run it with the other period's files too

The time to pay is `overtime`, which is the sum of `daily`, `weekly` and `period`. `to_date` adds
that of the period's earlier months. The rows are final if the staff list has everyone who joined or
left by the closing date, and the agreement and the calendar stay the same. Without `--month`, each
person has a row for every pay month in which they were employed within the period.

The last line above is a warning on standard error, which only `--month` gives. A run covers one
period, so **a pay month in which a new period starts needs two runs,** one with each period's
files. Give both the same `--closing` and `--month`, and pay each person the sum.

## The input files
Files are UTF-8. Write dates as `2027-04-05`, and times as `8:30` or `8`, with breaks already taken
off. Three of the files are CSV, with their rows and columns in any order. Each column below has to
appear just once, and other columns are ignored.

| File | Columns | What to put in it |
|-|-|-|
| Calendar | `date,hours` | List every day of the period, with `0:00` for a day off. |
| Staff | `employee,joined,left` | Leave a date blank if it's beyond that end of the period. |
| Hours | `employee,date,hours` | Give each person at most one row a day, of up to 24:00. Put a night shift on the day that it starts. |

The agreement is JSON, as in example/agreement.json, and every field is needed.

| Field | Meaning | Usual in Japan |
|-|-|-|
| `period` | The first and last days that hours are averaged over | a year |
| `standard_day`, `standard_week` | The standard hours. The calendar may not average more than the standard week | 8:00, 40:00 |
| `max_day`, `max_week` | The most that may be planned | 10:00, 52:00 |
| `long_week` | A week that plans more than this is long | 48:00 |
| `max_long_weeks_in_a_row`, `max_long_weeks_per_quarter` | Limits on long weeks | 3, 3 |
| `max_workdays` | Workdays in the whole period | 280 in a year |
| `max_workdays_per_week`, `max_workdays_in_a_row` | Limits on workdays | 6, 6 |
| `busy_seasons`, `max_busy_workdays_in_a_row` | Ranges of dates, if any, and the limit on workdays in a row within them | 12 |

The command refuses a period over a year, a `standard_day` over 8:00 or a `standard_week` over
40:00. It doesn't compare the other limits with the law's, or with each other.

## How overtime is found
There are three passes, and each sees only the time that the one before it left.

| Pass | Overtime is the time beyond | It's paid in the month of |
|-|-|-|
| Daily | the standard day, or the planned day if that's longer | its day |
| Weekly | the standard week, or the planned week if that's longer | its week |
| Period | a standard week for each seven days that the person was employed | their last day in the period, even if it's more than they worked in that month |

A week's plan counts only for the days that the person was employed. If the period's last week is
short, as a year's always is, its standard hours are prorated. If the calendar breaks the agreement,
all three passes still run, but every day and week is measured against the standard hours.

If a person's days in a week run past a closing date, the closing month pays what's already over the
limit for staying to the week's end, and the next month pays the rest.

## Limits to know of
- A file that was cut short may be accepted. A missing row of hours means no work, and a missing
  leaving date means that the person stayed.
- `--month` refuses hours in which nobody has a row before that month, if work was planned on an
  earlier day when someone was employed. But one row is enough, even of 0:00, so hours that are
  partly missing can give too little overtime.
- `payroll` keeps no record of what was paid. If a correction adds overtime to a month that's
  already paid, no later month pays it.
- A leaving date that's entered after its month was paid, or a `--closing` that's changed within a
  period, can leave a leaver's settlement unpaid, with no later row to show it.
- Weeks start on the period's first weekday, and no other can be chosen.
- Each id has one spell of employment, and is settled by itself. So someone who comes back needs a
  new id, and someone whose contract is renewed without a break should keep theirs.
- Runs of workdays and of long weeks aren't followed from one period into the next.
- Work on the statutory weekly holiday counts like work on any other day off, so it may be regular
  time.
- No cell of a CSV file may hold a line break, even in the header or an ignored column, since two
  ditto marks (`"`) would swallow rows.

## Other reports and options

### The whole period
`overtime` prints each person's totals for the period.

    $ ../tmp/main overtime agreement.json calendar.csv staff.csv hours.csv
    employee,first,last,worked,regular,daily,weekly,period,overtime
    Aoki,2027-04-05,2027-05-09,207:00,200:00,2:00,4:00,1:00,7:00
    Baba,2027-04-05,2027-04-18,100:00,80:00,0:00,0:00,20:00,20:00
    Chiba,2027-04-19,2027-05-09,92:30,92:30,0:00,0:00,0:00,0:00

### Where the overtime came from
Add `--detail` to `overtime` or `payroll` to list every day, week and period that gives overtime.

    $ ../tmp/main payroll agreement.json calendar.csv staff.csv hours.csv --closing 20 --detail
    employee,month,first,last,pass,counted,limit,earlier,overtime
    Aoki,2027-04,2027-04-06,2027-04-06,daily,11:00,10:00,0:00,1:00
    Aoki,2027-04,2027-04-05,2027-04-11,weekly,54:00,50:00,0:00,4:00
    Aoki,2027-05,2027-04-26,2027-04-26,daily,9:00,8:00,0:00,1:00
    Aoki,2027-05,2027-04-05,2027-05-09,period,201:00,200:00,0:00,1:00
    Baba,2027-04,2027-04-05,2027-04-18,period,100:00,80:00,0:00,20:00

If a closing date splits a week, that month's row ends on the closing date, and the next month's has
all of the person's days in the week. `earlier` is what earlier months paid for the same week or
period.

### Paying period overtime early
Add `--pay-early` to `payroll` to pay period overtime as soon as the limit is passed. Each month
that closes before a person's last day counts their time in the weeks that have ended, less daily
and weekly overtime. It pays whatever is newly over their limit for staying to the period's end,
even if the staff list has them leaving sooner. Their last month uses their own limit and pays the
rest, so the totals are the same.

In example/pay-early/, the limit is 131:25, and Aoki has 140:00 to count by April 25.

    $ cd pay-early
    $ ../../tmp/main payroll agreement.json calendar.csv staff.csv hours.csv --closing 25 --pay-early
    employee,month,first,last,worked,daily,weekly,period,overtime,to_date
    Aoki,2027-04,2027-04-05,2027-04-25,144:00,1:00,3:00,8:35,12:35,12:35
    Aoki,2027-05,2027-04-26,2027-04-27,14:00,0:00,2:35,11:25,14:00,26:35

With `--detail`, a month that pays early has a period row that ends with the last week counted.

**Make the same choice in every run of a period.** Each run takes the earlier months to have been
paid in its own way, so adding the option late can leave some overtime unpaid, and dropping it can
pay some twice.

## Exit codes
| Code | Meaning |
|-|-|
| 0 | The calendar is valid. |
| 1 | The calendar isn't valid. `overtime` and `payroll` still print their table, and list the breaches on standard error. |
| 2 | A file or an option was refused. That includes any option that's given twice, and a `--month` that has no day of the period. |
| 3 | The output couldn't be written. If that's because a pipe was closed, the code is 141. |

## The library
The library is in src/workyear. It does no input or output, counts in minutes, and takes any
standard hours. To use it in another project, run `stet add THIS_FOLDER/src/workyear plant/overtime`
there. Then import `plant/overtime`, and its other modules as in
`import plant/overtime/calendar { Calendar }`.

Record each day's plan in a `Timesheet` for the `Agreement`'s period, and make a
`Calendar(agreement, plan)`. Its `breaches()` lists what it breaks. Then call `overtime.settle` with
each person's timesheet, which may span any days, and their joining and leaving dates, either of
which may be `none`. This example is from src/workyear/example.tests:

```stet
fn leavers_overtime(calendar: Calendar, left: Date, worked: [(Date, DayMinutes)]) -> Int {
  var sheet = Timesheet(calendar.agreement.period)
  for (day, minutes) in worked { sheet.record(day, minutes) }
  overtime.settle(calendar, sheet, joined: none, left: left).overtime()
}
```

`settle` returns a `Statement`, with a tally for each day employed, each week and the period. Or it
fails with a `SettleError`, which is `left_before_joining`, `not_employed` in the period, or
`work_outside` the days employed, with the first such date.

For pay months, call `payroll.settle(calendar, sheet, joined, left, closing)`, and add
`pay_early: true` to pay early. It fails in the same ways, and returns a `Payslip` for each month,
earliest first. A payslip has the table's figures, and a `Share` of each of its days and weeks. The
last one has a share of the period too. When paying early, so does an earlier one, once one of the
person's weeks has ended.

## What's proved
`stet prove` shows that these hold for every call that returns. The library's rules are written out
in src/workyear/spec, where nothing runs.

- **Calendars.** A calendar has no breaches exactly when it keeps every limit of the agreement. Just
  the real breaches are listed, once each and in order, with the right dates and figures.
- **Overtime.** Each pass finds what "How overtime is found" says, and no minute is counted twice or
  lost. A person is averaged over exactly their days of employment in the period. `settle` fails
  just when there are none, or another day has a record.
- **Planned hours.** Hours within a valid calendar's plan for a day aren't daily overtime, and
  likewise for a week. No calendar makes regular time more than the agreement allows, and an invalid
  one never gives less overtime in total than another with the same period and standard hours.
- **Pay months.** Each day employed is in the right pay month, and each month pays what this page
  says, early or not. The months add up to the totals, and no figure is negative. No hours, joining
  or leaving after a closing date change that month. This holds across monthly runs only if they
  have the same agreement, calendar, closing day and choice of paying early, and nothing in a closed
  month is corrected.
- **The command.** In files that it accepts, no row is skipped, and the parsed agreement and hours
  reach the library unchanged. It never uses standard hours over 8:00 or 40:00. Everyone who was
  employed is settled over their own days and hours, with the options given. Their rows are made
  with the library's dates and figures, apart from the columns that are named below as only tested.

## What's only tested
`stet test --scripts` runs the tests, along with this page's examples and a year for 4,000 people.
The command's tests are in src/main.tests and src/command_tests.

- Opening files, splitting lines into cells, ignoring other columns and accepting good files are
  tested with good, mistaken, damaged and generated input.
- Printing each row once and in order is tested against a model, in src/workyear/clerk.tests, that
  files one minute at a time. So are the `first`, `last`, `worked`, `regular` and `overtime` columns
  of `overtime`'s totals.
- The refusals of options and of hours that start too late, the choice of `SettleError`, the
  warnings and the exit codes are only tested. So are all that `check` prints, the column headings,
  and how dates and times are written.

Indexes, ranges and sums that aren't proved safe are checked at run time, as is the rule that
`settle` refuses nobody in the files that the command has accepted.
