# Averaged Factory Work Year

A library, with a small command, for a factory calendar that trades long busy weeks for short quiet
ones. It checks the calendar against the agreement's limits, and then finds each person's overtime
in three passes. Each pass sees only the time that the one before it left.

| Pass | Overtime is the time beyond |
|-|-|
| Daily | the standard day, or the planned day if that's longer |
| Weekly | the standard week, or the planned week if that's longer |
| Period | a standard week for each seven days that the person was employed |

A week's plan counts only for the days that the person was employed. If the period's last week is
short, as a year's always is, its standard hours are prorated. If the calendar breaks the agreement,
its long days and weeks count for nothing. The results are times, and not pay.

Where SPEC.md is silent, the program follows Japan's one-year variable working hours system (Labor
Standards Act, articles 32-4 and 32-4-2), from memory and not from the text. A labor specialist
should confirm the rules here and in NOTES.md before anyone is paid by them.

## Limits to know of
- The period is at most a year.
- Weeks start on the period's first weekday, and no other can be chosen.
- Each id has one spell of employment, and two ids never share a weekly limit. So someone whose
  contract is renewed without a break should keep one id.
- A leaving date that's entered after its month was paid, or a `--closing` that's changed within a
  period, can leave a leaver's settlement unpaid, with no later row to show it.
- Runs of workdays and of long weeks aren't followed from one period into the next.
- A file is read as it stands, so one that was cut short may be accepted. Missing hours count as no
  work, and a missing leaving date means that the person stayed.
- `--month` refuses hours that leave out all of the earlier months. Hours that are only partly
  missing still count as no work.
- No cell of a CSV file may hold a line break, even in the header or an ignored column, since two
  ditto marks (`"`) would swallow rows. So a real note of two lines is refused too.
- Work on the statutory weekly holiday isn't marked, and may count as regular time.

## The command
`stet build` writes the command to tmp/main. The example is a period of five weeks, in which Baba
leaves after the two busy ones and Chiba joins for the rest.

    $ cd example
    $ ../tmp/main check agreement.json calendar.csv
    2027-04-05 to 2027-05-09: valid, with 22 workdays and 192:30 planned of 200:00 allowed

    $ ../tmp/main overtime agreement.json calendar.csv staff.csv hours.csv
    employee,first,last,worked,regular,daily,weekly,period,overtime
    Aoki,2027-04-05,2027-05-09,207:00,200:00,2:00,4:00,1:00,7:00
    Baba,2027-04-05,2027-04-18,100:00,80:00,0:00,0:00,20:00,20:00
    Chiba,2027-04-19,2027-05-09,92:30,92:30,0:00,0:00,0:00,0:00

Add `--detail` to `overtime` to list every day, week and period that has overtime, and no other. A
person's rows for each pass add up to that column of the totals.

The exit code is 0 if the calendar is valid, 1 if it isn't, 2 if the input was refused, and 3 if the
output couldn't be written, or 141 if that's because a pipe was closed. With an invalid calendar,
`check` lists the breaches, and `overtime` and `payroll` print their table and list them on standard
error.

### A monthly run
`payroll` gives the same overtime by pay month. A pay month ends on the `--closing` day, from 1 to
31, or on the month's last day if it has no such day, and is named for that month. After each
closing, run it with the hours so far:

    $ ../tmp/main payroll agreement.json calendar.csv staff.csv hours.csv --closing 20 --month 2027-04
    employee,month,first,last,worked,daily,weekly,period,overtime,to_date
    Aoki,2027-04,2027-04-05,2027-04-20,121:00,1:00,4:00,0:00,5:00,5:00
    Baba,2027-04,2027-04-05,2027-04-18,100:00,0:00,0:00,20:00,20:00,20:00
    Chiba,2027-04,2027-04-19,2027-04-20,16:00,0:00,0:00,0:00,0:00,0:00
    workyear: pay month 2027-04 has days outside the period, so run it with the other period's files too

**The hours must cover the period from its start, and not just the month.** With `--month`, they're
refused if nobody has a row before that month, though the calendar plans work on an earlier day when
someone was employed. One row is enough, even of 0:00. So hours that are only partly missing still
count as no work, and can give too little weekly and period overtime and too little `to_date`.

The staff list must also have everyone who joined or left by the closing date. Then the month's rows
are final, as long as the agreement and the calendar stay the same. Hours for later days are
checked, but don't change them.

Without `--month`, each person has a row for every pay month in which they were employed within the
period. `to_date` is their overtime in that month and the period's earlier ones.

| Overtime | Is paid in |
|-|-|
| Daily | the month of its day |
| Weekly | the month of its week. If the person's days in it run past a closing date, the closing month pays what's already over the limit for staying to the week's end, and the next pays the rest |
| Period | the month of their leaving date, or of the period's last day if that's earlier, even if it's more than they worked in that month. `--pay-early`, below, can pay some sooner |

Add `--detail`, with or without `--month`, to list every day, week and period that gives a month
some overtime. In a split week, the closing month's row ends on the closing date. The next month's
is for all of the person's days in the week, and `earlier` is what the closing month paid for it.

    $ ../tmp/main payroll agreement.json calendar.csv staff.csv hours.csv --closing 20 --month 2027-05 --detail
    employee,month,first,last,pass,counted,limit,earlier,overtime
    Aoki,2027-05,2027-04-26,2027-04-26,daily,9:00,8:00,0:00,1:00
    Aoki,2027-05,2027-04-05,2027-05-09,period,201:00,200:00,0:00,1:00
    workyear: pay month 2027-05 has days outside the period, so run it with the other period's files too

A missing or bad `--closing` is refused, and so is a `--month` that's malformed or has no day of the
period. Any option that's given twice is refused, even with the same value.

### A month that two periods share
A run covers one period, so **a pay month in which a new period starts needs two runs:** one with
the old period's agreement, calendar and hours, and one with the new period's. Give both the same
`--closing` and `--month`, and pay each person the sum.

Take a year from April 1 and `--closing 20`. The old year's run of 2028-04 has March 21 to 31, with
the period overtime that was left for the year's end. The new year's has April 1 to 20.

If the month that `--month` names has days before or after the period, the run prints its table and
adds this line on standard error, with no change to the exit code:

    workyear: pay month 2028-04 has days outside the period, so run it with the other period's files too

Both of example/'s months get that line. A run without `--month` never does.

### Paying period overtime early
Add `--pay-early` to `payroll` to pay period overtime as soon as the limit is passed. Each month
that closes before a person's last day counts their time in the weeks that have ended, less those
weeks' daily and weekly overtime. It pays what's over their limit for the period, less what earlier
months paid. The month of their last day pays the rest, so the totals are the same.

In example/pay-early/, the period runs from April 5 to 27, so its
limit is 131:25, and Aoki has 140:00 to count by April 25 and 11:25 more after it:

    $ cd pay-early
    $ ../../tmp/main payroll agreement.json calendar.csv staff.csv hours.csv --closing 25 --pay-early
    employee,month,first,last,worked,daily,weekly,period,overtime,to_date
    Aoki,2027-04,2027-04-05,2027-04-25,144:00,1:00,3:00,8:35,12:35,12:35
    Aoki,2027-05,2027-04-26,2027-04-27,14:00,0:00,2:35,11:25,14:00,26:35

In `--detail`, a month that pays early has a period row that ends with the last week counted, and
`earlier` is the period overtime that earlier months paid. Aoki's period rows are:

    Aoki,2027-04,2027-04-05,2027-04-25,period,140:00,131:25,0:00,8:35
    Aoki,2027-05,2027-04-05,2027-04-27,period,151:25,131:25,8:35,11:25

**Until the month of their last day, the limit is for staying to the period's end,** even if the
staff list has an earlier leaving date. Otherwise entering that date would change a month that has
closed. A leaver's last month uses their own limit, and pays the difference.

**Make the same choice in every run of a period.** Earlier months are worked out again each time,
and not remembered. So adding the option late can leave some overtime unpaid, and dropping it can
pay some twice.

### The files
Files are UTF-8, and rows and columns may be in any order. Each of the columns below has to appear
just once, and other columns are ignored, whatever their names. Write dates as `2027-04-05`, and
times as `8:30` or `8`, with breaks already taken off.

| File | Columns | |
|-|-|-|
| Calendar | `date,hours` | Every day of the period, with `0:00` for a day off. |
| Staff | `employee,joined,left` | Leave a date blank if it's beyond that end of the period. |
| Hours | `employee,date,hours` | At most one row for each person and day, of up to 24:00. No row means no work. Put a night shift on the day that it starts. |

The agreement is JSON, as in example/agreement.json, and every field is needed. The command refuses
a `standard_day` over 8:00 or a `standard_week` over 40:00. The other limits are taken as given, and
aren't compared with the law's or with each other. The library takes any standard hours.

| Field | Meaning | Usual in Japan |
|-|-|-|
| `period` | The first and last days of the averaging period | a year |
| `standard_day`, `standard_week` | Where overtime starts, unless more is planned. The calendar may not average more than the standard week | 8:00, 40:00 |
| `max_day`, `max_week` | The most that may be planned | 10:00, 52:00 |
| `long_week` | A week that plans more than this is long | 48:00 |
| `max_long_weeks_in_a_row`, `max_long_weeks_per_quarter` | Limits on long weeks | 3, 3 |
| `max_workdays` | Workdays in the whole period | 280 in a year |
| `max_workdays_per_week`, `max_workdays_in_a_row` | Limits on workdays | 6, 6 |
| `busy_seasons`, `max_busy_workdays_in_a_row` | Ranges of dates, if any, and the limit on workdays in a row within them | 12 |

## The library
It's in src/workyear, does no input or output, and counts in minutes. Record each day's plan in a
`Timesheet` for the `Agreement`'s period, and make a `Calendar(agreement, plan)`. Its `breaches()`
lists what it breaks. Then call `overtime.settle` with each person's timesheet and their joining and
leaving dates, either of which may be `none`. It finds the days employed, whatever days the
timesheet spans, and returns a `Statement` with a tally for each of them, each week and the period.
Or it fails with a `SettleError`, which is `left_before_joining`, `not_employed` in the period, or
`work_outside` the days employed, with the first such date.

For the figures by pay month, call `payroll.settle` with the same arguments and the closing day. It
fails in the same ways, and returns a `Payslip` for each month, earliest first. A payslip has the
table's figures, and a `Share` of each of its days and weeks. The last one has the period's too.
The shares that have overtime are the rows of `--detail`. For `--pay-early`, call
`payroll.settle(calendar, sheet, joined, left, closing, pay_early: true)`. An earlier payslip then
has a share of the period too, once one of the person's weeks has ended.

To use it in another project, run `stet add THIS_FOLDER/src/workyear plant/overtime` there. Then
import `plant/overtime`, and its other modules as in `import plant/overtime/calendar { Calendar }`.

```stet
fn leavers_overtime(calendar: Calendar, left: Date, worked: [(Date, DayMinutes)]) -> Int {
  var sheet = Timesheet(calendar.agreement.period)
  for (day, minutes) in worked { sheet.record(day, minutes) }
  overtime.settle(calendar, sheet, joined: none, left: left).overtime()
}
```

## What's proved
These hold for every call that returns. The first three groups are about the library's answers, and
the last says how far the proofs follow them through the command.

**Of the calendar.** The definitions are in validity.stet, listing.stet and month_boundaries.stet,
in src/workyear/spec.
- A calendar has no breaches exactly when it keeps every limit of the agreement.
- Every breach is listed once, by rule and then by date, with the right dates and figures, and
  nothing else is listed. A run that's too long is one breach, for the whole run.
- Quarters and the limit of a year are as NOTES.md gives them, whichever day the period starts on.

**Of overtime.** The definitions are in src/workyear/spec/overtime_rules.stet.
- Each pass uses the limit that's described at the top of this page, on only the time that the pass
  before it left, and each of the three totals is from its own pass.
- No minute is counted twice or lost: regular time and the three kinds of overtime add up to the
  time on the timesheet.
- Hours within a valid calendar's plan for a day aren't daily overtime, and those within its plan
  for the days of a week that the person was employed aren't weekly overtime.
- A person is averaged over exactly the period's days from their joining date to their leaving date.
  `settle` fails just when there are no such days, or the timesheet has a record for some other day.
  Which `SettleError` it gives is only tested.
- Whatever the calendar says, a day's or a week's regular time is at most the agreement's maximum,
  or its standard if that's longer. Regular time never averages more than the standard week.
- Someone who's employed for the whole period, and on no day works more than a valid calendar plans,
  has no overtime.
- For the same timesheet and dates, an invalid calendar never gives less overtime in total than any
  other calendar with the same period and standard hours.

**Of pay months.** The definitions are in payroll_rules.stet and month_boundaries.stet, in
src/workyear/spec. These rules are about the months that a run works out, and not what was really paid.
They carry over to a series of monthly runs only if all have the same agreement, calendar, closing
day and choice of paying early, and nothing up to a past closing date is corrected. If a correction
adds overtime to a month that's already paid, no later month pays it.
- `payroll.settle` fails just when `overtime.settle` does. Otherwise each day employed is on one
  payslip, in order. They're divided at the closing dates and nowhere else, and each is for the
  month that it closes in.
- Each month pays the overtime that the table in "A monthly run" gives it, and `to_date` is the sum
  of the months so far. Paying early changes only period overtime, as "Paying period overtime early"
  says.
- A closed month never changes: no hours, joining or leaving after its closing date alter its
  payslip.
- Paid early or not, a person's months add up to their totals, for time worked and for each pass,
  and no figure is negative.
- The months so far never pay more period overtime than the person turns out to be owed. In a
  period row, `earlier` is the period overtime of the months before it.

**Of the command.** The claims are in input.stet, main.stet and report.stet, in src. They cover
only files that are accepted, from the point where they've been parsed to the point where each
output row is made. That those rows are then printed, once each and in order, is only tested. So are
the printed verdict on the calendar, the printed breaches and the exit code.
- Each limit, the period and every busy season in the agreement file reach the library unchanged.
- No calendar is judged, and nobody is settled, by a standard day over 8:00 or a standard week over
  40:00.
- Every line of the calendar, the staff list and the hours is parsed, and each file gives as many
  rows as it has lines after the header that aren't blank. Splitting a line into its cells is only
  tested.
- Each day of the calendar has the hours of the row for that date.
- Each row of hours is put on that person's timesheet for that date, and no other time is.
- Everyone who was employed during the period is settled, from their own filled timesheet and under
  the calendar that was read.
- Each of them is averaged over the period's days between the dates in their own row of the staff
  list, at the agreement file's standard week.
- `overtime` makes a row of totals for each of them, with the right `daily`, `weekly` and `period`.
  Copying the library's dates and other totals into that row, including `overtime`, is only tested.
- `overtime --detail` instead makes a row for every day, week and period that has overtime, and no
  other, with the right dates and figures. These add up to the totals, pass by pass.
- `payroll` uses the closing day that was given, and pays early exactly when asked to. It makes a
  row for each of a person's months, or just the one that `--month` names, with the right dates and
  figures.
- `payroll --detail` instead makes a row for every day, week and period that gives such a month some
  overtime, and no other, with the right dates and figures. These add up to the month's row, pass by
  pass.

## What's only tested
- Opening and parsing the files, and that good files are accepted. These are tested with good,
  mistaken and damaged input, and the refusal of line breaks with generated notes.
- That the names of the ignored columns never change an answer, with generated headers.
- That each person's rows are printed, once and in order. The command's whole output, with and
  without `--detail`, is compared with a model that files one minute at a time, for generated staff
  and standard hours, and for every joining and leaving date in and around a short period. The
  printed detail is also added up and compared with the printed totals. The library's passes and
  refusals are compared with a model too.
- The same for `payroll`, with and without `--month` and `--pay-early`, and for any closing day. Its
  printed months are added up and compared with `overtime`'s totals, and its printed detail with its
  months.
- Which `--closing` and `--month` options are refused.
- That `--month` refuses just the hours that start too late, for generated staff and calendars.
- Which months get the warning of two runs, for periods that start and end around a closing date.
- How dates, months and times are written, the column headings, all that `check` prints, the warning
  of an invalid calendar, and the exit codes, by examples. One has a whole year of breaches, and a
  script runs a whole year for 4,000 people.

Indexes, ranges and sums that aren't proved safe are checked at run time, as is the rule that
`settle` refuses nobody in the files that the command has accepted.
