# Reviews
Each review describes the commit that it names. A ticket has since settled the bug and items 1, 3
and 5 in the review of 7500e41, and items 1 and 4 in that of 63ce777.

## 2027-01-07, of 7500e41
This looked where the review of 63ce777, below, didn't. **It found one small bug, in which a good
file is refused.** It found no mistake in the overtime for the rows that were read.

### Bug: a file is refused if two of its other columns share a name
- **Input:** `overtime` on example/, with this as the hours. A time clock might write it so.

      employee,date,in,out,in,out,hours
      Aoki,2027-04-06,8:00,12:00,13:00,20:00,11:00

- **Right answer:** Aoki has 11:00 worked and 1:00 of daily overtime, and the exit code is 0.
  README.md says "Other columns are ignored", and each column that's needed is there just once.
  That's the answer if the second pair is named `in2,out2`.
- **What it did:** it printed no table, said `two columns have the same name, on line 1` without
  naming them, and exited with 2. Two `note` columns in the calendar or the staff list do the same.

### What was tried
- 200 plants run as the office would: 2,228 monthly runs, each with only the hours, joiners and
  leavers known at its closing date, and half with `--pay-early`. People joined and left within two
  days of a closing. The months matched one run at the period's end, and added up to `overtime`.
- The same calendars with eight limits set to just what was planned, which was valid, and then each
  a minute or a count lower, which wasn't. Also busy seasons that touch, or lie outside the period.
- Quotes, line breaks and look-alike names in other columns, rows of totals, stand-ins for a blank
  date such as `NULL`, ids that look like formulas, and the program's own output as its input.
- A reader and a writer that stall for two minutes, signals, a size limit on the output, a file
  replaced during a run, Japanese file names and other time zones.
- A year for 4,000 people with shuffled rows, 200 more columns, 500,000 former staff or 366 busy
  seasons. Each took under 2 s.
- The library with standard hours from 0:00 to the whole day and week, and every closing day,
  against a separate model. Also all 23 of the owner's cases, through the built command.

### For the owner to decide
These are new, and the eight below still stand. All were seen with exit code 0 and no warning.
Dates are in 2027 unless a year is given.

1. **Two lone `"` marks in an ignored column can swallow rows of hours.** Add a `note` column to
   example/'s hours, and type a ditto mark, `"`, on Aoki's April 6 and 7. April 7 is lost, and their
   overtime goes from 7:00 to 2:00. It isn't called a bug, since CSV reads the marks as one cell
   of two lines. Should a cell with a line break be refused, or warned of?
2. **A leaving date that's entered late loses the whole settlement.** In example/, closing on the
   20th, leave Baba's date blank for April's run, and enter April 18 before May's. April pays them
   0:00 and May has no row for them, so their 20:00 is never paid. Unlike item 3 below, not even
   `to_date` shows it. Changing `--closing` from 15 in April to 20 in May loses it too. Should
   `payroll` be told what was paid?
3. **The pay month in which a new period starts needs two runs, and README.md doesn't say so.**
   Take a year from April 1, with 26 weeks of five 9:00 days and then 26 of five 7:00 days, and
   someone who works 8:00 on the short days. With `--closing 20`, their 118:35 of period overtime is
   in 2028-04, under the old year's files. An office that runs that month with just the new year's
   files gets 0:00. Should a run say when its month has days outside the period?
4. **The plant's own week can't be given.** Plan and work six 10:00 days from Monday, April 5, and
   nothing else. In a period from Thursday, April 1 to April 21, they fall in two weeks, so the
   calendar is valid and there's no overtime. From Monday, March 29 to April 18, they break the
   52:00 limit and give 20:00. Do the plant's weeks start on the period's first weekday?
5. **If an option is given twice, the last one wins.** In example/, `--closing 20 --month 2027-04
   --month 2027-05` prints only May, and so leaves out Baba's 20:00. Should it be refused?

## 2027-01-07, of 63ce777
**No bug was found.**

### What was tried
- 2,000 generated plants, against a separate model of the rules in README.md and NOTES.md. About
  half had a valid calendar. They had periods of up to a year, starts on February 29 and on the
  31st, joiners, leavers and any closing day. `check`, `overtime` and `payroll` agreed with it, with
  and without `--detail`, `--month` and `--pay-early`.
- Odd files: doubled, swapped, cut short, linked or piped, in other encodings, and with odd times,
  dates, ids and JSON. Also odd options, the years 0000 and 9999, and a full or closed output.
- A leap year for 40,000 people. With 24:00 on every row of hours, `payroll --pay-early` took about
  2 s and 370 MB, or 7 s and 920 MB with `--detail`.
- The library, added to another project as README.md says, with its example, with refused dates,
  and with a timesheet that spans 9,999 years.

### For the owner to decide
README.md or NOTES.md allows each of these, but each could hurt someone. All were seen with exit
code 0 and no warning. Dates are in 2027.

1. **`--pay-early` pays a leaver later than its ticket says.** This is the open question in
   NOTES.md. Take a period from April 5 to May 16, with three weeks of five 10:00 days and then
   three of five 6:00 days. Someone works to plan and leaves on April 26. With `--closing 25`, the
   ticket gives 24:18 in April and 6:00 in May. The program gives 0:00 and 30:18. Should a leaving
   date that's already on the staff list count, though entering it late would change a closed month?
2. **Changing `--pay-early` within a period loses overtime, or pays it twice.** Someone has 140:00
   to count by April 25, against a limit of 131:25, and works no more before the period ends on the
   27th. April without the option and May with it each pay 0:00 of the 8:35 that's owed. The other
   way round, each pays 8:35. Should `payroll` be told what was paid?
3. **What a correction adds to a closed month isn't paid later.** In example/, closing on the 20th,
   raise Aoki's April 5 from 10:00 to 13:00 after April is paid. April's overtime goes from 5:00 to
   8:00, and May's stays at 2:00. In May's run, only `to_date` shows it.
4. **A file with only the month's hours gives too little.** With example/'s hours from April 21,
   `--closing 20 --month 2027-05` gives Aoki 1:00 in place of 2:00. Should there be a warning when
   nobody has hours in the earlier months?
5. **A file that's cut short can be accepted.** If Baba's row comes last in example/'s staff list
   and loses its leaving date, their overtime goes from 20:00 to 0:00. A last row of hours that's
   cut from `7:30` to `7` is read as 7:00.
6. **A slip in a limit other than the standard hours can hide overtime.** With `max_day` at 18:00 in
   place of 10:00, a week of three 13:00 days is valid, and has 0:00 of overtime in place of 15:00.
7. **Two ids for one person can hide weekly overtime.** In a period of three 40:00 weeks, someone
   works only six 8:00 days in the second. That's 8:00 of overtime under one id, and none if their
   id changes after the third day.
8. **Rest days aren't fully followed.** A period that ends with six workdays and a next one that
   starts with six are both valid, outside any busy season. Work on the weekly day off is regular
   time if the week stays within its limit.
