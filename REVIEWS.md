# Reviews

## 2027-01-07, of 63ce777
**No bug was found.**

### What was tried
- 2,000 generated plants, against a separate model of the rules in README.md and NOTES.md. About
  half had a valid calendar. They had periods of up to a year, starts on February 29 and on the
  31st, joiners, leavers and any closing day. `check`, `overtime` and `payroll` agreed with it, with
  and without `--detail`, `--month` and `--pay-early`.
- Odd files: doubled, swapped, cut short, linked or piped, in other encodings, and with odd times,
  dates, ids and JSON. Also odd options, the years 0000 and 9999, and a full or closed output.
- A leap year for 40,000 people. With 24:00 on every row of hours, `payroll --pay-early` took about
  2 s and 370 MB, or 7 s and 920 MB with `--detail`.
- The library, added to another project as README.md says, with its example, with refused dates,
  and with a timesheet that spans 9,999 years.

### For the owner to decide
README.md or NOTES.md allows each of these, but each could hurt someone. All were seen with exit
code 0 and no warning. Dates are in 2027.

1. **`--pay-early` pays a leaver later than its ticket says.** This is the open question in
   NOTES.md. Take a period from April 5 to May 16, with three weeks of five 10:00 days and then
   three of five 6:00 days. Someone works to plan and leaves on April 26. With `--closing 25`, the
   ticket gives 24:18 in April and 6:00 in May. The program gives 0:00 and 30:18. Should a leaving
   date that's already on the staff list count, though entering it late would change a closed month?
2. **Changing `--pay-early` within a period loses overtime, or pays it twice.** Someone has 140:00
   to count by April 25, against a limit of 131:25, and works no more before the period ends on the
   27th. April without the option and May with it each pay 0:00 of the 8:35 that's owed. The other
   way round, each pays 8:35. Should `payroll` be told what was paid?
3. **What a correction adds to a closed month isn't paid later.** In example/, closing on the 20th,
   raise Aoki's April 5 from 10:00 to 13:00 after April is paid. April's overtime goes from 5:00 to
   8:00, and May's stays at 2:00. In May's run, only `to_date` shows it.
4. **A file with only the month's hours gives too little.** With example/'s hours from April 21,
   `--closing 20 --month 2027-05` gives Aoki 1:00 in place of 2:00. Should there be a warning when
   nobody has hours in the earlier months?
5. **A file that's cut short can be accepted.** If Baba's row comes last in example/'s staff list
   and loses its leaving date, their overtime goes from 20:00 to 0:00. A last row of hours that's
   cut from `7:30` to `7` is read as 7:00.
6. **A slip in a limit other than the standard hours can hide overtime.** With `max_day` at 18:00 in
   place of 10:00, a week of three 13:00 days is valid, and has 0:00 of overtime in place of 15:00.
7. **Two ids for one person can hide weekly overtime.** In a period of three 40:00 weeks, someone
   works only six 8:00 days in the second. That's 8:00 of overtime under one id, and none if their
   id changes after the third day.
8. **Rest days aren't fully followed.** A period that ends with six workdays and a next one that
   starts with six are both valid, outside any busy season. Work on the weekly day off is regular
   time if the week stays within its limit.
