# Notes

## Rules that must always hold
1. A minute that's counted as overtime in one pass is never counted in a later one, and no minute is
   lost: regular time and the three kinds of overtime add up to the time worked.
2. Hours within a valid planned long day aren't daily overtime, and hours within a valid planned
   long week aren't weekly overtime. Someone who's employed for the whole period, and never works
   more than a valid calendar plans, has no overtime at all.
3. Through the library as through the command, a person is averaged over just the days from their
   joining date to their leaving date, including both.
4. Nobody's regular time is more than the agreement allows in a day, in a week or on average,
   whatever the calendar says.
5. A calendar is valid exactly when it keeps every limit of the agreement, so one breach anywhere
   makes all of it invalid.
6. An invalid calendar never gives anyone less overtime in total than a valid one would. It can give
   less weekly or period overtime, where an earlier pass has already taken that time.
7. The command never gives an answer from a standard day over 8:00 or a standard week over 40:00.
8. A person's figures agree, and none is negative. Their pay months add up to their totals, for time
   worked and for each pass. The detail adds up to the totals, or to its pay month's row, pass by
   pass.
9. A closed pay month never changes. Under the same agreement and calendar, no hours, joining or
   leaving after its closing date alter its rows. So `--pay-early` never uses a leaving date that's
   after the closing date.
10. After its header, every line of an accepted calendar, staff list or hours that isn't blank is
    read as one row.
11. The names of the ignored columns never change an answer.

## Other rules

### The calendar
- A period that starts on February 29 may run to February 28.
- Quarters are three months each, counted from the period's first day. If a month has no such day,
  the quarter starts on the first of the next. A long week belongs to the quarter that it starts in.
- A run of workdays that crosses the edge of a busy season has the stricter of the two limits.
- The limits on the plan are never prorated, so a last week of four ten-hour days isn't a long week.

### Overtime
- A week's standard hours aren't prorated for someone who joins or leaves in it. So two spells of
  employment each have a whole week's limit, even in a week that they share.
- A prorated limit is rounded down to a whole minute, which favors the employee. One day of a
  40-hour week is 5:42.
- Working less than planned on one day never cancels another day's daily overtime, nor one week
  another's weekly overtime. Nobody owes time back.
- Someone on the staff list who wasn't employed during the period gets no row.

### Pay months
- In a pay month that two periods share, `to_date` starts again with the new period. The warning of
  two runs comes before any breaches, and is given whether or not the plant has another period.
- Days after the last closing date of 9999 are paid in 10000-01, which `--month` can't name.
- `payroll` doesn't know today's date, so the months that have no hours yet show no work.
- Hours for days after the month that `--month` names are still checked.
- If nobody was employed in the month that `--month` names, only the header is printed.

### Refusals
- If both the standard day and the standard week are over their ceilings, the refusal names the day.
- A record for a day when someone wasn't employed is refused even if it's 0:00, by the library as by
  the command.
- If `settle` has several reasons to fail, it gives the first of them in README.md's order.
- `--month` is compared with the period after the agreement and the calendar are read, and before
  the staff list and the hours. Hours that start too late for it are refused only if nothing else
  is, and even if nobody was employed in that month.

### Files
- A file needs no final newline. A line of only spaces or commas isn't blank, and is refused.
- A line break in a cell is a CR, an LF or both.
- Employee ids are compared and printed exactly as written, except that a `'` is printed before
  whatever a spreadsheet could run as a formula. That may be at the start of an id, or inside it
  after a comma, a semicolon or a tab: `-C` is printed as `'-C`, and `A,-B` as `A,'-B`.
- The output has no byte-order mark, so Excel may garble Japanese names. It may also turn 007 into
  7.
