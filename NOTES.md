# Notes

## Open questions about the spec
The spec is a short brief. Where it's silent, the program follows Japan's one-year variable working
hours system (Labor Standards Act, articles 32-4 and 32-4-2), from memory and not from the text. A
labor specialist should confirm the rules below before anyone is paid by them.

## Rules that must always hold
1. A minute that's counted as overtime in one pass is never counted in a later one, and no minute is
   lost: regular time and the three kinds of overtime add up to the time worked.
2. Hours within a valid planned long day aren't daily overtime, and hours within a valid planned long
   week aren't weekly overtime.
3. Through the library as through the command, a person is averaged over just the days from their
   joining date to their leaving date.
4. Nobody's regular time is more than the agreement allows in a day, in a week or on average,
   whatever the calendar says.
5. A calendar is valid exactly when it keeps every limit of the agreement.
6. Someone who works the whole period, and never more than a valid calendar plans, has no overtime.
7. An invalid calendar never gives anyone less overtime in total than a valid one would. It can give
   less weekly or period overtime, where an earlier pass has already taken that time.
8. The command never gives an answer from a standard day over 8:00 or a standard week over 40:00.
9. For every person, the detail adds up to the totals, pass by pass.
10. A closed pay month never changes. Under the same agreement and calendar, no hours, joining or
    leaving after its closing date alter its rows.
11. A person's pay months add up to their totals, for time worked and for each pass, and no figure
    is negative.
12. A pay month's detail adds up to its row, pass by pass.
13. After its header, every line of an accepted calendar, staff list or hours that isn't blank is
    read as one row.
14. The names of the ignored columns never change an answer.
15. `--pay-early` never uses a leaving date that's after the closing date.

## Other rules
- If both the standard day and the standard week are over their ceilings, the refusal names the day.
- The period is at most a year. One that starts on February 29 may run to February 28.
- Weeks are seven days each, counted from the period's first day.
- Quarters are three months each, counted from the period's first day. If a month has no such day,
  the quarter starts on the first of the next. A long week belongs to the quarter that it starts in.
- One breach anywhere makes the whole calendar invalid. All three passes still run, and every day
  and week is measured against the standard hours.
- A run of workdays that crosses the edge of a busy season has the stricter of the two limits.
- Each calendar is checked alone, so no run of workdays or long weeks continues into the next
  period.
- If the period's last week is short, its standard hours are prorated (one day of a 40-hour week is
  5:42). A week in which someone joins or leaves isn't. In both, only the hours planned for the days
  that they were employed can raise the limit.
- The limits on the plan are never prorated, so a last week of four ten-hour days isn't a long week.
- A prorated limit is rounded down to a whole minute, which favors the employee.
- Work on the statutory weekly holiday counts like work on any other day off.
- Each id has one spell of employment. A second spell needs its own id, and is settled by itself,
  with a whole week's limit even in a week that the two share.
- Joining and leaving dates are both days of employment.
- A record for a day when someone wasn't employed is refused even if it's 0:00, by the library as by
  the command.
- If `settle` has several reasons to fail, it gives the first of them in README.md's order.
- Working less than planned on one day never cancels another day's daily overtime, nor one week
  another's weekly overtime. Nobody owes time back.
- A pay month has only its days within the period. One that two periods share gets rows from each,
  and `to_date` starts again with the new period. Its warning comes before any breaches, and is
  given whether or not the plant has another period.
- Days after the last closing date of 9999 are paid in 10000-01, which `--month` can't name.
- `payroll` doesn't know today's date. Without `--month` it prints every month of the period, and
  those that have no hours yet show no work.
- `payroll` keeps no record of what was paid. It takes the period's earlier months to have been run
  with the same choice of `--pay-early`.
- `--month` is compared with the period after the agreement and the calendar are read, and before
  the staff list and the hours. If nobody was employed in that month, only the header is printed.
- Hours that start too late for `--month` are refused only if nothing else is, and even if nobody
  was employed in that month.
- Someone on the staff list who wasn't employed during the period gets no row.
- A file is read as it stands, and needs no final newline or control total.
- A line break in a cell is a CR, an LF or both. A line of only spaces or commas isn't blank, and is
  refused.
- Employee ids are compared and printed exactly as written, except that one that a spreadsheet would
  run as a formula is printed with a ' before it. There's no byte-order mark, so Excel may turn 007
  into 7 and garble Japanese names.
