# Notes

## Open questions about the spec
The spec is a short brief. Where it's silent, the program follows Japan's one-year variable working
hours system (Labor Standards Act, articles 32-4 and 32-4-2), from memory and not from the text. A
labor specialist should confirm these choices before anyone is paid by them.

1. **What does a calendar that breaks the agreement still allow?** Here, nothing. One breach anywhere
   makes the whole calendar invalid, so every day and week is measured against the standard hours.
   All three passes still run, and nobody gets less overtime for it (rule 7). In a year with 26
   weeks of nine-hour days, one day that's a minute too long gives everyone over 130 hours. The
   alternative is to void only the day or week that's in breach.
2. **What is the limit for a part of a week?** If the period's last week is short, its standard hours
   are prorated (one day of a 40-hour week is 5:42), since the next period has the rest of that week.
   A week in which someone joins or leaves isn't prorated, since the period pass settles that. In
   both, only the hours planned for the days that they were employed can raise the limit. The limits
   on the plan are never prorated, so a last week of four ten-hour days isn't a long week.
3. **Which limit applies to a run of workdays that crosses the edge of a busy season?** Here, the
   stricter of the two. So a run of twelve that starts one day before the season is a breach.
4. **Is work on the statutory weekly holiday overtime?** The law pays it separately, but the spec
   doesn't mention it. Here it counts like work on any other day off, so it may be regular time, and
   nothing marks it for holiday pay.
5. **Can someone leave and rejoin within one period?** Here each employee has one spell of
   employment. A second spell needs its own id, and is settled by itself. If two spells share a
   week, each gets a whole week's limit, so 16 hours in one and 32 in the other are all regular.
   The alternative is several spells for one id, with one tally for the week.
6. **Does a run continue from one period into the next?** Here each calendar is checked alone. One
   may end with six workdays and the next start with six, and both are valid. So it is with long
   weeks. The alternative is to supply the end of the last calendar.
7. **Should a file that may have been cut short be refused?** Here it's read as it stands. Missing
   hours count as no work, and a last row that loses its leaving date means that the person stayed.
   Requiring a final newline would catch a cut within a row, but refuse some good files. Only a
   control total would catch one between rows.
8. **Is the table for a spreadsheet or for a payroll program?** Here ids are printed as they're
   written, apart from formulas, and there's no byte-order mark. So Excel may turn 007 into 7 and
   garble Japanese names. Marking both would suit Excel, but change what a program reads.

## Rules that must always hold
1. A minute that's counted as overtime in one pass is never counted in a later one, and no minute is
   lost: regular time and the three kinds of overtime add up to the time worked.
2. Hours within a valid planned long day aren't daily overtime, and hours within a valid planned long
   week aren't weekly overtime.
3. Through the library as through the command, a person is averaged over just the days from their
   joining date to their leaving date.
4. Nobody's regular time is more than the agreement allows in a day, in a week or on average,
   whatever the calendar says.
5. A calendar is valid exactly when it keeps every limit of the agreement.
6. Someone who works the whole period, and never more than a valid calendar plans, has no overtime.
7. An invalid calendar never gives anyone less overtime in total than a valid one would. It can give
   less weekly or period overtime, where an earlier pass has already taken that time.
8. The command never gives an answer from a standard day over 8:00 or a standard week over 40:00.
9. For every person, the detail adds up to the totals, pass by pass.

## Other rules
- If both the standard day and the standard week are over their ceilings, the refusal names the day.
- The period is at most a year. One that starts on February 29 may run to February 28.
- Weeks are seven days each, counted from the period's first day.
- Quarters are three months each, counted from the period's first day. If a month has no such day,
  the quarter starts on the first of the next. A long week belongs to the quarter that it starts in.
- A prorated limit is rounded down to a whole minute, which favors the employee.
- Joining and leaving dates are both days of employment.
- A record for a day when someone wasn't employed is refused even if it's 0:00, by the library as by
  the command.
- If `settle` has several reasons to fail, it gives the first in the order that README.md lists them.
- Working less than planned on one day never cancels another day's daily overtime, nor one week
  another's weekly overtime. Nobody owes time back.
- Someone on the staff list who wasn't employed during the period gets no row.
- Employee ids are compared exactly as written. One that a spreadsheet would run as a formula is
  printed with a ' before it.
