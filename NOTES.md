# Notes

## Open questions about the spec
The spec is a short brief. Where it's silent, the program follows Japan's one-year variable working
hours system (Labor Standards Act, articles 32-4 and 32-4-2), from memory and not from the text. A
labor specialist should confirm these choices before anyone is paid by them.

1. **What does a calendar that breaks the agreement still allow?** Here, nothing. One breach anywhere
   makes the whole calendar invalid, so every day and week is measured against the standard hours.
   All three passes still run, and nobody gets less overtime for it (rule 7).
2. **What is the limit for a part of a week?** If the period's last week is short, its standard hours
   are prorated (one day of a 40-hour week is 5:42), since the next period has the rest of that week.
   A week in which someone joins or leaves isn't prorated, since the period pass settles that. In
   both, only the hours planned for the days that they were employed can raise the limit.
3. **Which limit applies to a run of workdays that crosses the edge of a busy season?** Here, the
   stricter of the two.
4. **Is work on the statutory weekly holiday overtime?** The law pays it separately, but the spec
   doesn't mention it. Here it counts like work on any other day off.
5. **Can someone leave and rejoin within one period?** Here each employee has one spell of
   employment. A second spell needs its own id, and is settled by itself.

## Rules that must always hold
1. A minute that's counted as overtime in one pass is never counted in a later one, and no minute is
   lost: regular time and the three kinds of overtime add up to the time worked.
2. Hours within a valid planned long day aren't daily overtime, and hours within a valid planned long
   week aren't weekly overtime.
3. Someone who joins late or leaves early is averaged over only the days they were employed.
4. Nobody's regular time is more than the agreement allows in a day, in a week or on average,
   whatever the calendar says.
5. A calendar is valid exactly when it keeps every limit of the agreement.
6. Someone who works the whole period, and never more than a valid calendar plans, has no overtime.
7. An invalid calendar never gives anyone less overtime in total than a valid one would. It can give
   less weekly or period overtime, where an earlier pass has already taken that time.

## Other rules
- The period is at most a year. One that starts on February 29 may run to February 28.
- Weeks are seven days each, counted from the period's first day.
- Quarters are three months each, counted from the period's first day. If a month has no such day,
  the quarter starts on the first of the next. A long week belongs to the quarter that it starts in.
- The agreement's limits are taken as given. They aren't compared with the law's.
- A prorated limit is rounded down to a whole minute, which favors the employee.
- Joining and leaving dates are both days of employment.
- Working less than planned on one day never cancels another day's daily overtime, nor one week
  another's weekly overtime. Nobody owes time back.
- Someone on the staff list who wasn't employed during the period gets no row.
- Employee ids are compared exactly as written. One that a spreadsheet would run as a formula is
  printed with a ' before it.
