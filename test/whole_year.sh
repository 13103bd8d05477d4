#!/bin/sh
# Runs a whole leap year for a large plant through the built program, $PROGRAM. The first 26 weeks
# plan five days of 9 hours, and the next 26 five days of 7. Everyone works to plan, with an extra
# hour on the first day, and every second employee leaves when the busy half ends. Pay months
# close on the 20th.
set -eu
employees=${EMPLOYEES:-4000}

sed -e 's/2027-04-05/2027-04-01/; s/2027-05-09/2028-03-31/' \
  -e 's/"max_workdays": 26/"max_workdays": 280/' \
  "$(dirname "$0")/../example/agreement.json" > agreement.json

awk -v employees="$employees" 'BEGIN {
  print "date,hours" > "calendar.csv"
  print "employee,joined,left" > "staff.csv"
  print "employee,date,hours" > "hours.csv"
  print "employee,first,last,worked,regular,daily,weekly,period,overtime" > "expected"
  print "employee,first,last,pass,counted,limit,overtime" > "expected-detail"

  for (id = 0; id < employees; id++) {
    print "E" id ",2027-04-01,2027-04-01,daily,10:00,9:00,1:00" > "expected-detail"
    if (id % 2) {
      print "E" id ",,2027-09-29" > "staff.csv"
      print "E" id ",2027-04-01,2027-09-29,1171:00,1040:00,1:00,0:00,130:00,131:00" > "expected"
      print "E" id ",2027-04-01,2027-09-29,period,1170:00,1040:00,130:00" > "expected-detail"
    } else {
      print "E" id ",," > "staff.csv"
      print "E" id ",2027-04-01,2028-03-31,2081:00,2080:00,1:00,0:00,0:00,1:00" > "expected"
    }
  }

  split("30 31 30 31 31 30 31 30 31 31 29 31", month_size)
  day = 0
  for (month = 1; month <= 12; month++) {
    for (of_month = 1; of_month <= month_size[month]; of_month++) {
      date = sprintf("%d-%02d-%02d", month <= 9 ? 2027 : 2028, (month + 2) % 12 + 1, of_month)
      planned = day % 7 >= 5 || day >= 364 ? 0 : day < 182 ? 9 : 7
      print date "," planned ":00" > "calendar.csv"
      paid_in = month + (of_month > 20)
      for (leaves = 0; leaves <= (day < 182); leaves++) {
        if (!first[leaves, paid_in]) first[leaves, paid_in] = date
        last[leaves, paid_in] = date
        worked[leaves, paid_in] += planned + (day == 0)
      }
      for (id = 0; id < employees; id += day < 182 ? 1 : 2) {
        print "E" id "," date "," planned + (day == 0) ":00" > "hours.csv"
      }
      day++
    }
  }

  print "employee,month,first,last,worked,daily,weekly,period,overtime,to_date" > "expected-months"
  print "employee,month,first,last,pass,counted,limit,earlier,overtime" > "expected-shares"
  for (id = 0; id < employees; id++) {
    leaves = id % 2
    for (month = 1; month <= (leaves ? 7 : 13); month++) {
      daily = month == 1
      period = leaves && month == 7 ? 130 : 0
      printf "E%d,%d-%02d,%s,%s,%d:00,%d:00,0:00,%d:00,%d:00,%d:00\n", id,
        month <= 9 ? 2027 : 2028, (month + 2) % 12 + 1, first[leaves, month], last[leaves, month],
        worked[leaves, month], daily, period, daily + period, 1 + period > "expected-months"
    }

    print "E" id ",2027-04,2027-04-01,2027-04-01,daily,10:00,9:00,0:00,1:00" > "expected-shares"
    if (leaves) {
      print "E" id ",2027-10,2027-04-01,2027-09-29,period,1170:00,1040:00,0:00,130:00" \
        > "expected-shares"
    }
  }
}'

"$PROGRAM" check agreement.json calendar.csv > out
echo '2027-04-01 to 2028-03-31: valid, with 260 workdays and 2080:00 planned of 2091:25 allowed' |
  diff - out

"$PROGRAM" overtime agreement.json calendar.csv staff.csv hours.csv > out
cmp expected out

"$PROGRAM" overtime agreement.json calendar.csv staff.csv hours.csv --detail > out
cmp expected-detail out

payroll() { "$PROGRAM" payroll agreement.json calendar.csv staff.csv hours.csv --closing 20 "$@"; }
payroll > out
cmp expected-months out

payroll --detail > out
cmp expected-shares out

payroll --month 2027-10 > out
grep -e ^employee -e ,2027-10, expected-months | cmp - out

# Nobody passes the limit for staying, though by September 20 the leavers are past their own.
payroll --pay-early > out
cmp expected-months out
