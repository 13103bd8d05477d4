employee,date,hours
Aoki,2027-04-05,11:00
Aoki,2027-04-06,10:00
Aoki,2027-04-07,10:00
Aoki,2027-04-08,10:00
Aoki,2027-04-09,10:00
Aoki,2027-04-10,3:00
Aoki,2027-04-12,10:00
Aoki,2027-04-13,10:00
Aoki,2027-04-14,10:00
Aoki,2027-04-15,10:00
Aoki,2027-04-16,10:00
Aoki,2027-04-19,8:00
Aoki,2027-04-20,8:00
Aoki,2027-04-21,8:00
Aoki,2027-04-22,8:00
Aoki,2027-04-23,8:00
Aoki,2027-04-26,8:00
Aoki,2027-04-27,6:00
