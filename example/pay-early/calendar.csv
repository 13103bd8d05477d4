date,hours
2027-04-05,10:00
2027-04-06,10:00
2027-04-07,10:00
2027-04-08,10:00
2027-04-09,10:00
2027-04-10,0:00
2027-04-11,0:00
2027-04-12,10:00
2027-04-13,10:00
2027-04-14,10:00
2027-04-15,10:00
2027-04-16,10:00
2027-04-17,0:00
2027-04-18,0:00
2027-04-19,6:00
2027-04-20,6:00
2027-04-21,6:00
2027-04-22,6:00
2027-04-23,0:00
2027-04-24,0:00
2027-04-25,0:00
2027-04-26,7:00
2027-04-27,0:00
