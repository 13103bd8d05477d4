employee,date,hours
Aoki,2027-04-05,10:00
Aoki,2027-04-06,11:00
Aoki,2027-04-07,10:00
Aoki,2027-04-08,10:00
Aoki,2027-04-09,10:00
Aoki,2027-04-10,4:00
Aoki,2027-04-12,10:00
Aoki,2027-04-13,10:00
Aoki,2027-04-14,10:00
Aoki,2027-04-15,10:00
Aoki,2027-04-16,10:00
Aoki,2027-04-19,8:00
Aoki,2027-04-20,8:00
Aoki,2027-04-21,8:00
Aoki,2027-04-22,8:00
Aoki,2027-04-23,8:00
Aoki,2027-04-26,9:00
Aoki,2027-04-27,7:30
Aoki,2027-04-28,7:30
Aoki,2027-04-29,8:00
Aoki,2027-04-30,7:30
Aoki,2027-05-06,7:30
Aoki,2027-05-07,7:30
Aoki,2027-05-08,7:30
Baba,2027-04-05,10:00
Baba,2027-04-06,10:00
Baba,2027-04-07,10:00
Baba,2027-04-08,10:00
Baba,2027-04-09,10:00
Baba,2027-04-12,10:00
Baba,2027-04-13,10:00
Baba,2027-04-14,10:00
Baba,2027-04-15,10:00
Baba,2027-04-16,10:00
Chiba,2027-04-19,8:00
Chiba,2027-04-20,8:00
Chiba,2027-04-21,8:00
Chiba,2027-04-22,8:00
Chiba,2027-04-23,8:00
Chiba,2027-04-26,7:30
Chiba,2027-04-27,7:30
Chiba,2027-04-28,7:30
Chiba,2027-04-30,7:30
Chiba,2027-05-06,7:30
Chiba,2027-05-07,7:30
Chiba,2027-05-08,7:30
