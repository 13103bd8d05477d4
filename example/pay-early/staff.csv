employee,joined,left
Aoki,2019-04-01,
