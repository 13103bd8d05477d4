employee,joined,left
Aoki,2019-04-01,
Baba,2024-10-01,2027-04-18
Chiba,2027-04-19,
