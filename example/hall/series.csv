id,title,room,start,end,setup,cleanup,repeat,until,except
S,Story time,Hall,2027-03-04 10:00,2027-03-04 11:00,,30,weekly,2027-04-01,2027-03-18
C,Chess,East,2027-03-04 11:00,2027-03-04 12:00,,,every 2 weeks,2027-04-01,
