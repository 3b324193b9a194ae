id,title,room,start,end,setup,cleanup
1,Chess,East,2027-03-04 10:00,2027-03-04 11:00,,15
2,Knitting,West,2027-03-04 10:00,2027-03-04 11:00,,
3,Talk,Hall,2027-03-04 11:30,2027-03-04 13:00,30,
