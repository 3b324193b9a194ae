id,title,room,start,end,setup,cleanup,contact
E1,Tax help,East half,2027-03-04 10:00,2027-03-04 12:00,15,15,Ann
E2,Chess club,West half,2027-03-04 10:00,2027-03-04 11:30,,,Bo
E3,"Author talk, with signing",Whole hall,2027-03-04 12:30,2027-03-04 14:00,45,30,Cy
E4,Toddler tales,Story time,2027-03-05 09:30,2027-03-05 10:00,10,10,Di
E5,Silent reading,Quiet corner,2027-03-05 10:10,2027-03-05 11:00,,,Ed
E6,Woodwork,Makerspace,2027-03-06 13:00,2027-03-06 15:00,20,30,Flo
E7,Tutoring,Study room,2027-03-06 15:00,2027-03-06 16:00,,,Gus
