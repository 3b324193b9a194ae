id,title,room,start,end,reserved_start,reserved_end,resources,contact
E1,Tax help,East half,2027-03-04 10:00,2027-03-04 12:00,2027-03-04 09:45,2027-03-04 12:15,R1,Ann
E2,Chess club,West half,2027-03-04 10:00,2027-03-04 11:30,2027-03-04 10:00,2027-03-04 11:30,R2,Bo
E3,"Author talk, with signing",Whole hall,2027-03-04 12:30,2027-03-04 14:00,2027-03-04 11:45,2027-03-04 14:30,R1;R2,Cy
E4,Toddler tales,Story time,2027-03-05 09:30,2027-03-05 10:00,2027-03-05 09:20,2027-03-05 10:10,R3,Di
E5,Silent reading,Quiet corner,2027-03-05 10:10,2027-03-05 11:00,2027-03-05 10:10,2027-03-05 11:00,R3,Ed
E6,Woodwork,Makerspace,2027-03-06 13:00,2027-03-06 15:00,2027-03-06 12:40,2027-03-06 15:30,R4,Flo
E7,Tutoring,Study room,2027-03-06 15:00,2027-03-06 16:00,2027-03-06 15:00,2027-03-06 16:00,R5,Gus
