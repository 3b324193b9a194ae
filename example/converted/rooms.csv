room,resources,seats
Whole hall,R1;R2,120
East half,R1,60
West half,R2,60
Story time,R3,25
Quiet corner,R3,8
Makerspace,R4,12
Study room,R5,4
