resource,rooms
R1,Whole hall;East half
R2,Whole hall;West half
R3,Story time;Quiet corner
R4,Makerspace
R5,Study room
