room,blocks,seats
Whole hall,East half; West half,120
East half,Whole hall,60
West half,Whole hall,60
Story time,Quiet corner,25
Quiet corner,Story time,8
Makerspace,Study room,12
Study room,,4
