room,blocks
Hall,East;West
East,Hall
West,Hall
