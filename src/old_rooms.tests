fn mistakes_in(room_file: Str) -> List<Text> {
  _ = read_rooms(room_file) catch e { return e.list.map(m => "{m.line}: {m.message}") }
  []
}

test "a room is found however its name is capitalized or spaced" {
  expect read_rooms("room,blocks\nHall,East; west ;;EAST\nEast,hall\nWest,\n").rooms == [
    Room { name: "Hall", blocks: Set.of([1, 2]) },
    Room { name: "East", blocks: Set.of([0]) },
    Room { name: "West", blocks: Set() },
  ]
}

test "each mistake in the room table is named, in order" {
  expect mistakes_in("room,blocks\nHall,Eest\nhall,\n,Hall\nA;B,\n") == [
    `2: it blocks "Eest", which has no row of its own`,
    `3: "hall" is already on line 2`,
    "4: the room has no name",
    `5: "A;B" has a semicolon, which is for separating names`,
  ]
}

test "a room's minutes have the same form as an event's" {
  bad = each("-5", "+5", "0:30", "1.5", "1 5", "٣", "9223372036854775808")
  expect mistakes_in("room,cleanup,blocks,setup\nHall,5,,{bad}\nEast,{bad},,{bad}\n") == [
    "2: setup \"{bad}\" isn't a number of minutes such as 15",
    "3: setup \"{bad}\" isn't a number of minutes such as 15",
    "3: cleanup \"{bad}\" isn't a number of minutes such as 15",
  ]
}
