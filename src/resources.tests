import ./rooms { one_way_restrictions, OneWay }

fn table_of(rows: [List<RoomId>]) -> List<Room> {
  rows.map(blocked => Room { name: "", blocks: Set.of(blocked) })
}

test "a hall needs both of its halves, which don't block each other" {
  plan = derive(table_of([[1, 2], [0], [0]]))
  expect plan.needs == [[0, 1], [0], [1]]
}

test "rooms that all block each other need only one resource" {
  expect derive(table_of([[1, 2], [0, 2], [0, 1]])).needs == [[0], [0], [0]]
}

test "a one-way restriction shares nothing, and each room still has a resource" {
  old_table = table_of([[1], [], [2]])
  expect derive(old_table).needs == [[0], [1], [2]]
  expect one_way_restrictions(old_table) == [OneWay { blocker: 0, blocked: 1 }]
}

test "every table of four rooms is reproduced exactly" {
  for bits in 0..1 << 16 {
    var rows = List.filled(4, List<RoomId>())
    for cell in 0..16 {
      if (bits >> cell) & 1 == 1 { rows[cell / 4].push(cell % 4) }
    }

    plan = derive(table_of(rows))
    for a in 0..4 {
      for b in 0..4 {
        is_shared = Set.of(plan.needs[a]).has_any(Set.of(plan.needs[b]))
        expect is_shared == (a == b or (rows[a].has(b) and rows[b].has(a)))
      }
    }
  }
}
