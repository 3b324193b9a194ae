// The old calendar's table of which rooms block which.
import ./wall_clock { Minutes }

// A room's position in the table.
pub type RoomId = Size

pub data Room {
  name: Text,
  blocks: Set<RoomId>,            // the rooms that can't be booked while this one is in use
  setup: Minutes = 0,             // for an event that gives none of its own
  cleanup: Minutes = 0,           // the same
  copied_cells: List<Text> = [],  // its cells apart from `room` and `blocks`, for the output
}

// `blocker` blocks `blocked`, and `blocked` doesn't block it back.
pub data OneWay { blocker: RoomId, blocked: RoomId }

// The table's own word on two rooms, for claims.
pub spec fn lists(rooms: [Room], blocker: Int, blocked: Int) -> Bool {
  0 <= blocker < rooms.size and 0 <= blocked < rooms.size and rooms[blocker].blocks.has(blocked)
}

// A room can't hold two bookings at once, whether or not the table says that it blocks itself.
pub spec fn exclude_each_other(rooms: [Room], a: Int, b: Int) -> Bool {
  a == b or (lists(rooms, a, b) and lists(rooms, b, a))
}

pub fn block_both_ways(rooms: [Room], a: RoomId, b: RoomId) -> Bool {
  rooms[a].blocks.has(b) and rooms[b].blocks.has(a)
}

pub spec fn is_one_way(rooms: [Room], blocker: Int, blocked: Int) -> Bool {
  lists(rooms, blocker, blocked) and not lists(rooms, blocked, blocker)
}

// No restriction is there twice, and they're in the order of their blockers' rows.
pub spec fn are_distinct_and_by_row(restrictions: [OneWay]) -> Bool {
  every j, later in restrictions {
    every i in 0..j {
      restrictions[i] != later and restrictions[i].blocker <= later.blocker
    }
  }
}

// Returns the restrictions that shared resources can't express.
pub fn one_way_restrictions(rooms: [Room]) -> List<OneWay> {
  claim every pair: OneWay {
    result.has(pair) == is_one_way(rooms, pair.blocker, pair.blocked)
  }

  claim are_distinct_and_by_row(result)

  var restrictions = List<OneWay>()
  for blocker, room in rooms {
    for blocked in room.blocks {
      invariant are_distinct_and_by_row(restrictions)
      invariant every pair: OneWay {
        restrictions.has(pair)
          == (is_one_way(rooms, pair.blocker, pair.blocked)
            and (pair.blocker < blocker
              or (pair.blocker == blocker and not _rest.has(pair.blocked))))
      }

      if not rooms[blocked].blocks.has(blocker) { restrictions.push(OneWay { blocker, blocked }) }
    }
  }

  restrictions
}
