import ./bookings { Event, reserve }
import ./resources { derive }

// A hall, its two halves, and a lobby that the hall blocks one way.
const hall = 0
const east = 1
const west = 2
const lobby = 3

fn findings_for(bookings: [Booking]) -> List<Finding> {
  rows: List<List<Size>> = [[east, west, lobby], [hall], [hall], []]
  rooms = rows.map(blocked => Room { name: "", blocks: Set.of(blocked) })
  find(rooms, derive(rooms), bookings)
}

// The times are in minutes.
fn booking(room: Size, start: Int, end: Int, setup: Int = 0, cleanup: Int = 0) -> Booking {
  advertised = Span { start: start * 60, end: end * 60 }
  reserve(Event { id: "", title: "", room, advertised, setup, cleanup }) else panic("that fits")
}

test "one booking may start as another ends" {
  expect findings_for([booking(hall, 0, 60, cleanup: 10), booking(east, 90, 120, setup: 20)]) == []
}

test "a minute too much of setup exposes a clash" {
  expect findings_for([
    booking(each(hall, east), 90, 120, setup: 21),
    booking(hall, 0, 60, cleanup: 10),
  ]) == [Finding { first: 0, second: 1, kind: :newly_exposed }]
}

test "bookings at the very same time clash only where their rooms do" {
  expect findings_for([
    booking(east, 0, 60),
    booking(west, 0, 60),
    booking(hall, 0, 60),
    booking(lobby, 0, 60),
  ])
    == [
      Finding { first: 0, second: 2, kind: :already_there },
      Finding { first: 1, second: 2, kind: :already_there },
      Finding { first: 2, second: 3, kind: :across_one_way },
    ]
}

test "a long booking clashes with each short one inside it" {
  expect findings_for([booking(east, 500, 510), booking(west, 10, 20), booking(hall, 0, 1000)]) == [
    Finding { first: 1, second: 2, kind: :already_there },
    Finding { first: 0, second: 2, kind: :already_there },
  ]
}
