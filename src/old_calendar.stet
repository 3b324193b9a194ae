// Reads the old calendar's two files. A file with any mistake is refused whole, since a skipped
// row would be a lost conflict or a lost event.
import unicode
import ./bookings { Booking, Event, Minutes, Span, reserve }
import ./rooms { Room, RoomId }
import ./sheet { Mistake, Row }
import ./wall_clock { WallTime }

pub data RoomTable {
  rooms: List<Room>,
  ids: Map<Text, RoomId>,  // by the key of each room's name
  detail_columns: List<Text>,
}

fn RoomTable.find(self, name: Str) -> RoomId? { @ids.get(unicode.name_key(name)) }

pub data Schedule { bookings: List<Booking>, detail_columns: List<Text> }

fn mistake(row: Row, message: Str) -> Mistake { Mistake { line: row.line, message } }

pub fn read_rooms(bytes: [u8]) -> RoomTable {
  file = sheet.parse(bytes, required: ["room", "blocks"], reserved: ["resources"])
  var ids = Map<Text, RoomId>(), mistakes = List<Mistake>()

  // A room can block one that's further down, so all of the names come first.
  for id, row in file.rows {
    name = row.cells[0]
    key = unicode.name_key(name)
    if name.is_empty() {
      mistakes.push(mistake(row, "the room has no name"))
    } else if name.has(';') {
      mistakes.push(mistake(row, "\"{name}\" has a semicolon, which is for separating names"))
    } else if ids.get(key) is some(earlier) {
      mistakes.push(mistake(row, "\"{name}\" is already on line {file.rows[earlier].line}"))
    } else {
      ids[key] = id
    }
  }

  var rooms = List<Room>()
  for row in file.rows {
    var blocks = Set<RoomId>()
    for listed in row.cells[1].split(';') {
      name = unicode.trim(listed)
      if name.is_empty() { continue }
      if ids.get(unicode.name_key(name)) is some(id) {
        blocks.add(id)
      } else {
        mistakes.push(mistake(row, "it blocks \"{name}\", which has no row of its own"))
      }
    }

    rooms.push(Room { name: row.cells[0], blocks, details: row.details })
  }

  sheet.refuse_if_any(mistakes)
  RoomTable { rooms, ids, detail_columns: file.detail_columns }
}

pub fn read_events(bytes: [u8], room_table: RoomTable) -> Schedule {
  // Setup and cleanup are required, or a misspelled heading would silently lose them.
  file = sheet.parse(
    bytes,
    required: ["id", "title", "room", "start", "end", "setup", "cleanup"],
    reserved: ["reserved_start", "reserved_end", "resources"],
  )

  Schedule { bookings: book_all(file.rows, room_table), detail_columns: file.detail_columns }
}

// The cell is nothing but digits, which spell this number. No digits at all spell 0.
spec fn says_minutes(cell: Str, minutes: Int) -> Bool {
  cell.bytes.all(byte => '0' <= byte <= '9') and minutes == value_of_digits(cell, 10)
}

// Every part of the event is what its row says.
spec fn is_from(event: Event, row: Row, room_table: RoomTable) -> Bool {
  row.cells is [id, title, room, start, end, setup, cleanup]
    and event.id == id
    and event.title == title
    and room_table.find(room) == event.room
    and wall_clock.parse(start) == event.advertised.start
    and wall_clock.parse(end) == event.advertised.end
    and says_minutes(setup, event.setup)
    and says_minutes(cleanup, event.cleanup)
    and event.details == row.details
}

// The row describes an event that has an id, and whose reserved time is in the years 0000 to 9999.
spec fn is_bookable(row: Row, room_table: RoomTable) -> Bool {
  any booking: Booking {
    is_from(booking.event, row, room_table) and not booking.event.id.is_empty()
  }
}

spec fn have_distinct_ids(rows: [Row]) -> Bool {
  every j in 0..rows.size {
    every i in 0..j { rows[i].cells.first() != rows[j].cells.first() }
  }
}

fn book_all(rows: [Row], room_table: RoomTable) -> List<Booking> {
  // No event is dropped or moved.
  claim if succeeds {
    result.size == rows.size
      and every at, booking in result { is_from(booking.event, rows[at], room_table) }
  }

  claim succeeds == (have_distinct_ids(rows) and every row in rows { is_bookable(row, room_table) })

  var booked = List<Booking>(), mistakes = repeated_ids(rows)
  for done, row in rows {
    invariant if mistakes.is_empty() {
      booked.size == done
        and every at, booking in booked { is_from(booking.event, rows[at], room_table) }
    }

    invariant if have_distinct_ids(rows) and every each in rows { is_bookable(each, room_table) } {
      mistakes.is_empty()
    }

    invariant if mistakes.is_empty() {
      repeated_ids(rows).is_empty() and every at in 0..done { is_bookable(rows[at], room_table) }
    }

    booking = book(row, room_table) catch e {
      mistakes.push(e)
      continue
    }

    booked.push(booking)
  }

  sheet.refuse_if_any(mistakes)
  booked
}

// An import might keep only one of two bookings that have the same id.
fn repeated_ids(rows: [Row]) -> List<Mistake> {
  claim if every row in rows { row.cells.first() != "" } {
    result.is_empty() == have_distinct_ids(rows)
  }

  var first_lines = Map<Text, Size>(), mistakes = List<Mistake>()
  for done, row in rows {
    invariant every id: Text {
      first_lines.has(id) == (id != "" and any at in 0..done { rows[at].cells.first() == id })
    }

    invariant if every each in rows { each.cells.first() != "" } {
      mistakes.is_empty() == have_distinct_ids(rows[..done])
    }

    id = row.cells[0]
    if first_lines.get(id) is some(line) {
      mistakes.push(mistake(row, "the id \"{id}\" is already on line {line}"))
    } else if not id.is_empty() {
      first_lines[id] = row.line
    }
  }

  mistakes
}

fn book(row: Row, room_table: RoomTable) -> Booking {
  claim if succeeds { is_from(result.event, row, room_table) }
  claim succeeds == is_bookable(row, room_table)

  [id, title, room_name, start_cell, end_cell, setup_cell, cleanup_cell] =
    row.cells else panic("a row has a cell for each required column")
  if id.is_empty() { fail mistake(row, "the event has no id") }
  room = room_table.find(room_name)
    else fail mistake(row, "the room \"{room_name}\" isn't in the room table")
  start = read_time(row, "start", start_cell)
  end = read_time(row, "end", end_cell)
  if end <= start { fail mistake(row, "the event has to end after it starts") }
  event = Event {
    id,
    title,
    room,
    advertised: Span { start, end },
    setup: read_minutes(row, "setup", setup_cell),
    cleanup: read_minutes(row, "cleanup", cleanup_cell),
    details: row.details,
  }

  reserve(event) else fail mistake(row, "setup or cleanup reaches outside the years 0000 to 9999")
}

fn read_time(row: Row, column: Str, cell: Str) -> WallTime {
  wall_clock.parse(cell)
    else fail mistake(row, "{column} \"{cell}\" isn't a date and time such as 2027-03-04 14:30")
}

fn read_minutes(row: Row, column: Str, cell: Str) -> Minutes {
  if cell.is_empty() { return 0 }
  if cell.parse_digits(10) is some(number) and Minutes.of(number) is some(minutes) {
    return minutes
  }

  fail mistake(row, "{column} \"{cell}\" isn't a number of minutes such as 15")
}
