// Reads one row of the events file, and says which bookings a row stands for.
import time { DayNumber }
import ./bookings { Booking, Event, Span }
import ./closed_days { ClosedDays }
import ./columns { Column, ColumnNames, Format }
import ./event_dates { Booked, are_by_row_and_date }
import ./minutes { read_minutes, says_minutes }
import ./mistakes { Mistake }
import ./old_rooms { RoomTable }
import ./sheet { Row }
import ./wall_clock { WallTime }

pub const event_format = Format {
  columns: [
    Column { name: "id" },
    Column { name: "title" },
    Column { name: "room" },
    Column { name: "start" },
    Column { name: "end" },
    // These two are required, or a misspelled heading would silently lose them.
    Column { name: "setup" },
    Column { name: "cleanup" },
    Column { name: "repeat", is_optional: true, is_guarded: true },
    Column { name: "until", is_optional: true, is_guarded: true },
    Column { name: "except", is_optional: true, is_guarded: true },
  ],
  reserved: ["reserved_start", "reserved_end", "resources"],
  has_dates: true,
}

// The claims' own list, which checks the one above.
pub spec fn event_column_names() -> ColumnNames {
  ColumnNames {
    known: ["id", "title", "room", "start", "end", "setup", "cleanup", "repeat", "until", "except"],
    optional: ["repeat", "until", "except"],
    also_copied: [],
  }
}

// Every part of the event is what its row says, and minutes that it leaves blank are its room's.
spec fn is_from(event: Event, row: Row, room_table: RoomTable) -> Bool {
  row.cells is [id, title, room, start, end, setup, cleanup, _, _, _]
    and event.id == id
    and event.title == title
    and room_table.find(room) == event.room
    and wall_clock.parse(start) == event.advertised.start
    and wall_clock.parse(end) == event.advertised.end
    and says_minutes(setup, event.setup, blank: room_table.rooms[event.room].setup)
    and says_minutes(cleanup, event.cleanup, blank: room_table.rooms[event.room].cleanup)
    and event.copied_cells == row.copied_cells
    and not event.is_in_series
}

pub spec fn date_rule_of(row: Row) -> event_dates.DateRule {
  [.., repeat, until, exceptions] = row.cells
    else return event_dates.DateRule { repeat: "", until: "", exceptions: "" }
  event_dates.DateRule { repeat, until, exceptions }
}

pub spec fn is_booked_from(
  booking: Booking,
  row: Row,
  room_table: RoomTable,
  closed: ClosedDays,
) -> Bool {
  any event: Event {
    is_from(event, row, room_table) and date_rule_of(row).makes_booking(event, booking, closed)
  }
}

pub spec fn calls_for(row: Row, day: DayNumber, closed: ClosedDays) -> Bool {
  row.cells is [_, _, _, start, ..]
    and wall_clock.parse(start) is some(first)
    and date_rule_of(row).books_on(first.floor_div(86_400), day, closed)
}

// There's exactly one booking for each date of each row, and no other.
pub spec fn are_booked_from(
  bookings: [Booking],
  rows: [Row],
  room_table: RoomTable,
  closed: ClosedDays,
) -> Bool {
  are_by_row_and_date(bookings)
    and (every booking in bookings {
      rows.get(booking.event.row) is some(row) and is_booked_from(booking, row, room_table, closed)
    })
    and every at, row in rows { has_each_date(bookings, at, row, closed) }
}

pub spec fn has_each_date(
  bookings: [Booking],
  position: Int,
  row: Row,
  closed: ClosedDays,
) -> Bool {
  (any booking in bookings { booking.event.row == position }) and every day: DayNumber {
    if calls_for(row, day, closed) {
      any booking in bookings { booking.event.row == position and booking.event.day() == day }
    }
  }
}

spec fn skipped_of(row: Row, closed: ClosedDays) -> Int {
  [_, _, _, start, ..] = row.cells else return 0
  first = wall_clock.parse(start) else return 0
  date_rule_of(row).count_skipped(first.floor_div(86_400), closed)
}

pub spec fn count_skipped(rows: [Row], closed: ClosedDays) -> Int {
  rows.sum(row => skipped_of(row, closed))
}

// The row describes an event that has an id, and that can be booked on each of its dates.
pub spec fn is_bookable(row: Row, room_table: RoomTable, closed: ClosedDays) -> Bool {
  any event: Event {
    is_from(event, row, room_table)
      and not event.id.is_empty()
      and date_rule_of(row).can_book(event, closed)
  }
}

pub fn book(row: Row, position: Size, room_table: RoomTable, closed: ClosedDays) -> Booked {
  claim if succeeds {
    every booking in result.bookings {
      booking.event.row == position and is_booked_from(booking, row, room_table, closed)
    }
  }

  claim if succeeds {
    are_by_row_and_date(result.bookings) and has_each_date(result.bookings, position, row, closed)
  }

  claim if succeeds { result.skipped == skipped_of(row, closed) }
  claim succeeds == is_bookable(row, room_table, closed)

  event = read_event(row, position, room_table)
  [.., repeat, until, exceptions] = row.cells else panic("a row has a cell for each known column")
  event_dates.DateRule { repeat, until, exceptions }.book(event, closed) catch e {
    fail Mistake(row.line, e.message)
  }
}

// For a series, this is the pattern for its bookings: it has the row's own id and first date.
fn read_event(row: Row, position: Size, room_table: RoomTable) -> Event {
  claim if succeeds { is_from(result, row, room_table) and result.row == position }

  [id, title, room_name, start_cell, end_cell, setup_cell, cleanup_cell, _, _, _] =
    row.cells else panic("a row has a cell for each known column")
  if id.is_empty() { fail Mistake(row.line, "the event has no id") }
  room = room_table.find(room_name)
    else fail Mistake(row.line, "the room \"{room_name}\" isn't in the room table")
  start = read_time(row, "start", start_cell)
  end = read_time(row, "end", end_cell)
  if end <= start {
    fail Mistake(row.line, "the event has to end after it starts")
  }

  Event {
    id,
    title,
    room,
    advertised: Span { start, end },
    setup: read_minutes(row.line, "setup", setup_cell, blank: room_table.rooms[room].setup),
    cleanup: read_minutes(row.line, "cleanup", cleanup_cell, blank: room_table.rooms[room].cleanup),
    copied_cells: row.copied_cells,
    row: position,
  }
}

fn read_time(row: Row, column: Str, cell: Str) -> WallTime {
  wall_clock.parse(cell) else fail Mistake(
    row.line,
    "{column} \"{cell}\" isn't a date and time such as 2027-03-04 14:30",
  )
}
