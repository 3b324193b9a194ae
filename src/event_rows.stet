// The columns of the events file, and how one of its rows becomes bookings.
import time { DayNumber }
import ./bookings { Booking, Event, Span }
import ./closed_days { ClosedDays }
import ./columns { Column, ColumnNames, Format }
import ./event_dates { Booked, DateRule, are_by_row_and_date }
import ./minutes { read_minutes, says_minutes }
import ./mistakes { Mistake }
import ./old_rooms { RoomTable }
import ./sheet { Row, Sheet }
import ./wall_clock { WallTime }

pub const event_format = Format {
  columns: [
    Column { name: "id" },
    Column { name: "title" },
    Column { name: "room" },
    Column { name: "start" },
    Column { name: "end" },
    // These two are required, or a misspelled heading would silently lose them.
    Column { name: "setup" },
    Column { name: "cleanup" },
    Column { name: "repeat", is_optional: true, is_guarded: true },
    Column { name: "until", is_optional: true, is_guarded: true },
    Column { name: "except", is_optional: true, is_guarded: true },
  ],
  reserved: ["reserved_start", "reserved_end", "resources"],
  has_dates: true,
}

// A row's cells by name, before their values are checked.
pub data EventRow {
  line: Size,
  id: Str,
  title: Str,
  room: Str,
  start: Str,
  end: Str,
  setup: Str,
  cleanup: Str,
  dates: DateRule,
  copied_cells: [Text],
}

pub fn rows_of(file: Sheet) -> List<EventRow> {
  claim are_rows_of(result, file)

  file.rows.map(row => {
    Row { line, cells, copied_cells } = row
    [id, title, room, start, end, setup, cleanup, repeat, until, exceptions] =
      cells else panic("a row has a cell for each column")
    dates = DateRule { repeat, until, exceptions }
    EventRow { line, id, title, room, start, end, setup, cleanup, dates, copied_cells }
  })
}

// These two are the claims' own account of the columns. They're kept apart from the Format and from
// `rows_of`, so that a slip in either fails a proof.
pub spec fn event_column_names() -> ColumnNames {
  ColumnNames {
    known: ["id", "title", "room", "start", "end", "setup", "cleanup", "repeat", "until", "except"],
    optional: ["repeat", "until", "except"],
    also_copied: [],
  }
}

pub spec fn are_rows_of(rows: [EventRow], file: Sheet) -> Bool {
  rows.size == file.rows.size and every at, row in rows {
    EventRow { id, title, room, start, end, setup, cleanup, .. } = row
    DateRule { repeat, until, exceptions } = row.dates
    file.rows[at].cells == [id, title, room, start, end, setup, cleanup, repeat, until, exceptions]
      and file.rows[at].copied_cells == row.copied_cells
  }
}

// Every part of the event is what its row says, and minutes that it leaves blank are its room's.
spec fn is_from(event: Event, row: EventRow, room_table: RoomTable) -> Bool {
  event.id == row.id
    and event.title == row.title
    and room_table.find(row.room) == event.room
    and wall_clock.parse(row.start) == event.advertised.start
    and wall_clock.parse(row.end) == event.advertised.end
    and says_minutes(row.setup, event.setup, blank: room_table.rooms[event.room].setup)
    and says_minutes(row.cleanup, event.cleanup, blank: room_table.rooms[event.room].cleanup)
    and event.copied_cells == row.copied_cells
    and not event.is_in_series
}

// The booking is one of those that the row is to have.
pub spec fn is_booked_from(
  booking: Booking,
  row: EventRow,
  room_table: RoomTable,
  closed: ClosedDays,
) -> Bool {
  any event: Event {
    is_from(event, row, room_table) and row.dates.makes_booking(event, booking, closed)
  }
}

// The row is to have a booking on that day.
pub spec fn is_planned_on(row: EventRow, day: DayNumber, closed: ClosedDays) -> Bool {
  wall_clock.parse(row.start) is some(first)
    and row.dates.books_on(first.floor_div(86_400), day, closed)
}

// There's exactly one booking for each date of each row, and no other.
pub spec fn are_booked_from(
  bookings: [Booking],
  rows: [EventRow],
  room_table: RoomTable,
  closed: ClosedDays,
) -> Bool {
  are_by_row_and_date(bookings)
    and (every booking in bookings {
      rows.get(booking.event.row) is some(row) and is_booked_from(booking, row, room_table, closed)
    })
    and every at, row in rows { has_each_date(bookings, at, row, closed) }
}

// The row, which is at `position` among the rows, has a booking, and one for each of its dates.
pub spec fn has_each_date(
  bookings: [Booking],
  position: Int,
  row: EventRow,
  closed: ClosedDays,
) -> Bool {
  (any booking in bookings { booking.event.row == position }) and every day: DayNumber {
    if is_planned_on(row, day, closed) {
      any booking in bookings { booking.event.row == position and booking.event.day() == day }
    }
  }
}

spec fn skipped_of(row: EventRow, closed: ClosedDays) -> Int {
  first = wall_clock.parse(row.start) else return 0
  row.dates.count_skipped(first.floor_div(86_400), closed)
}

pub spec fn count_skipped(rows: [EventRow], closed: ClosedDays) -> Int {
  rows.sum(row => skipped_of(row, closed))
}

// The row describes an event that has an id, and that can be booked on each of its dates.
pub spec fn is_bookable(row: EventRow, room_table: RoomTable, closed: ClosedDays) -> Bool {
  any event: Event {
    is_from(event, row, room_table)
      and not event.id.is_empty()
      and row.dates.can_book(event, closed)
  }
}

pub fn book(row: EventRow, position: Size, room_table: RoomTable, closed: ClosedDays) -> Booked {
  claim if succeeds {
    every booking in result.bookings {
      booking.event.row == position and is_booked_from(booking, row, room_table, closed)
    }
  }

  claim if succeeds {
    are_by_row_and_date(result.bookings) and has_each_date(result.bookings, position, row, closed)
  }

  claim if succeeds { result.skipped == skipped_of(row, closed) }
  claim succeeds == is_bookable(row, room_table, closed)

  event = read_event(row, position, room_table)
  row.dates.book(event, closed) catch e { fail Mistake(row.line, e.message) }
}

// For a series, this is the pattern for its bookings: it has the row's own id and first date.
fn read_event(row: EventRow, position: Size, room_table: RoomTable) -> Event {
  claim if succeeds { is_from(result, row, room_table) and result.row == position }

  if row.id.is_empty() { fail Mistake(row.line, "the event has no id") }
  room = room_table.find(row.room)
    else fail Mistake(row.line, "the room \"{row.room}\" isn't in the room table")
  start = read_time(row, "start", row.start)
  end = read_time(row, "end", row.end)
  if end <= start {
    fail Mistake(row.line, "the event has to end after it starts")
  }

  Event {
    id: row.id,
    title: row.title,
    room,
    advertised: Span { start, end },
    setup: read_minutes(row.line, "setup", row.setup, blank: room_table.rooms[room].setup),
    cleanup: read_minutes(row.line, "cleanup", row.cleanup, blank: room_table.rooms[room].cleanup),
    copied_cells: row.copied_cells,
    row: position,
  }
}

fn read_time(row: EventRow, column: Str, cell: Str) -> WallTime {
  wall_clock.parse(cell) else fail Mistake(
    row.line,
    "{column} \"{cell}\" isn't a date and time such as 2027-03-04 14:30",
  )
}
