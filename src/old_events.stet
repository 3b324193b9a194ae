// Reads the old calendar's file of events, and books them all.
part proofs/booking_ids

import time { DayNumber }
import ./bookings { Booking, Event, Span, dated_id, dates_have_own_ids }
import ./closed_days { ClosedDays }
import ./minutes { read_minutes, says_minutes }
import ./mistakes { Mistake, refuse_if_any }
import ./old_rooms { RoomTable }
import ./event_dates { Booked, are_by_row_and_date }
import ./sheet { Row, Sheet, is_sheet_of, records_in }
import ./stray_quotes { are_single_rows }
import ./wall_clock { WallTime }

pub data Schedule {
  bookings: List<Booking>,
  copied_headings: List<Text>,
  skipped: Size?,  // how many more would have been on closed days, or none if no day is closed
}

// The schedule has the bookings of each of the file's records after the header, in order.
pub spec fn Schedule.is_read_from(
  self,
  records: [List<Text>],
  room_table: RoomTable,
  closed: ClosedDays,
) -> Bool {
  any file: Sheet {
    is_sheet_of(
      file,
      records,
      ["id", "title", "room", "start", "end", "setup", "cleanup", "repeat", "until", "except"],
      optional: ["repeat", "until", "except"],
    )
      and are_booked_from(@bookings, file.rows, room_table, closed)
      and (if @skipped is some(count) {
        count == count_skipped(file.rows, closed)
      } else {
        closed.is_empty()
      })
      and @copied_headings == file.copied_headings
  }
}

pub fn read_events(
  bytes: [u8],
  room_table: RoomTable,
  closed: ClosedDays = closed_days.always_open(),
) -> Schedule {
  claim if succeeds {
    records_in(bytes) is some(records) and result.is_read_from(records, room_table, closed)
  }

  claim if succeeds {
    records_in(bytes) is some(records) and are_single_rows(records, has_dates: true)
  }

  // The harm: an event goes missing, here or in an import that keeps one booking for each id.
  claim if succeeds {
    records_in(bytes) is some(records) and every row in 0..records.size - 1 {
      any booking in result.bookings { booking.event.row == row }
    }
  }

  claim if succeeds {
    every at, booking in result.bookings {
      every earlier in 0..at { result.bookings[earlier].event.id != booking.event.id }
    }
  }

  // The harm: the public is invited on a day when the doors are locked.
  claim if succeeds {
    every booking in result.bookings {
      not closed.include(booking.event.advertised.start.floor_div(86_400))
    }
  }

  // Setup and cleanup are required, or a misspelled heading would silently lose them.
  file = sheet.parse(
    bytes,
    known: ["id", "title", "room", "start", "end", "setup", "cleanup", "repeat", "until", "except"],
    reserved: ["reserved_start", "reserved_end", "resources"],
    guarded: ["repeat", "until", "except"],
    optional: ["repeat", "until", "except"],
    has_dates: true,
  )

  // Naming the sheet that the first claim is about spares the prover a long search.
  prove records_in(bytes) is some(records)
    and is_sheet_of(
      file,
      records,
      ["id", "title", "room", "start", "end", "setup", "cleanup", "repeat", "until", "except"],
      optional: ["repeat", "until", "except"],
    )

  booked = book_all(file.rows, room_table, closed)
  skipped = if closed.is_empty() { none } else { booked.skipped }
  Schedule { bookings: booked.bookings, copied_headings: file.copied_headings, skipped }
}

// Every part of the event is what its row says, and minutes that it leaves blank are its room's.
spec fn is_from(event: Event, row: Row, room_table: RoomTable) -> Bool {
  row.cells is [id, title, room, start, end, setup, cleanup, _, _, _]
    and event.id == id
    and event.title == title
    and room_table.find(room) == event.room
    and wall_clock.parse(start) == event.advertised.start
    and wall_clock.parse(end) == event.advertised.end
    and says_minutes(setup, event.setup, blank: room_table.rooms[event.room].setup)
    and says_minutes(cleanup, event.cleanup, blank: room_table.rooms[event.room].cleanup)
    and event.copied_cells == row.copied_cells
    and not event.is_repeated
}

spec fn date_rule_of(row: Row) -> event_dates.DateRule {
  [.., repeat, until, exceptions] = row.cells
    else return event_dates.DateRule { repeat: "", until: "", exceptions: "" }
  event_dates.DateRule { repeat, until, exceptions }
}

spec fn is_booked_from(
  booking: Booking,
  row: Row,
  room_table: RoomTable,
  closed: ClosedDays,
) -> Bool {
  any event: Event {
    is_from(event, row, room_table) and date_rule_of(row).makes_booking(event, booking, closed)
  }
}

spec fn calls_for(row: Row, day: DayNumber, closed: ClosedDays) -> Bool {
  row.cells is [_, _, _, start, ..]
    and wall_clock.parse(start) is some(first)
    and date_rule_of(row).books_on(first.floor_div(86_400), day, closed)
}

// There's exactly one booking for each date of each row, and no other.
spec fn are_booked_from(
  bookings: [Booking],
  rows: [Row],
  room_table: RoomTable,
  closed: ClosedDays,
) -> Bool {
  are_by_row_and_date(bookings)
    and (every booking in bookings {
      rows.get(booking.event.row) is some(row) and is_booked_from(booking, row, room_table, closed)
    })
    and every at, row in rows { has_each_date(bookings, at, row, closed) }
}

spec fn has_each_date(bookings: [Booking], position: Int, row: Row, closed: ClosedDays) -> Bool {
  (any booking in bookings { booking.event.row == position }) and every day: DayNumber {
    if calls_for(row, day, closed) {
      any booking in bookings { booking.event.row == position and booking.event.day() == day }
    }
  }
}

spec fn skipped_of(row: Row, closed: ClosedDays) -> Int {
  [_, _, _, start, ..] = row.cells else return 0
  first = wall_clock.parse(start) else return 0
  date_rule_of(row).count_skipped(first.floor_div(86_400), closed)
}

spec fn count_skipped(rows: [Row], closed: ClosedDays) -> Int {
  rows.sum(row => skipped_of(row, closed))
}

// The row describes an event that has an id, and that can be booked on each of its dates.
spec fn is_bookable(row: Row, room_table: RoomTable, closed: ClosedDays) -> Bool {
  any event: Event {
    is_from(event, row, room_table)
      and not event.id.is_empty()
      and date_rule_of(row).can_book(event, closed)
  }
}

spec fn have_distinct_ids(rows: [Row]) -> Bool {
  every j in 0..rows.size {
    every i in 0..j { rows[i].cells.first() != rows[j].cells.first() }
  }
}

// No two of the rows would each have a booking with the same id.
spec fn give_distinct_ids(rows: [Row], closed: ClosedDays) -> Bool {
  every j in 0..rows.size {
    every i in 0..j { have_no_id_in_common(rows[i], rows[j], closed) }
  }
}

spec fn have_no_id_in_common(row: Row, other: Row, closed: ClosedDays) -> Bool {
  opaque

  every a: DayNumber {
    every b: DayNumber {
      if calls_for(row, a, closed) and calls_for(other, b, closed) {
        id_on(row, a) != id_on(other, b)
      }
    }
  }
}

spec fn id_on(row: Row, day: DayNumber) -> [u8] {
  id = row.cells.first() else return []
  if date_rule_of(row).repeat == "" { id.bytes } else { dated_id(id, day) }
}

spec fn have_own_ids(booked: [Booking]) -> Bool {
  every at, booking in booked {
    every earlier in 0..at { booked[earlier].event.id != booking.event.id }
  }
}

// What `repeated_booking_ids` looks for isn't there.
spec fn share_ids_only_as_rows_do(booked: [Booking], rows: [Row]) -> Bool {
  (every booking in booked { not booking.event.is_repeated }) or every j in 0..booked.size {
    every i in 0..j {
      (a, b) = (booked[i].event, booked[j].event)
      a.id != b.id
        or (rows.get(a.row) is some(x)
          and rows.get(b.row) is some(y)
          and x.cells.first() == y.cells.first())
    }
  }
}

fn book_all(rows: [Row], room_table: RoomTable, closed: ClosedDays) -> Booked {
  // No event is dropped or moved.
  claim if succeeds {
    are_booked_from(result.bookings, rows, room_table, closed) and have_own_ids(result.bookings)
  }

  claim if succeeds { result.skipped == count_skipped(rows, closed) }
  claim succeeds
    == (have_distinct_ids(rows)
      and (every row in rows { is_bookable(row, room_table, closed) })
      and give_distinct_ids(rows, closed))

  var booked = List<Booking>(), skipped: Size = 0, mistakes = repeated_ids(rows)
  for done, row in rows {
    invariant every booking in booked {
      booking.event.row < done
        and is_booked_from(booking, rows[booking.event.row], room_table, closed)
    }

    invariant if mistakes.is_empty() {
      every at in 0..done { has_each_date(booked, at, rows[at], closed) }
    }

    invariant if have_distinct_ids(rows)
        and every each in rows { is_bookable(each, room_table, closed) } {
      mistakes.is_empty()
    }

    invariant if mistakes.is_empty() {
      repeated_ids(rows).is_empty()
        and every at in 0..done { is_bookable(rows[at], room_table, closed) }
    }

    invariant if mistakes.is_empty() { skipped == count_skipped(rows[..done], closed) }

    own = book(row, done, room_table, closed) catch e {
      mistakes.push(e)
      continue
    }

    skipped += own.skipped
    booked.append(own.bookings)
  }

  prove if mistakes.is_empty() {
    have_own_ids(booked) == share_ids_only_as_rows_do(booked, rows)
      and have_own_ids(booked) == give_distinct_ids(rows, closed)
  } by {
    both_checks_are_enough(booked, rows, room_table, closed)
    ids_repeat_as_rows_say(booked, rows, room_table, closed)
  }

  refuse_if_any(mistakes + repeated_booking_ids(booked, rows))
  Booked { bookings: booked, skipped }
}

// An import might keep only one of two bookings that have the same id.
fn repeated_ids(rows: [Row]) -> List<Mistake> {
  claim if every row in rows { row.cells.first() != "" } {
    result.is_empty() == have_distinct_ids(rows)
  }

  var first_lines = Map<Text, Size>(), mistakes = List<Mistake>()
  for done, row in rows {
    invariant every id: Text {
      first_lines.has(id) == (id != "" and any at in 0..done { rows[at].cells.first() == id })
    }

    id = row.cells[0]
    if first_lines.get(id) is some(line) {
      mistakes.push(Mistake(row.line, "the id \"{id}\" is already on line {line}"))
    } else if not id.is_empty() {
      first_lines[id] = row.line
    }
  }

  mistakes
}

// Rows with different ids can still give two bookings the same one, since a series adds `@` and a
// date to its own. Rows that have the same id are left to `repeated_ids`, which names them once.
fn repeated_booking_ids(booked: [Booking], rows: [Row]) -> List<Mistake> {
  proved require every booking in booked { booking.event.row < rows.size }
  claim result.is_empty() == share_ids_only_as_rows_do(booked, rows)

  if not booked.any(booking => booking.event.is_repeated) { return [] }
  var first_rows = Map<Text, Size>(), mistakes = List<Mistake>()
  for done, booking in booked {
    invariant every key, at in first_rows {
      any i in 0..done { booked[i].event.id == key and booked[i].event.row == at }
    }

    invariant if mistakes.is_empty() {
      every i in 0..done {
        first_rows.get(booked[i].event.id) is some(at)
          and rows[at].cells.first() == rows[booked[i].event.row].cells.first()
      }
    }

    id = booking.event.id
    row = rows[booking.event.row]
    earlier = rows[first_rows.get_or_insert(id, booking.event.row)]
    if earlier.cells[0] != row.cells[0] {
      mistakes.push(
        Mistake(row.line, "a booking on line {earlier.line} already has the id \"{id}\"")
      )
    }
  }

  mistakes
}

fn book(row: Row, position: Size, room_table: RoomTable, closed: ClosedDays) -> Booked {
  claim if succeeds {
    every booking in result.bookings {
      booking.event.row == position and is_booked_from(booking, row, room_table, closed)
    }
  }

  claim if succeeds {
    are_by_row_and_date(result.bookings) and has_each_date(result.bookings, position, row, closed)
  }

  claim if succeeds { result.skipped == skipped_of(row, closed) }
  claim succeeds == is_bookable(row, room_table, closed)

  event = read_event(row, position, room_table)
  [.., repeat, until, exceptions] = row.cells else panic("a row has a cell for each known column")
  event_dates.DateRule { repeat, until, exceptions }.book(event, closed) catch e {
    fail Mistake(row.line, e.message)
  }
}

// For a series, this is the pattern for its bookings: it has the row's own id and first date.
fn read_event(row: Row, position: Size, room_table: RoomTable) -> Event {
  claim if succeeds { is_from(result, row, room_table) and result.row == position }

  [id, title, room_name, start_cell, end_cell, setup_cell, cleanup_cell, _, _, _] =
    row.cells else panic("a row has a cell for each known column")
  if id.is_empty() { fail Mistake(row.line, "the event has no id") }
  room = room_table.find(room_name)
    else fail Mistake(row.line, "the room \"{room_name}\" isn't in the room table")
  start = read_time(row, "start", start_cell)
  end = read_time(row, "end", end_cell)
  if end <= start {
    fail Mistake(row.line, "the event has to end after it starts")
  }

  Event {
    id,
    title,
    room,
    advertised: Span { start, end },
    setup: read_minutes(row.line, "setup", setup_cell, blank: room_table.rooms[room].setup),
    cleanup: read_minutes(row.line, "cleanup", cleanup_cell, blank: room_table.rooms[room].cleanup),
    copied_cells: row.copied_cells,
    row: position,
  }
}

fn read_time(row: Row, column: Str, cell: Str) -> WallTime {
  wall_clock.parse(cell) else fail Mistake(
    row.line,
    "{column} \"{cell}\" isn't a date and time such as 2027-03-04 14:30",
  )
}
