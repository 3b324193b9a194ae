// Checks that no id is used twice, since an import might keep only one booking for each.
//
// A row's id is its `id` cell. A single event's booking has that id too, but each of a series' adds
// `@` and its date. So there are two checks, one of the rows and one of the bookings.
part proofs/unique_ids

import time { DayNumber }
import ./bookings { Booking, Event, dated_id, dates_have_own_ids }
import ./closed_days { ClosedDays }
import ./event_rows { EventRow, are_booked_from, is_booked_from, is_planned_on }
import ./mistakes { Mistake }
import ./old_rooms { RoomTable }

// No two rows have the same `id` cell.
pub spec fn row_ids_differ(rows: [EventRow]) -> Bool {
  every j in 0..rows.size {
    every i in 0..j { rows[i].id != rows[j].id }
  }
}

// The id that the row's booking on `day` is to have.
spec fn planned_id(row: EventRow, day: DayNumber) -> [u8] {
  if row.dates.repeat == "" { row.id.bytes } else { dated_id(row.id, day) }
}

// No two of the rows would each have a booking with the same id.
pub spec fn planned_ids_differ(rows: [EventRow], closed: ClosedDays) -> Bool {
  every j in 0..rows.size {
    every i in 0..j { share_no_planned_id(rows[i], rows[j], closed) }
  }
}

spec fn share_no_planned_id(row: EventRow, other: EventRow, closed: ClosedDays) -> Bool {
  opaque

  every a: DayNumber {
    every b: DayNumber {
      if is_planned_on(row, a, closed) and is_planned_on(other, b, closed) {
        planned_id(row, a) != planned_id(other, b)
      }
    }
  }
}

// No two of the bookings that were made have the same id.
pub spec fn booked_ids_differ(booked: [Booking]) -> Bool {
  every at, booking in booked {
    every earlier in 0..at { booked[earlier].event.id != booking.event.id }
  }
}

// There's no series, or else two bookings only have the same id if their rows do.
pub spec fn dates_add_no_duplicates(booked: [Booking], rows: [EventRow]) -> Bool {
  (every booking in booked { not booking.event.is_in_series }) or every j in 0..booked.size {
    every i in 0..j {
      (a, b) = (booked[i].event, booked[j].event)
      a.id != b.id or (rows.get(a.row) is some(x) and rows.get(b.row) is some(y) and x.id == y.id)
    }
  }
}

// Returns a mistake for each row whose id an earlier row has. A blank id is left to `read_event`.
pub fn duplicate_row_ids(rows: [EventRow]) -> List<Mistake> {
  claim if every row in rows { row.id != "" } { result.is_empty() == row_ids_differ(rows) }

  var first_lines = Map<Text, Size>(), mistakes = List<Mistake>()
  for done, row in rows {
    invariant every id: Text {
      first_lines.has(id) == (id != "" and any at in 0..done { rows[at].id == id })
    }

    id = row.id
    if first_lines.get(id) is some(line) {
      mistakes.push(Mistake(row.line, "the id \"{id}\" is already on line {line}"))
    } else if not id.is_empty() {
      first_lines[id] = row.line
    }
  }

  mistakes
}

// Returns a mistake for each booking whose id an earlier booking has. Rows that have the same id
// are left to `duplicate_row_ids`, which names them once.
pub fn duplicate_booking_ids(booked: [Booking], rows: [EventRow]) -> List<Mistake> {
  proved require every booking in booked { booking.event.row < rows.size }
  claim result.is_empty() == dates_add_no_duplicates(booked, rows)

  if not booked.any(booking => booking.event.is_in_series) { return [] }
  var first_rows = Map<Text, Size>(), mistakes = List<Mistake>()
  for done, booking in booked {
    invariant every key, at in first_rows {
      any i in 0..done { booked[i].event.id == key and booked[i].event.row == at }
    }

    invariant if mistakes.is_empty() {
      every i in 0..done {
        first_rows.get(booked[i].event.id) is some(at)
          and rows[at].id == rows[booked[i].event.row].id
      }
    }

    id = booking.event.id
    row = rows[booking.event.row]
    earlier = rows[first_rows.get_or_insert(id, booking.event.row)]
    if earlier.id != row.id {
      mistakes.push(
        Mistake(row.line, "a booking on line {earlier.line} already has the id \"{id}\"")
      )
    }
  }

  mistakes
}
