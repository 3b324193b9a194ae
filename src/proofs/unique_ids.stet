// Why the events are refused exactly when two bookings would have one id.
part of unique_ids

spec fn is_named_by(event: Event, row: EventRow, closed: ClosedDays) -> Bool {
  is_planned_on(row, event.day(), closed)
    and event.id.bytes == planned_id(row, event.day())
    and event.is_in_series == (row.dates.repeat != "")
}

proof fn id_is_from_row(
  booking: Booking,
  row: EventRow,
  room_table: RoomTable,
  closed: ClosedDays,
) {
  require is_booked_from(booking, row, room_table, closed)
  claim is_named_by(booking.event, row, closed)
}

// Once the rows' ids differ, only bookings of different rows have to be compared.
pub proof fn both_checks_are_enough(
  booked: [Booking],
  rows: [EventRow],
  room_table: RoomTable,
  closed: ClosedDays,
) {
  require are_booked_from(booked, rows, room_table, closed), row_ids_differ(rows)
  claim booked_ids_differ(booked) == dates_add_no_duplicates(booked, rows)

  prove every j in 0..booked.size {
    every i in 0..j {
      if dates_add_no_duplicates(booked, rows) { booked[i].event.id != booked[j].event.id }
    }
  } by {
    (a, b) = (booked[i].event, booked[j].event)
    dates_have_own_ids(rows[a.row].id, a.day(), b.day())
  }
}

proof fn ids_differ(a: Event, row: EventRow, b: Event, other: EventRow, closed: ClosedDays) {
  require is_named_by(a, row, closed), is_named_by(b, other, closed)
  require share_no_planned_id(row, other, closed)
  claim a.id != b.id
}

proof fn booked_ids_differ_if_planned_do(
  booked: [Booking],
  rows: [EventRow],
  room_table: RoomTable,
  closed: ClosedDays,
) {
  require are_booked_from(booked, rows, room_table, closed), planned_ids_differ(rows, closed)
  claim booked_ids_differ(booked)

  prove every j in 0..booked.size {
    every i in 0..j { booked[i].event.id != booked[j].event.id }
  } by {
    (a, b) = (booked[i].event, booked[j].event)
    id_is_from_row(booked[i], rows[a.row], room_table, closed)
    id_is_from_row(booked[j], rows[b.row], room_table, closed)
    dates_have_own_ids(rows[a.row].id, a.day(), b.day())
    if a.row < b.row { ids_differ(a, rows[a.row], b, rows[b.row], closed) }
  }
}

proof fn each_id_is_booked(
  booked: [Booking],
  rows: [EventRow],
  at: Int,
  day: DayNumber,
  room_table: RoomTable,
  closed: ClosedDays,
) {
  require are_booked_from(booked, rows, room_table, closed)
  require 0 <= at < rows.size and is_planned_on(rows[at], day, closed)
  claim any booking in booked {
    booking.event.row == at and booking.event.id.bytes == planned_id(rows[at], day)
  }

  if booked.first_where(each => each.event.row == at and each.event.day() == day) is some(found) {
    id_is_from_row(found, rows[at], room_table, closed)
  }
}

proof fn planned_ids_differ_if_booked_do(
  booked: [Booking],
  rows: [EventRow],
  i: Int,
  j: Int,
  room_table: RoomTable,
  closed: ClosedDays,
) {
  require are_booked_from(booked, rows, room_table, closed),
    booked_ids_differ(booked),
    0 <= i < j < rows.size
  claim share_no_planned_id(rows[i], rows[j], closed)

  prove every a: DayNumber {
    every b: DayNumber {
      if is_planned_on(rows[i], a, closed) and is_planned_on(rows[j], b, closed) {
        planned_id(rows[i], a) != planned_id(rows[j], b)
      }
    }
  } by {
    each_id_is_booked(booked, rows, i, a, room_table, closed)
    each_id_is_booked(booked, rows, j, b, room_table, closed)
  }
}

pub proof fn booked_ids_differ_as_planned(
  booked: [Booking],
  rows: [EventRow],
  room_table: RoomTable,
  closed: ClosedDays,
) {
  require are_booked_from(booked, rows, room_table, closed)
  claim booked_ids_differ(booked) == planned_ids_differ(rows, closed)

  if planned_ids_differ(rows, closed) {
    booked_ids_differ_if_planned_do(booked, rows, room_table, closed)
  } else if booked_ids_differ(booked) {
    prove every j in 0..rows.size {
      every i in 0..j { share_no_planned_id(rows[i], rows[j], closed) }
    } by {
      planned_ids_differ_if_booked_do(booked, rows, i, j, room_table, closed)
    }
  }
}
