// Why the events are refused exactly when two bookings would have one id.
part of old_calendar

spec fn is_named_by(event: Event, row: Row) -> Bool {
  calls_for(row, event.day())
    and event.id.bytes == id_on(row, event.day())
    and event.is_repeated == (series_of(row).repeat != "")
    and not row.cells.is_empty()
}

proof fn id_is_from_row(booking: Booking, row: Row, room_table: RoomTable) {
  require is_booked_from(booking, row, room_table)
  claim is_named_by(booking.event, row)
}

// Once the rows' ids differ, only bookings of different rows have to be compared.
proof fn both_checks_are_enough(booked: [Booking], rows: [Row], room_table: RoomTable) {
  require are_booked_from(booked, rows, room_table), have_distinct_ids(rows)
  claim have_own_ids(booked) == share_ids_only_as_rows_do(booked, rows)

  prove every j in 0..booked.size {
    every i in 0..j {
      if share_ids_only_as_rows_do(booked, rows) { booked[i].event.id != booked[j].event.id }
    }
  } by {
    (a, b) = (booked[i].event, booked[j].event)
    dates_have_own_ids(rows[a.row].cells[0], a.day(), b.day())
  }
}

proof fn rows_show_each_repeat(booked: [Booking], rows: [Row], room_table: RoomTable) {
  require are_booked_from(booked, rows, room_table), give_distinct_ids(rows)
  claim have_own_ids(booked)

  prove every j in 0..booked.size {
    every i in 0..j { booked[i].event.id != booked[j].event.id }
  } by {
    (a, b) = (booked[i].event, booked[j].event)
    id_is_from_row(booked[i], rows[a.row], room_table)
    id_is_from_row(booked[j], rows[b.row], room_table)
    dates_have_own_ids(rows[a.row].cells[0], a.day(), b.day())
    prove if a.row < b.row { have_no_id_in_common(rows[a.row], rows[b.row]) }
  }
}

proof fn each_id_is_booked(
  booked: [Booking],
  rows: [Row],
  at: Int,
  day: DayNumber,
  room_table: RoomTable,
) {
  require are_booked_from(booked, rows, room_table)
  require 0 <= at < rows.size and calls_for(rows[at], day)
  claim any booking in booked {
    booking.event.row == at and booking.event.id.bytes == id_on(rows[at], day)
  }

  if booked.first_where(each => each.event.row == at and each.event.day() == day) is some(found) {
    id_is_from_row(found, rows[at], room_table)
  }
}

proof fn bookings_show_each_repeat(
  booked: [Booking],
  rows: [Row],
  i: Int,
  j: Int,
  room_table: RoomTable,
) {
  require are_booked_from(booked, rows, room_table), have_own_ids(booked), 0 <= i < j < rows.size
  claim have_no_id_in_common(rows[i], rows[j])

  prove every a: DayNumber {
    every b: DayNumber {
      if calls_for(rows[i], a) and calls_for(rows[j], b) { id_on(rows[i], a) != id_on(rows[j], b) }
    }
  } by {
    each_id_is_booked(booked, rows, i, a, room_table)
    each_id_is_booked(booked, rows, j, b, room_table)
  }
}

proof fn ids_repeat_as_rows_say(booked: [Booking], rows: [Row], room_table: RoomTable) {
  require are_booked_from(booked, rows, room_table)
  claim have_own_ids(booked) == give_distinct_ids(rows)

  if give_distinct_ids(rows) {
    rows_show_each_repeat(booked, rows, room_table)
  } else if have_own_ids(booked) {
    prove every j in 0..rows.size {
      every i in 0..j { have_no_id_in_common(rows[i], rows[j]) }
    } by {
      bookings_show_each_repeat(booked, rows, i, j, room_table)
    }
  }
}
