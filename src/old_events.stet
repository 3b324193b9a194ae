// Reads the old calendar's file of events, and books them all.
import ./bookings { Booking }
import ./closed_days { ClosedDays }
import ./event_dates { Booked }
import ./event_rows {
  EventRow, are_booked_from, are_rows_of, count_skipped, event_column_names, event_format,
  has_each_date, is_bookable, is_booked_from,
}
import ./mistakes { refuse_if_any }
import ./old_rooms { RoomTable }
import ./sheet { Sheet, is_sheet_of, records_in }
import ./stray_quotes { are_single_rows }
import ./unique_ids {
  booked_ids_differ, dates_add_no_duplicates, duplicate_booking_ids, duplicate_row_ids,
  planned_ids_differ, row_ids_differ,
}

pub data Schedule {
  bookings: List<Booking>,
  copied_headings: List<Text>,  // none of these columns has an effect
  skipped: Size?,               // how many dates were closed, or none without --closed
}

// The schedule has the bookings of each of the file's records after the header, in order.
pub spec fn Schedule.is_read_from(
  self,
  records: [List<Text>],
  room_table: RoomTable,
  closed: ClosedDays,
) -> Bool {
  any file: Sheet {
    is_sheet_of(file, records, event_column_names())
      and @copied_headings == file.copied_headings
      and any rows: List<EventRow> {
        are_rows_of(rows, file)
          and are_booked_from(@bookings, rows, room_table, closed)
          and if @skipped is some(count) {
            count == count_skipped(rows, closed)
          } else {
            closed.is_empty()
          }
      }
  }
}

pub fn read_events(
  bytes: [u8],
  room_table: RoomTable,
  closed: ClosedDays = closed_days.always_open(),
) -> Schedule {
  claim if succeeds {
    records_in(bytes) is some(records) and result.is_read_from(records, room_table, closed)
  }

  claim if succeeds {
    records_in(bytes) is some(records) and are_single_rows(records, has_dates: true)
  }

  // The harm: an event goes missing, here or in an import that keeps one booking for each id.
  claim if succeeds {
    records_in(bytes) is some(records) and every row in 0..records.size - 1 {
      any booking in result.bookings { booking.event.row == row }
    }
  }

  claim if succeeds {
    every at, booking in result.bookings {
      every earlier in 0..at { result.bookings[earlier].event.id != booking.event.id }
    }
  }

  // The harm: the public is invited on a day when the doors are locked.
  claim if succeeds {
    every booking in result.bookings {
      not closed.include(booking.event.advertised.start.floor_div(86_400))
    }
  }

  file = sheet.parse(bytes, event_format)

  // Naming the sheet that the first claim is about spares the prover a long search.
  prove records_in(bytes) is some(records) and is_sheet_of(file, records, event_column_names())

  booked = book_all(event_rows.rows_of(file), room_table, closed)
  skipped = if closed.is_empty() { none } else { booked.skipped }
  Schedule { bookings: booked.bookings, copied_headings: file.copied_headings, skipped }
}

fn book_all(rows: [EventRow], room_table: RoomTable, closed: ClosedDays) -> Booked {
  // No event is dropped or moved.
  claim if succeeds {
    are_booked_from(result.bookings, rows, room_table, closed)
      and booked_ids_differ(result.bookings)
  }

  claim if succeeds { result.skipped == count_skipped(rows, closed) }
  claim succeeds
    == (row_ids_differ(rows)
      and (every row in rows { is_bookable(row, room_table, closed) })
      and planned_ids_differ(rows, closed))

  var booked = List<Booking>(), skipped: Size = 0, mistakes = duplicate_row_ids(rows)
  for done, row in rows {
    invariant every booking in booked {
      booking.event.row < done
        and is_booked_from(booking, rows[booking.event.row], room_table, closed)
    }

    invariant if mistakes.is_empty() {
      every at in 0..done { has_each_date(booked, at, rows[at], closed) }
    }

    invariant if row_ids_differ(rows)
        and every each in rows { is_bookable(each, room_table, closed) } {
      mistakes.is_empty()
    }

    invariant if mistakes.is_empty() {
      duplicate_row_ids(rows).is_empty()
        and every at in 0..done { is_bookable(rows[at], room_table, closed) }
    }

    invariant if mistakes.is_empty() { skipped == count_skipped(rows[..done], closed) }

    own = event_rows.book(row, done, room_table, closed) catch e {
      mistakes.push(e)
      continue
    }

    skipped += own.skipped
    booked.append(own.bookings)
  }

  prove if mistakes.is_empty() {
    booked_ids_differ(booked) == dates_add_no_duplicates(booked, rows)
      and booked_ids_differ(booked) == planned_ids_differ(rows, closed)
  } by {
    unique_ids.both_checks_are_enough(booked, rows, room_table, closed)
    unique_ids.booked_ids_differ_as_planned(booked, rows, room_table, closed)
  }

  refuse_if_any(mistakes + duplicate_booking_ids(booked, rows))
  Booked { bookings: booked, skipped }
}
