import ./bookings { Event, Span }
import ./command { event_header, series_header }
import ./old_rooms { read_rooms }

const three_rooms = "room,blocks\nHall,East; west ;;EAST\nEast,hall\nWest,\n"

fn mistakes_in(room_file: Str, event_rows: Str = "", headings: Str = event_header) -> List<Text> {
  _ = read_events(headings + event_rows, read_rooms(room_file)) catch e {
    return e.list.map(m => "{m.line}: {m.message}")
  }

  []
}

test "an event's cells go to the right fields, and a blank is 0 if its room gives none" {
  row = "7,Talk,WEST,1970-01-01 01:00,1970-01-01 02:00,15,\n"
  expect read_events(event_header + row, read_rooms(three_rooms)).bookings
      .map(booking => booking.event)
    == [
      Event {
        id: "7",
        title: "Talk",
        room: 2,
        advertised: Span { start: 3600, end: 7200 },
        setup: 15,
        cleanup: 0,
      },
    ]
}

test "each event with a mistake is named, in order" {
  rows = """
    1,,Attic,2027-03-04 10:00,2027-03-04 11:00,,
    1,,Hall,2027-03-04 10:00,2027-03-04 11:00,,
    ,,Hall,2027-03-04 10:00,2027-03-04 11:00,,
    2,,Hall,10:00,2027-03-04 11:00,,
    3,,Hall,2027-03-04 10:00,2027-02-30 11:00,,
    4,,Hall,2027-03-04 10:00,2027-03-04 10:00,,
    5,,Hall,2027-03-04 10:00,2027-03-04 11:00,-5,
    6,,Hall,2027-03-04 10:00,2027-03-04 11:00,,0:30
    7,,Hall,2027-03-04 10:00,2027-03-04 11:00,9223372036854775807,
    8,,Hall,2027-03-04 10:00,2027-03-04 11:00,,9223372036854775808
    """
  expect mistakes_in(three_rooms, rows) == [
    `2: the room "Attic" isn't in the room table`,
    `3: the id "1" is already on line 2`,
    "4: the event has no id",
    `5: start "10:00" isn't a date and time such as 2027-03-04 14:30`,
    `6: end "2027-02-30 11:00" isn't a date and time such as 2027-03-04 14:30`,
    "7: the event has to end after it starts",
    `8: setup "-5" isn't a number of minutes such as 15`,
    `9: cleanup "0:30" isn't a number of minutes such as 15`,
    "10: setup or cleanup reaches outside the years 0000 to 9999",
    `11: cleanup "9223372036854775808" isn't a number of minutes such as 15`,
  ]
}

test "a room's minutes can't take an event that uses them outside the calendar" {
  room_file = "room,blocks,{each("setup", "cleanup")}\nHall,,9223372036854775807\n"
  rows = """
    1,,Hall,2027-03-04 10:00,2027-03-04 11:00,0,0
    2,,Hall,2027-03-04 10:00,2027-03-04 11:00,,
    """
  expect mistakes_in(room_file, rows)
    == ["3: setup or cleanup reaches outside the years 0000 to 9999"]
}

test "a series is booked on each date, with all that its row says" {
  schedule = read_events(
    "Until,id,title,room,note,start,end,setup,cleanup, Repeat \n"
      + "1970-01-07,S,Vigil,Hall, Ann ,1969-12-31 23:59:30,1970-01-01 01:00,,5, weekly \n",
    read_rooms("room,blocks,setup\nHall,,30\n"),
  )
  first = Event {
    id: "S@1969-12-31",
    title: "Vigil",
    room: 0,
    advertised: Span { start: -30, end: 3600 },
    setup: 30,
    cleanup: 5,
    copied_cells: [" Ann "],
    is_in_series: true,
  }

  second = Event { ..first, id: "S@1970-01-07", advertised: Span { start: 604_770, end: 608_400 } }
  expect schedule.copied_headings == ["note"]
  expect schedule.bookings.map(booking => booking.event) == [first, second]
}

test "each series with a mistake is named, and so is an event that's only partly a series" {
  rows = """
    1,,Hall,2027-03-04 10:00,2027-03-04 11:00,,,weekly,,
    2,,Hall,2027-03-04 10:00,2027-03-04 11:00,,,,2027-03-04,
    3,,Hall,2027-03-04 10:00,2027-03-04 11:00,,,,,;
    4,,Hall,2027-03-04 10:00,2027-03-04 11:00,,, , ,\t
    5,,Hall,0000-01-01 00:00,0000-01-01 01:00,1,,daily,0000-01-02,
    6,,Hall,9999-12-30 23:00,9999-12-30 23:59,,1,daily,9999-12-31,
    7,,Hall,9999-12-30 23:00,9999-12-31 00:00,,,daily,9999-12-31,
    """
  expect mistakes_in(three_rooms, rows, series_header) == [
    `2: until "" isn't a date such as 2027-06-24`,
    "3: until and except are only for a series, and repeat is blank",
    "4: until and except are only for a series, and repeat is blank",
    "6: the booking on 0000-01-01 reaches outside the years 0000 to 9999",
    "7: the booking on 9999-12-31 reaches outside the years 0000 to 9999",
    "8: the booking on 9999-12-31 reaches outside the years 0000 to 9999",
  ]
}

test "an excepted date needn't fit the calendar" {
  rows = """
    1,,Hall,0000-01-01 00:00,0000-01-01 01:00,1,,daily,0000-01-02,0000-01-01
    2,,Hall,9999-12-30 23:00,9999-12-31 00:00,,,daily,9999-12-31,9999-12-31
    """
  expect mistakes_in(three_rooms, rows, series_header) == []
}

fn single_row(id: Str) -> Text { "{id},,East,2027-05-01 10:00,2027-05-01 11:00,,,,,\n" }

fn series_row(id: Str) -> Text {
  "{id},,Hall,2027-03-04 10:00,2027-03-04 11:00,,,weekly,2027-03-18,2027-03-11\n"
}

test "two bookings can't have one id, and the later row is named" {
  (single, weekly) = (single_row("S@2027-03-18"), series_row("S"))
  expect mistakes_in(
    three_rooms,
    each(single + weekly, weekly + single) + single_row(""),
    series_header,
  ) == [`3: a booking on line 2 already has the id "S@2027-03-18"`, "4: the event has no id"]
}

test "rows' own ids have to differ too, and that's only said once" {
  rows = series_row("S") + each(single_row("S"), series_row("S"))
  expect mistakes_in(three_rooms, rows, series_header) == [`3: the id "S" is already on line 2`]
  expect mistakes_in(three_rooms, single_row("a@b").repeat(2), series_header)
    == [`3: the id "a@b" is already on line 2`]
}

test "an id may look like a series' if no booking has it" {
  other = each(single_row("S@2027-03-11"), single_row("s@2027-03-18"), series_row("S@2027-03-18"))
  expect mistakes_in(three_rooms, series_row("S") + other, series_header) == []
}

// Replaces one byte, or cuts the text off there.
fn damaged(text: Str, position: u16, new_byte: u8?) -> List<u8> {
  var bytes = copy text.bytes
  at = Int(position) % bytes.size
  if new_byte is some(byte) { bytes[at] = byte } else { bytes.truncate(at) }
  bytes
}

test "a damaged series is read or refused, and never panics" (position: u16, new_byte: u8?) {
  events = series_header
    + "S,,West,9999-10-29 10:00,9999-10-29 11:00,15,5,last Friday,9999-12-31,9999-11-26;\n"
    + "T,,West,0000-01-01 10:00,0000-01-01 11:00,15,5,every 12 weeks,0000-12-31,0000-01-01\n"
  _ = read_events(damaged(events, position, new_byte), read_rooms(three_rooms)) catch e {
    expect not e.list.is_empty()
  }
}

test "a damaged file is read or refused, and never panics" (position: u16, new_byte: u8?) {
  events = event_header + "7,\"A, b\",West,2027-03-04 10:00,2027-03-04T11:00:30,15,5\n"
  _ = read_rooms(damaged(three_rooms, position, new_byte)) catch e { expect not e.list.is_empty() }
  _ = read_events(damaged(events, position, new_byte), read_rooms(three_rooms)) catch e {
    expect not e.list.is_empty()
  }
}
