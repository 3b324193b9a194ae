// The claims count the rows that the CSV library finds. These tests are about the rows that a
// person typed, which mistyped quotes can run together.
import random
import server/scenarios { CommandResult }
import ./command { clean_run, event_header, event_headings, expect_run, refusal }
import ./mistakes { Mistakes }
import ./old_events { read_events }
import ./old_rooms { read_rooms }

// `place` is a file and a line, as in `rooms:3`.
fn stray_quote_at(place: Str) -> CommandResult {
  refusal(
    "{place}: a quoted cell runs over what looks like another row;"
      + " check for a stray quote or a ditto mark; if the cell is meant, take out its line breaks"
  )
}

test "an event between two stray quotes isn't silently dropped or moved" with scenarios {
  (title_1, contact_1, title_2, contact_2) = each(
    ("Club", "\"", "Chess", "\""),
    ("\"", "Ann", "\"", "Bo"),
    ("\"Talk, Q&A", "Ann", "Vinyl 12\"", "Bo"),
  )
  events = "id,title,room,start,end,setup,cleanup,contact\n"
    + "1,{title_1},Hall,2027-03-04 10:00,2027-03-04 11:00,,,{contact_1}\n"
    + "2,{title_2},East,2027-03-04 11:00,2027-03-04 12:00,15,,{contact_2}\n"
  expect_run("room,blocks\nHall,East\nEast,Hall\n", events, stray_quote_at("events:2"))
}

test "a room between two ditto marks isn't silently lost, with its restriction" with scenarios {
  rooms = "room,blocks,floor\nHall,,1\nStudy,,\"\nMakerspace,Study,\"\n"
  expect_run(rooms, event_header, stray_quote_at("rooms:3"))
}

test "a two-line title with no closing quote doesn't take the next event's time" with scenarios {
  events = event_header
    + "B,\"Author talk\nwith signing,Hall,2027-03-04 10:00,2027-03-04 11:00,,\n"
    + "C,Vinyl night 12\",Hall,2027-03-04 10:30,2027-03-04 11:30,,\n"
  expect_run("room,blocks\nHall,\n", events, stray_quote_at("events:2"))
}

test "several ditto marks in a row don't drop an event or a room" with scenarios {
  dittos = `",","`
  events = "id,title,room,start,end,setup,cleanup,contact,phone,team\n"
    + "A,Tax help,Hall,2027-03-03 10:00,2027-03-03 11:00,,,Ann,x12,Adults\n"
    + "B,Talk,Hall,2027-03-04 10:00,2027-03-04 11:00,,,{dittos}\n"
    + "C,Chess,Hall,2027-03-04 10:00,2027-03-04 11:00,,,{dittos}\n"
  expect_run("room,blocks\nHall,\n", events, stray_quote_at("events:3"))
  rooms = "room,blocks,floor,seats,phone\nHall,,1,80,x12\n"
    + "Study,,{dittos}\nStory corner,Hall,{dittos}\n"
  expect_run(rooms, event_header, stray_quote_at("rooms:3"))
}

test "a blank cell in quotes doesn't hide a room between two ditto marks" with scenarios {
  rooms = "room,floor,blocks\nHall,1,Study\nStudy,\",\"\"\nStory corner,\",Hall\n"
  expect_run(rooms, event_header, stray_quote_at("rooms:3"))
}

test "a note that could be two rows is refused, until its line break is taken out" with scenarios {
  rooms = "room,blocks,notes\r\nHall,,\"Piano\r\nchairs, tables, stage\"\r\n"
  expect_run(rooms, event_header, stray_quote_at("rooms:2"))
  totals = "Rooms: 1\nResources: 1\nBookings: 0\nRoom columns with no effect: \"notes\"\n"
  expect_run(rooms.replace("Piano\r\n", "Piano "), event_header, clean_run(totals))
}

test "a note is accepted if one side of its line break lacks a comma or a date" with scenarios {
  rooms = "room,notes,blocks\nHall,\"Has chairs, tables,\nand a piano\",\n"
  events = "id,title,room,start,end,setup,cleanup,description\n"
    + "A,Crafts,Hall,2027-03-04 10:00,2027-03-04 11:00,,,\"All welcome.\n"
    + "Bring pens, paper, glue, tape, card, ink, wool, felt, pins and string.\"\n"
  totals = "Rooms: 1\nResources: 1\nBookings: 1\n"
    + "Room columns with no effect: \"notes\"\n"
    + "Event columns with no effect: \"description\"\n"
  expect_run(rooms, events, clean_run(totals))
}

// Each has a header and five rows, and ends with a copied column and a blank one.
const typed_rooms = """
  room,blocks,floor,
  Hall,,1,
  Study,,2,
  Story,Quiet,1,
  Quiet,story; Study,1,
  Makerspace,Hall,,
  """

const typed_events = """
  id,title,room,start,end,setup,cleanup,contact,
  1,Talk,Hall,2027-03-04 10:00,2027-03-04 11:00,15,5,Ann,
  2,Club, hall ,2027-03-04T11:00,2027-03-04T12:00,,,Bo,
  3,,Story,2027-03-04 11:00:30,2027-03-05 09:00,,30,,
  4,Chess,Quiet,2027-03-06 10:00,2027-03-06 11:00,5,,Cy,
  5,Tax help,Study,2027-03-06 10:00,2027-03-06 11:00,,,Di,
  """

const typed_series = """
  id,title,room,start,end,setup,cleanup,repeat,until,except
  1,Talk,Hall,2027-03-04 10:00,2027-03-04 11:00,15,5,weekly,2027-03-18,2027-03-11
  2,Club,Study,2027-03-04 11:00,2027-03-04 12:00,,,daily,2027-03-05,
  """

type Slip = ditto | unclosed | unclosed_with_comma | unopened | unopened_with_comma

fn Slip.applied_to(self, cell: Str) -> Text {
  match self {
    :ditto => "\""
    :unclosed => "\"{cell}"
    :unclosed_with_comma => "\"{cell}, and more"
    :unopened => "{cell}\""
    :unopened_with_comma => "{cell}, and more\""
  }
}

// Two slips at a time, since one alone isn't CSV. The seed orders the rows and the columns.
data Typist { seed: u32, first: Slip, second: Slip, uses_crlf: Bool }

// Returns the file with its slips in every two cells of a column, and in two cells of any columns.
fn Typist.versions_of(self, file: Str) -> List<Text> {
  var rng = random.new(@seed), rows = file.lines().map(line => line.split(',').list())
  var columns = List.filled_by(rows[0].size, at => at)
  rng.shuffle(edit columns)
  rng.shuffle(edit rows[1..])
  var versions = List<Text>()
  for upper in 0..rows.size {
    for lower in upper + 1..rows.size {
      for column in columns {
        for other_column in [column, rng.below(columns.size)] {
          var typed = rows.map(row => columns.map(at => copy row[at]))
          typed[upper][column] = @first.applied_to(typed[upper][column])
          typed[lower][other_column] = @second.applied_to(typed[lower][other_column])
          versions.push(
            typed.map(row => row.join(",")).join(if @uses_crlf { "\r\n" } else { "\n" })
          )
        }
      }
    }
  }

  versions
}

test "wherever two quotes are mistyped, no room is lost, since the table is refused" (
  typist: Typist,
) {
  expect read_rooms(typed_rooms).rooms.size == 5
  for text in typist.versions_of(typed_rooms) { expect read_rooms(text) fails Mistakes { .. } }
}

test "wherever two quotes are mistyped, no event is lost, since the file is refused" (
  typist: Typist,
) {
  room_table = read_rooms(typed_rooms)
  expect read_events(typed_events, room_table).bookings.size == 5
  for text in typist.versions_of(typed_events) {
    expect read_events(text, room_table) fails Mistakes { .. }
  }
}

test "wherever two quotes are mistyped, no series is lost either" (typist: Typist) {
  room_table = read_rooms(typed_rooms)
  expect read_events(typed_series, room_table).bookings.size == 4
  for text in typist.versions_of(typed_series) {
    expect read_events(text, room_table) fails Mistakes { .. }
  }
}

// Retypes the rows under the header with any number of slips, among cells that are rightly quoted
// and notes of several lines. Each row keeps its commas, and an event keeps the date of its start.
fn mistyped(file: Str, edit rng: random.Rng) -> Text {
  var rows = file.lines().map(line => line.split(',').list())
  rng.shuffle(edit rows[1..])
  var columns = List.filled_by(rows[0].size, at => at)
  columns.retain(at => rows[0][at] != "" or rng.chance(0.3))
  rng.shuffle(edit columns)

  // Slips seldom make valid CSV unless they line up, so most go in the same few columns.
  is_prone = List.filled_by(rows[0].size, _ => rng.chance(0.25))
  var lines = List<Text>()
  for at, row in rows {
    is_careless = at > 0 and rng.chance(0.4)
    var cells = List<Text>()
    for column in columns {
      var cell = copy row[column]
      if at > 0 and rows[0][column] is "title" | "contact" | "floor" {
        while rng.chance(0.2) {
          cell.add(if rng.chance(0.5) { "\nand more" } else { ",\nmore" })
        }
      }

      slip = Slip.all[rng.below(Slip.all.size)]
      loses_start = slip is :ditto and rows[0][column] == "start"
      if is_careless and not loses_start and rng.chance(if is_prone[column] { 0.9 } else { 0.03 }) {
        cell = slip.applied_to(cell)
      } else if cell.has('\n') or rng.chance(if cell == "" { 0.3 } else { 0.03 }) {
        cell = "\"{cell}\""
      }

      cells.push(cell)
    }

    lines.push(cells.join(","))
  }

  lines.join(if rng.chance(0.5) { "\r\n" } else { "\n" })
}

test "however many quotes are mistyped, a table that's accepted has every room" (seed: u32) {
  // Only Hall is blocked, so nothing else would give away that one of the others had gone.
  file = "room,blocks,floor,contact,\nHall,,1,Ann,\nStudy,,,Bo,\nStory,Hall,2,,\n"
  var rng = random.new(seed)
  for _ in 0..200 {
    room_table = read_rooms(mistyped(file, edit rng)) catch _ { continue }
    expect room_table.rooms.size == 3
  }
}

test "however many quotes are mistyped, a file that's accepted has every event" (seed: u32) {
  room_table = read_rooms(typed_rooms)
  var rng = random.new(seed)
  for _ in 0..100 {
    for file in [typed_events, typed_series] {
      schedule = read_events(mistyped(file, edit rng), room_table) catch _ { continue }
      rows = Set.of(schedule.bookings.map(booking => booking.event.row))
      expect rows.size == file.lines().size - 1
    }
  }
}

test "stray quotes are noticed around every row at once, and in rooms' names" {
  text = each(
    "room,blocks,\"floor\nHall,,1\nStudy,,\", upstairs",
    "room,blocks\n\"Makerspace,Hall\nHall\",",
  )
  expect read_rooms(text) fails Mistakes { list: [_] }
}

test "an event's note may have any number of commas, and a room's only until it could be a row" {
  sentence = "pens, paper, glue, tape, card, ink, wool, felt, pins, Hall, string".split(',').list()
  room_table = read_rooms(typed_rooms)
  for before in 0..=sentence.size {
    for after in 0..=sentence.size {
      note = "Bring{sentence[..before].join(",")}\nand {sentence[..after].join(",")}"
      room_file = "room,blocks,note\nHall,,\"{note}\"\n"
      if after <= 2 {
        expect read_rooms(room_file).rooms.map(room => room.copied_cells) == [[note]]
      } else {
        expect stray_quote_lines(room_file) == [2]
      }

      schedule = read_events(
        "id,title,room,start,end,setup,cleanup,note\n"
          + "1,\"{note}.\",Hall,2027-03-04 10:00,2027-03-04 11:00,,,\"{note}\"\n",
        room_table,
      )
      expect schedule.bookings.map(booking => booking.event.copied_cells) == [[note]]
    }
  }
}

fn stray_quote_lines(room_file: Str, event_file: Str = event_header) -> List<Size> {
  _ = read_events(event_file, read_rooms(room_file)) catch e {
    return e.list.filter(each => each.message.contains("stray quote")).map(each => each.line)
  }

  []
}

test "a heading may have a line break or a comma, but not both" {
  expect read_rooms("room,blocks,\"Seats\n(most)\",\"a, b\"\n").copied_headings
    == ["Seats\n(most)", "a, b"]
  expect stray_quote_lines("\nroom,blocks,\"Seats,\nat most\"\n{each("", "Hall,,9\n")}") == [2]
  expect stray_quote_lines(typed_rooms, "{event_headings},\"a\r\nb,\",\"c,\nd\"\n") == [1]
  expect stray_quote_lines("room,\"blocks\nHall,\"\n") == [1]
}

test "each row that could be two is named once, where it starts, even if it's ragged or blank" {
  rows = "A,\"\nB,\nC,\"\n" + "\nD,\n" + "E,\"\n\",F\n" + ",\"\n\",\n"
  expect stray_quote_lines("room,blocks\n" + rows) == [2, 7, 9]
}

test "a row needs the commas between the header's cells, named or not, and none from inside them" {
  expect stray_quote_lines("room,blocks,\"a,b\"\nHall,,\"x\n,,\"\n") == [2]
  expect stray_quote_lines("room,blocks,a,\nHall,,\"x,\n,,\",\n") == [2]
  expect read_rooms("room,blocks,a,\nHall,,\"x,\n,\",\n") succeeds
}

// No two pieces make a date by being side by side.
table Piece  | text: Str          | commas: Int | is_date: Bool {
  comma      | ","                | 1           | false
  list       | ", a,, b,"         | 4           | false
  lf         | "\n"               | 0           | false
  crlf       | "\r\n"             | 0           | false
  lone_cr    | "\r."              | 0           | false
  quote      | "\"\""             | 0           | false
  date       | "2027-03-04"       | 0           | true
  any_digits | "x99999-99-999"    | 0           | true
  short_date | " 2027-03-4 "      | 0           | false
  slashes    | " 2027/03/04 "     | 0           | false
  split_date | " 2027-\"\"03-04 " | 0           | false
}

test "a row is refused for its quotes exactly when some cut gives two that could be rows" (
  first: List<Piece>,
  last: List<Piece>,
  is_event: Bool,
) {
  // The row's own cells come between the two drawn ones, and have just a row's commas and dates.
  commas = if is_event { 8 } else { 3 }
  var outer_parts = List<List<Piece>>()
  for at, piece in first {
    if piece is :lf | :crlf { outer_parts.push(copy first[..at]) }
  }

  for at, piece in last {
    if piece is :lf | :crlf { outer_parts.push(copy last[at..]) }
  }

  is_refused = outer_parts.any(part => {
    part.sum(piece => piece.commas) >= commas and (not is_event or part.any(piece => piece.is_date))
  })

  (a, z) = (first.map(piece => piece.text).join(""), last.map(piece => piece.text).join(""))
  lines = if is_event {
    cells = "1,Talk,Hall,2027-03-04 10:00,2027-03-04 11:00,,"
    stray_quote_lines(typed_rooms, "a,{event_headings},z\n\"{a}\",{cells},\"{z}\"\n")
  } else {
    stray_quote_lines("a,room,blocks,z\n\"{a}\",Hall,,\"{z}\"\n")
  }

  if is_refused { expect lines == [2] } else { expect lines.is_empty() }
}
