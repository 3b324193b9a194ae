// A calendar for tests to generate, and the ways that people might type it into the two files.
// It uses none of the program's code, and no library for dates.
import random { Rng }

pub const room_count = 5
pub type RoomNumber = Int where 0 <= it < room_count
pub type Grid = [[Bool; room_count]; room_count]

// Each room's name in its own row, and another way to spell it.
const spellings: List<(Text, Text)> = [
  ("Hall", "HALL"),
  ("Hall, east", "hall, East"),
  ("Café", "CAFE\u{301}"),
  ("The \"Den\"", "the \"den\""),
  ("room 4", "Room 4"),
]

pub fn room_name(room: RoomNumber) -> Text { spellings[room].0 }

// Five days in a row. Times are counted in seconds from the midnight that begins the third.
pub table Days | dates: Str {
  ordinary     | "2027-03-02 2027-03-03 2027-03-04 2027-03-05 2027-03-06"
  new_year     | "2026-12-30 2026-12-31 2027-01-01 2027-01-02 2027-01-03"
  leap_day     | "2028-02-28 2028-02-29 2028-03-01 2028-03-02 2028-03-03"
  no_leap_day  | "2100-02-27 2100-02-28 2100-03-01 2100-03-02 2100-03-03"
  epoch        | "1969-12-30 1969-12-31 1970-01-01 1970-01-02 1970-01-03"
  earliest     | "0000-01-01 0000-01-02 0000-01-03 0000-01-04 0000-01-05"
  latest       | "9999-12-27 9999-12-28 9999-12-29 9999-12-30 9999-12-31"
}

pub fn Days.date(self, time: Int) -> Text { @dates.words().list()[2 + time.floor_div(86_400)] }

pub fn time_of_day(time: Int) -> Text {
  seconds = time.floor_mod(86_400)
  "{(seconds / 3600).zero_pad(2)}:{(seconds / 60 % 60).zero_pad(2)}:{(seconds % 60).zero_pad(2)}".trim_suffix(
    ":00"
  )
}

pub fn Days.clock(self, time: Int) -> Text { "{@date(time)} {time_of_day(time)}" }

// Times are at or near the quarter hours around that midnight, so that bookings often touch, or
// overlap or miss each other by very little.
pub type Quarter = Int where -8 <= it <= 16

pub table Nudge | seconds: Int {
  exact         | 0
  second_early  | -1
  second_late   | 1
  minute_late   | 60
}

pub table Length | minutes: Int {
  quarter        | 15
  half           | 30
  three_quarters | 45
  hour           | 60
  day_and_a_half | 2160
}

pub table Margin | minutes: Int {
  zero           | 0
  minute         | 1
  quarter        | 15
  half           | 30
  three_quarters | 45
  day            | 1440
}

// What a room's setup or cleanup cell might hold. It's copied too, so the typist can't vary it.
pub table RoomMargin | cell: Str | minutes: Int {
  blank              | ""        | 0
  spaces             | " \u{a0}" | 0
  zero               | "0"       | 0
  minute             | "1"       | 1
  half               | "30"      | 30
  padded             | " 045\t"  | 45
  day                | "1440"    | 1440
}

// A setup or cleanup column of the room table. It goes after `place` copied columns, or else last.
pub data MarginColumn { is_in_capitals: Bool, place: CopiedCount, cells: [RoomMargin; room_count] }

// What a title or a copied cell might hold, and how the report shows it.
pub table Words | text: Str    | shown: Str {
  plain         | "Talk"       | "Talk"
  blank         | ""           | ""
  quoted        | `a, "b"`     | `a, "b"`
  formula       | "=007; é"    | "=007; é"
  two_lines     | "one\r\ntwo" | "one\u{fffd}\u{fffd}two"
}

pub data Entry {
  room: RoomNumber,
  quarter: Quarter,
  length: Length,
  start_nudge: Nudge,
  end_nudge: Nudge,
  setup: Margin?,  // none is a blank cell
  cleanup: Margin?,
  title: Words,
}

pub fn Entry.start(self) -> Int { 900 * @quarter + @start_nudge.seconds }
pub fn Entry.end(self) -> Int { 900 * @quarter + 60 * @length.minutes + @end_nudge.seconds }

pub type Entries = List<Entry> where it.size <= 12
pub type CopiedCount = Int where 0 <= it <= 3

pub data Calendar {
  days: Days,
  blocks: Grid,
  room_setup: MarginColumn?,
  room_cleanup: MarginColumn?,
  entries: Entries,
  copied_room_columns: CopiedCount,
  copied_event_columns: CopiedCount,
}

// The ids aren't in the rows' order, so sorting by them would show.
pub fn event_id(row: Int) -> Text { "E{(row * 5 + 7) % 13}" }

pub fn copied_headings(count: CopiedCount) -> List<Text> {
  headings: List<Text> = ["Notes, \"if any\"", " Contact ", "Start time"]
  copy headings[..count]
}

// No two are alike, apart from the blank ones, so a cell in the wrong place would show.
pub fn copied_cells(count: CopiedCount, row: Int) -> List<Text> {
  List.filled_by(count, column => {
    words = Words.all[(row + column) % Words.all.size]
    if words is :blank { "" } else { " {words.text} {row}.{column} " }
  })
}

// The room table's other headings, or with a room its other cells, which rooms.csv has to carry.
pub fn Calendar.room_details(self, room: RoomNumber?) -> List<Text> {
  count = @copied_room_columns
  var details = if room is some(row) { copied_cells(count, row) } else { copied_headings(count) }
  for (name, drawn) in [("setup", @room_setup), ("cleanup", @room_cleanup)] {
    column = drawn else continue
    heading: Text = if column.is_in_capitals { " {name.upper_ascii()} " } else { name }
    cell: Text = if room is some(row) { column.cells[row].cell } else { heading }
    details.insert(min(column.place, details.size), cell)
  }

  details
}

pub fn Calendar.room_file(self, edit typist: Rng) -> Text {
  headings: List<Text> = ["room", "blocks"]
  copied = @room_details(none)
  var rows: List<List<Text>> = [typed_header(headings, copied, edit typist)]
  for a in 0..room_count {
    var listed = List<Text>()
    for b in 0..room_count {
      if @blocks[a][b] { listed.push(typed_room(b, edit typist)) }
    }

    if typist.chance(0.2) { listed = listed + listed }
    if typist.chance(0.3) {
      listed.insert(typist.below(listed.size + 1), padded("", edit typist))
    }

    cells: List<Text> = [padded(room_name(a), edit typist), listed.join(";")]
    rows.push(cells + @room_details(a))
  }

  typed_file(rows, copied.size, edit typist)
}

pub fn Calendar.event_file(self, edit typist: Rng) -> Text {
  headings: List<Text> = ["id", "title", "room", "start", "end", "setup", "cleanup"]
  copied = copied_headings(@copied_event_columns)
  var rows: List<List<Text>> = [typed_header(headings, copied, edit typist)]
  for row, entry in @entries {
    cells: List<Text> = [
      padded(event_id(row), edit typist),
      padded(entry.title.text, edit typist),
      typed_room(entry.room, edit typist),
      typed_time(@days, entry.start(), edit typist),
      typed_time(@days, entry.end(), edit typist),
      typed_margin(entry.setup, edit typist),
      typed_margin(entry.cleanup, edit typist),
    ]
    rows.push(cells + copied_cells(@copied_event_columns, row))
  }

  typed_file(rows, copied.size, edit typist)
}

fn one_of(choices: [Str], edit typist: Rng) -> Text { choices[typist.below(choices.size)] }

fn padded(text: Str, edit typist: Rng) -> Text {
  one_of([text, text, " {text}", "\t{text}\u{a0}"], edit typist)
}

fn typed_header(headings: [Text], copied: [Text], edit typist: Rng) -> List<Text> {
  headings.map(
    heading => padded(one_of([heading, heading.upper_ascii()], edit typist), edit typist)
  ) + copied
}

fn typed_room(room: RoomNumber, edit typist: Rng) -> Text {
  padded(one_of([spellings[room].0, spellings[room].1], edit typist), edit typist)
}

fn typed_time(days: Days, time: Int, edit typist: Rng) -> Text {
  separator = one_of([" ", "T"], edit typist)
  zero_seconds = if time % 60 == 0 { one_of(["", ":00"], edit typist) } else { "" }
  padded("{days.date(time)}{separator}{time_of_day(time)}{zero_seconds}", edit typist)
}

fn typed_margin(drawn: Margin?, edit typist: Rng) -> Text {
  margin = drawn else return padded("", edit typist)
  padded(one_of(["{margin.minutes}", "0{margin.minutes}"], edit typist), edit typist)
}

// Each row ends with its copied cells, whose order the output has to keep. The other columns go
// anywhere among them, as do the blank columns and rows that spreadsheets leave.
fn typed_file(rows: [List<Text>], copied: Size, edit typist: Rng) -> Text {
  width = rows[0].size
  var columns = List.filled_by(copied, at => width - copied + at)
  for column in 0..width + typist.below(3) {
    if not columns.has(column) { columns.insert(typist.below(columns.size + 1), column) }
  }

  line_ending = one_of(["\n", "\r\n"], edit typist)
  var lines = List<Text>()
  for row in rows {
    if typist.chance(0.2) {
      lines.push(one_of(["", " ", ",".repeat(columns.size - 1)], edit typist))
    }

    lines.push(columns.map(column => typed_cell(row.get(column) else "", edit typist)).join(","))
  }

  one_of(["", "\u{feff}"], edit typist)
    + lines.join(line_ending)
    + one_of(["", line_ending], edit typist)
}

fn typed_cell(cell: Str, edit typist: Rng) -> Text {
  needs_quotes = cell.bytes.any(byte => byte is '"' | ',' | '\r' | '\n')
  if needs_quotes or typist.chance(0.2) { "\"" + cell.replace("\"", "\"\"") + "\"" } else { cell }
}
