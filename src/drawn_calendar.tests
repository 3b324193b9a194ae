// A calendar for tests to generate, and the ways that people might type it into the two files.
// It uses none of the program's code, and no library for dates.
import random { Rng }

pub const room_count = 5
pub type RoomNumber = Int where 0 <= it < room_count
pub type Grid = [[Bool; room_count]; room_count]

// Each room's name in its own row, and another way to spell it.
const spellings: List<(Text, Text)> = [
  ("Hall", "HALL"),
  ("Hall, east", "hall, East"),
  ("Café", "CAFE\u{301}"),
  ("The \"Den\"", "the \"den\""),
  ("room 4", "Room 4"),
]

pub fn room_name(room: RoomNumber) -> Text { spellings[room].0 }

// Five days in a row. Times are counted in seconds from the midnight that begins the third, which
// is `weekday` days after a Monday.
pub table Days | dates: Str | weekday: Int {
  ordinary     | "2027-03-02 2027-03-03 2027-03-04 2027-03-05 2027-03-06" | 3
  new_year     | "2026-12-30 2026-12-31 2027-01-01 2027-01-02 2027-01-03" | 4
  leap_day     | "2028-02-28 2028-02-29 2028-03-01 2028-03-02 2028-03-03" | 2
  no_leap_day  | "2100-02-27 2100-02-28 2100-03-01 2100-03-02 2100-03-03" | 0
  epoch        | "1969-12-30 1969-12-31 1970-01-01 1970-01-02 1970-01-03" | 3
  earliest     | "0000-01-01 0000-01-02 0000-01-03 0000-01-04 0000-01-05" | 0
  latest       | "9999-12-27 9999-12-28 9999-12-29 9999-12-30 9999-12-31" | 2
}

pub const day = 86_400

// A series can go on past the five days, and even into the year 10000.
pub fn Days.date(self, time: Int) -> Text {
  listed = @dates.words().list()
  at = 2 + time.floor_div(day)
  if at < listed.size { return listed[at] }
  parts = listed[0].split('-').map(part => part.to_int() else panic("that's a number"))
  var year = parts[0], month = parts[1], date = parts[2] + at
  loop {
    is_leap = year % 400 == 0 or (year % 4 == 0 and year % 100 != 0)
    length = [31, if is_leap { 29 } else { 28 }, 31, 30, 31, 30, 31, 31, 30, 31, 30, 31][month - 1]
    if date <= length {
      return "{year.zero_pad(4)}-{month.zero_pad(2)}-{date.zero_pad(2)}"
    }

    (year, month, date) = (year + month / 12, month % 12 + 1, date - length)
  }
}

pub fn time_of_day(time: Int) -> Text {
  seconds = time.floor_mod(86_400)
  "{(seconds / 3600).zero_pad(2)}:{(seconds / 60 % 60).zero_pad(2)}:{(seconds % 60).zero_pad(2)}".trim_suffix(
    ":00"
  )
}

pub fn Days.clock(self, time: Int) -> Text { "{@date(time)} {time_of_day(time)}" }

// Times are at or near the quarter hours around that midnight, so that bookings often touch, or
// overlap or miss each other by very little.
pub type Quarter = Int where -8 <= it <= 16

pub table Nudge | seconds: Int {
  exact         | 0
  second_early  | -1
  second_late   | 1
  minute_late   | 60
}

pub table Length | minutes: Int {
  quarter        | 15
  half           | 30
  three_quarters | 45
  hour           | 60
  day_and_a_half | 2160
}

pub table Margin | minutes: Int {
  zero           | 0
  minute         | 1
  quarter        | 15
  half           | 30
  three_quarters | 45
  day            | 1440
}

// What a room's setup or cleanup cell might hold. It's copied too, so the typist can't vary it.
pub table RoomMargin | cell: Str | minutes: Int {
  blank              | ""        | 0
  spaces             | " \u{a0}" | 0
  zero               | "0"       | 0
  minute             | "1"       | 1
  half               | "30"      | 30
  padded             | " 045\t"  | 45
  day                | "1440"    | 1440
}

// A setup or cleanup column of the room table. It goes after `place` copied columns, or else last.
pub data MarginColumn { is_in_capitals: Bool, place: CopiedCount, cells: [RoomMargin; room_count] }

// What a title or a copied cell might hold, and how the report shows it.
pub table Words | text: Str    | shown: Str {
  plain         | "Talk"       | "Talk"
  blank         | ""           | ""
  quoted        | `a, "b"`     | `a, "b"`
  formula       | "=007; é"    | "=007; é"
  two_lines     | "one\r\ntwo" | "one\u{fffd}\u{fffd}two"
}

pub data Entry {
  room: RoomNumber,
  quarter: Quarter,
  length: Length,
  start_nudge: Nudge,
  end_nudge: Nudge,
  setup: Margin?,  // none is a blank cell
  cleanup: Margin?,
  title: Words,
}

pub fn Entry.start(self) -> Int { 900 * @quarter + @start_nudge.seconds }
pub fn Entry.end(self) -> Int { 900 * @quarter + 60 * @length.minutes + @end_nudge.seconds }

// `days` is about how far apart its dates are.
pub table Pattern | days: Int {
  daily           | 1
  weekly          | 7
  fortnightly     | 14
  every_52_weeks  | 364
  monthly         | 30
  counted_weekday | 28
  last_weekday    | 28
}

// How much later than its entry a series starts.
pub table Delay | days: Int {
  same_day      | 0
  next_day      | 1
  week          | 7
  four_weeks    | 28
  thirty_days   | 30
}

pub type Steps = Int where 0 <= it <= 4
pub type Slack = Int where -1 <= it <= 1

pub data Series {
  pattern: Pattern,
  delay: Delay,
  steps: Steps,         // `until` is about this many dates after the first,
  slack: Slack,         // and this many days more
  excepted: [Bool; 3],  // which dates to leave out, over and over
  spared: Steps,        // one date that's kept anyway
}

// What makes each entry a series, if anything does. A calendar with no Repeats at all is typed
// without the columns `repeat`, `until` and `except`.
pub type Repeats = [Series?; 12]

pub fn series_in(repeats: Repeats?, row: Int) -> Series? { (try repeats)[row] }

pub fn Series.start(self, entry: Entry) -> Int { entry.start() + day * @delay.days }

pub fn Series.until(self, entry: Entry) -> Int {
  @start(entry) + day * max(0, @steps * @pattern.days + @slack)
}

// What people would call that day of its month, such as "fourth" and then "last".
fn ordinals(days: Days, time: Int) -> List<Str> {
  date = days.date(time)
  number = date.last_bytes(2).to_int() else panic("that's a number")
  var names = List<Str>()
  for at, name in ["first", "second", "third", "fourth"] {
    if 7 * at < number <= 7 * at + 7 { names.push(name) }
  }

  if days.date(time + 7 * day).cut_last('-').0 != date.cut_last('-').0 { names.push("last") }
  names
}

fn Series.ordinal(self, days: Days, entry: Entry) -> Text {
  names = ordinals(days, @start(entry))
  names[if @pattern is :last_weekday { names.size - 1 } else { 0 }]
}

// The advertised starts of the dates that are kept, and of those that are excepted.
pub fn Series.starts(self, days: Days, entry: Entry) -> (List<Int>, List<Int>) {
  first = @start(entry)
  var all = List<Int>(), kept = List<Int>(), excepted = List<Int>()
  for passed in 0..=(@until(entry) - first) / day {
    time = first + day * passed
    is_due = match @pattern {
      :daily | :weekly | :fortnightly | :every_52_weeks => passed % @pattern.days == 0
      :monthly => days.date(time).last_bytes(2) == days.date(first).last_bytes(2)
      :counted_weekday | :last_weekday =>
        passed % 7 == 0 and ordinals(days, time).has(@ordinal(days, entry))
    }

    if is_due { all.push(time) }
  }

  for at, time in all {
    if @excepted[at % 3] and at != @spared % all.size {
      excepted.push(time)
    } else {
      kept.push(time)
    }
  }

  (kept, excepted)
}

// It starts some days after the third of the five, near a date that a series may have.
pub data Closure { pattern: Pattern, steps: Steps, slack: Slack, more_days: Delay }
pub type Closures = List<Closure> where 1 <= it.size <= 4

// --closed can't name a date after the year 9999.
fn nameable(days: Days, offset: Int) -> Int {
  if days is :latest { min(offset, 2) } else { offset }
}

// Its dates, in order.
pub fn Closure.dates(self, days: Days) -> List<Text> {
  first = (@steps + 1) * @pattern.days + @slack
  List.filled_by(@more_days.days + 1, at => days.date(day * nameable(days, first + at)))
}

// The uses of --closed, as they're typed in a shell.
pub fn closed_options(closures: [Closure], days: Days, edit typist: Rng) -> Text {
  var lists = List<List<Text>>()
  for closure in closures {
    dates = closure.dates(days)
    range = "{dates[0]}..{dates[dates.size - 1]}"
    entry = if dates.size == 1 { one_of([range, dates[0]], edit typist) } else { range }
    if lists.is_empty() or typist.chance(0.3) { lists.push([]) }
    lists[lists.size - 1].push(padded(entry, edit typist))
  }

  lists.map(list => "--closed '{list.join(",")}'").join(" ")
}

pub type Entries = List<Entry> where it.size <= 12
pub type CopiedCount = Int where 0 <= it <= 3

pub data Calendar {
  days: Days,
  blocks: Grid,
  room_setup: MarginColumn?,
  room_cleanup: MarginColumn?,
  entries: Entries,
  copied_room_columns: CopiedCount,
  copied_event_columns: CopiedCount,
}

// The ids aren't in the rows' order, so sorting by them would show.
pub fn event_id(row: Int) -> Text { "E{(row * 5 + 7) % 13}" }

pub fn copied_headings(count: CopiedCount) -> List<Text> {
  headings: List<Text> = ["Notes, \"if any\"", " Contact ", "Start time"]
  copy headings[..count]
}

// No two are alike, apart from the blank ones, so a cell in the wrong place would show.
pub fn copied_cells(count: CopiedCount, row: Int) -> List<Text> {
  List.filled_by(count, column => {
    words = Words.all[(row + column) % Words.all.size]
    if words is :blank { "" } else { " {words.text} {row}.{column} " }
  })
}

// The room table's other headings, or with a room its other cells, which rooms.csv has to carry.
pub fn Calendar.copied_for_room(self, room: RoomNumber?) -> List<Text> {
  count = @copied_room_columns
  var copied = if room is some(row) { copied_cells(count, row) } else { copied_headings(count) }
  for (name, drawn) in [("setup", @room_setup), ("cleanup", @room_cleanup)] {
    column = drawn else continue
    heading: Text = if column.is_in_capitals { " {name.upper_ascii()} " } else { name }
    cell: Text = if room is some(row) { column.cells[row].cell } else { heading }
    copied.insert(min(column.place, copied.size), cell)
  }

  copied
}

pub fn Calendar.room_file(self, edit typist: Rng) -> Text {
  headings: List<Text> = ["room", "blocks"]
  copied = @copied_for_room(none)
  var rows: List<List<Text>> = [typed_header(headings, copied, edit typist)]
  for a in 0..room_count {
    var listed = List<Text>()
    for b in 0..room_count {
      if @blocks[a][b] { listed.push(typed_room(b, edit typist)) }
    }

    if typist.chance(0.2) { listed = listed + listed }
    if typist.chance(0.3) {
      listed.insert(typist.below(listed.size + 1), padded("", edit typist))
    }

    cells: List<Text> = [padded(room_name(a), edit typist), listed.join(";")]
    rows.push(cells + @copied_for_room(a))
  }

  typed_file(rows, copied.size, edit typist)
}

pub fn Calendar.event_file(self, repeats: Repeats?, edit typist: Rng) -> Text {
  var headings: List<Text> = ["id", "title", "room", "start", "end", "setup", "cleanup"]
  if repeats is not none { headings.append(["repeat", "until", "except"]) }
  copied = copied_headings(@copied_event_columns)
  var rows: List<List<Text>> = [typed_header(headings, copied, edit typist)]
  for row, entry in @entries {
    series = series_in(repeats, row)
    delay = day * (series?.delay.days else 0)
    var cells: List<Text> = [
      padded(event_id(row), edit typist),
      padded(entry.title.text, edit typist),
      typed_room(entry.room, edit typist),
      typed_time(@days, entry.start() + delay, edit typist),
      typed_time(@days, entry.end() + delay, edit typist),
      typed_margin(entry.setup, edit typist),
      typed_margin(entry.cleanup, edit typist),
    ]
    if repeats is not none {
      for cell in typed_series(series, @days, entry, edit typist) {
        cells.push(padded(cell, edit typist))
      }
    }

    rows.push(cells + copied_cells(@copied_event_columns, row))
  }

  typed_file(rows, copied.size, edit typist)
}

fn typed_series(drawn: Series?, days: Days, entry: Entry, edit typist: Rng) -> List<Text> {
  series = drawn else return ["", "", ""]
  weekdays = "Monday Tuesday Wednesday Thursday Friday Saturday Sunday".words().list()
  weekday = weekdays[(days.weekday + series.start(entry).floor_div(day)).floor_mod(7)]
  repeat: Text = match series.pattern {
    :daily => "daily"
    :weekly => one_of(["weekly", "every 1 weeks"], edit typist)
    :fortnightly => one_of(["every 2 weeks", "Every 02 weeks"], edit typist)
    :every_52_weeks => "every 52 weeks"
    :monthly => "monthly"
    :counted_weekday | :last_weekday => "{series.ordinal(days, entry)} {weekday}"
  }

  var exceptions = series.starts(days, entry).1.map(time => padded(days.date(time), edit typist))
  if typist.chance(0.2) { exceptions = exceptions + exceptions }
  if typist.chance(0.3) { exceptions.push(padded("", edit typist)) }
  typist.shuffle(edit exceptions)
  [
    one_of([repeat, repeat.upper_ascii()], edit typist),
    days.date(series.until(entry)),
    exceptions.join(";"),
  ]
}

fn one_of(choices: [Str], edit typist: Rng) -> Text { choices[typist.below(choices.size)] }

fn padded(text: Str, edit typist: Rng) -> Text {
  one_of([text, text, " {text}", "\t{text}\u{a0}"], edit typist)
}

fn typed_header(headings: [Text], copied: [Text], edit typist: Rng) -> List<Text> {
  headings.map(
    heading => padded(one_of([heading, heading.upper_ascii()], edit typist), edit typist)
  ) + copied
}

fn typed_room(room: RoomNumber, edit typist: Rng) -> Text {
  padded(one_of([spellings[room].0, spellings[room].1], edit typist), edit typist)
}

fn typed_time(days: Days, time: Int, edit typist: Rng) -> Text {
  separator = one_of([" ", "T"], edit typist)
  zero_seconds = if time % 60 == 0 { one_of(["", ":00"], edit typist) } else { "" }
  padded("{days.date(time)}{separator}{time_of_day(time)}{zero_seconds}", edit typist)
}

fn typed_margin(drawn: Margin?, edit typist: Rng) -> Text {
  margin = drawn else return padded("", edit typist)
  padded(one_of(["{margin.minutes}", "0{margin.minutes}"], edit typist), edit typist)
}

// Each row ends with its copied cells, whose order the output has to keep. The other columns go
// anywhere among them, as do the blank columns and rows that spreadsheets leave.
fn typed_file(rows: [List<Text>], copied: Size, edit typist: Rng) -> Text {
  width = rows[0].size
  var columns = List.filled_by(copied, at => width - copied + at)
  for column in 0..width + typist.below(3) {
    if not columns.has(column) { columns.insert(typist.below(columns.size + 1), column) }
  }

  line_ending = one_of(["\n", "\r\n"], edit typist)
  var lines = List<Text>()
  for row in rows {
    if typist.chance(0.2) {
      lines.push(one_of(["", " ", ",".repeat(columns.size - 1)], edit typist))
    }

    lines.push(columns.map(column => typed_cell(row.get(column) else "", edit typist)).join(","))
  }

  one_of(["", "\u{feff}"], edit typist)
    + lines.join(line_ending)
    + one_of(["", line_ending], edit typist)
}

fn typed_cell(cell: Str, edit typist: Rng) -> Text {
  needs_quotes = cell.bytes.any(byte => byte is '"' | ',' | '\r' | '\n')
  if needs_quotes or typist.chance(0.2) { "\"" + cell.replace("\"", "\"\"") + "\"" } else { cell }
}
