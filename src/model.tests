// Compares the command's files and report with a slow model that's written from the spec's words.
import csv
import random
import server/scenarios { read_file, run_command }
import ./command { with_files }
import ./drawn_calendar {
  Calendar, Closure, Closures, Days, Entry, Grid, Margin, MarginColumn, Repeats, RoomNumber,
  closed_options, copied_cells, copied_headings, event_id, room_count, room_name, series_in,
  time_of_day,
}

// A number in the event's cell stands. A blank takes its own room's, or none if that gives none.
fn settled(own: Margin?, column: MarginColumn?, room: RoomNumber) -> Int {
  match (own, column) {
    (some(margin), _) => margin.minutes
    (none, some(given)) => given.cells[room].minutes
    (none, none) => 0
  }
}

// One date of an event, with its minutes settled.
data Stay { row: Int, id: Text, entry: Entry, start: Int, end: Int, setup: Int, cleanup: Int }

// They're in order of row, and then of date.
fn stays_of(calendar: Calendar, repeats: Repeats?) -> List<Stay> {
  var stays = List<Stay>()
  for row, entry in calendar.entries {
    drawn = series_in(repeats, row)
    starts: List<Int> = if drawn is some(series) {
      series.starts(calendar.days, entry).0
    } else {
      [entry.start()]
    }

    for start in starts {
      stays.push(Stay {
        row,
        id: if drawn is none {
          event_id(row)
        } else {
          "{event_id(row)}@{calendar.days.date(start)}"
        },
        entry,
        start,
        end: start + entry.end() - entry.start(),
        setup: settled(entry.setup, calendar.room_setup, entry.room),
        cleanup: settled(entry.cleanup, calendar.room_cleanup, entry.room),
      })
    }
  }

  stays
}

// How many rows have no booking left, or have a cell or a booking past the year 9999. No other
// mistake is drawn.
fn count_mistakes(calendar: Calendar, repeats: Repeats?, stays: [Stay]) -> Int {
  var count = 0
  for row, entry in calendar.entries {
    if not stays.any(stay => stay.row == row) {
      count += 1
      continue
    }

    series = series_in(repeats, row) else continue
    times = stays.filter(stay => stay.row == row).map(stay => stay.departure())
      + [series.until(entry), series.start(entry) + entry.end() - entry.start()]
    if times.any(time => calendar.days.date(time).size > 10) { count += 1 }
  }

  count
}

fn Stay.arrival(self) -> Int { @start - 60 * @setup }
fn Stay.departure(self) -> Int { @end + 60 * @cleanup }

fn is_advertised_at(stay: Stay, time: Int) -> Bool { stay.start <= time < stay.end }

fn is_in_room_at(stay: Stay, time: Int) -> Bool { stay.arrival() <= time < stay.departure() }

// Every moment at which either event begins or ends anything, in order.
fn moments(x: Stay, y: Stay) -> List<Int> {
  [x.arrival(), x.start, x.end, x.departure(), y.arrival(), y.start, y.end, y.departure()].sorted()
}

fn during(days: Days, start: Int, end: Int) -> Text {
  is_one_day = days.date(start) == days.date(end)
  "{days.clock(start)} to {if is_one_day { time_of_day(end) } else { days.clock(end) }}"
}

fn description(days: Days, stay: Stay) -> Text {
  "    {stay.id} \"{stay.entry.title.shown}\" in {room_name(stay.entry.room)}"
    + ", {during(days, stay.start, stay.end)}"
    + ", setup {stay.setup} min, cleanup {stay.cleanup} min\n"
}

fn no_effect_line(file: Str, headings: [Text]) -> Text {
  if headings.is_empty() { return "" }
  "{file} columns with no effect: \"" + headings.join("\", \"") + "\"\n"
}

fn section(heading: Str, items: [Text]) -> Text { "\n{heading}: {items.size}\n{items.join("")}" }

data Pair { x: Stay, y: Stay, overlap: Text }

fn gathered(days: Days, pairs: [Pair]) -> List<Text> {
  var items = List<Text>()
  for _, group in pairs.group_by(pair => (pair.x.row, pair.y.row)) {
    for at, pair in group {
      words = "{pair.x.id} and {pair.y.id} overlap {pair.overlap}\n"
      if at == 0 {
        items.push("  {words}{description(days, pair.x)}{description(days, pair.y)}")
      } else {
        items.push("    also {words}")
      }
    }
  }

  items
}

fn one_way_items(blocks: Grid) -> List<Text> {
  var items = List<Text>()
  for a in 0..room_count {
    for b in 0..room_count {
      if blocks[a][b] and not blocks[b][a] {
        items.push("  {room_name(a)} blocks {room_name(b)}, but not the other way around\n")
      }
    }
  }

  items
}

// The report's four lists, word for word and in order.
fn expected_lists(calendar: Calendar, stays: [Stay]) -> Text {
  Calendar { days, blocks, .. } = calendar
  arrivals = List.filled_by(stays.size, at => at).sorted_by(at => (stays[at].arrival(), at))
  var exposed = List<Pair>(), seen = List<Pair>(), across = List<Pair>()
  for rank, earlier in arrivals {
    for later in arrivals[rank + 1..] {
      (i, j) = (min(earlier, later), max(earlier, later))
      (x, y) = (stays[i], stays[j])
      (a, b) = (x.entry.room, y.entry.room)
      times = moments(x, y)
      met = times.first_where(at => is_in_room_at(x, at) and is_in_room_at(y, at)) else continue
      parted = times.first_where(
        at => at > met and not (is_in_room_at(x, at) and is_in_room_at(y, at))
      ) else panic("everyone leaves")
      item = Pair { x, y, overlap: during(days, met, parted) }
      if a == b or (blocks[a][b] and blocks[b][a]) {
        was_seen = times.any(at => is_advertised_at(x, at) and is_advertised_at(y, at))
        if was_seen { seen.push(item) } else { exposed.push(item) }
      } else if blocks[a][b] or blocks[b][a] {
        across.push(item)
      }
    }
  }

  section("One-way restrictions, which the new system won't enforce", one_way_items(blocks))
    + section("Clashes newly exposed by setup and cleanup", gathered(days, exposed))
    + section("Clashes that were already in the advertised times", gathered(days, seen))
    + section(
      "Overlaps across a one-way restriction, which the new system won't notice",
      gathered(days, across),
    )
}

// Checks a saved file's header, and returns its other rows.
fn saved_rows(name: Str, own_headings: [Text], copied: [Text] = []) -> List<List<Text>> {
  rows = csv.rows(read_file("new/{name}") else panic("it was saved"), ',')
  expect rows[0] == own_headings + copied
  copy rows[1..]
}

fn expect_rooms(calendar: Calendar, rooms: [List<Text>], resources: [List<Text>]) {
  expect rooms.size == room_count
  expect Set.of(resources.map(resource => resource[0])).size == resources.size
  for a, row in rooms {
    listed = resources.filter(resource => resource[1].split(';').has(room_name(a)))
    cells: List<Text> = [room_name(a), listed.map(resource => resource[0]).join(";")]
    expect row == cells + calendar.copied_for_room(a)
    for b, other in rooms {
      is_shared = row[1].split(';').any(name => name != "" and other[1].split(';').has(name))
      expect is_shared == (a == b or (calendar.blocks[a][b] and calendar.blocks[b][a]))
    }
  }

  for resource in resources {
    users = rooms.filter(row => row[1].split(';').has(resource[0]))
    expect not users.is_empty()
    expect resource[1..] == [users.map(row => row[0]).join(";")]
  }
}

fn expect_bookings(calendar: Calendar, stays: [Stay], rooms: [List<Text>]) {
  bookings = saved_rows(
    "bookings.csv",
    ["id", "title", "room", "start", "end", "reserved_start", "reserved_end", "resources"],
    copied_headings(calendar.copied_event_columns),
  )
  expect bookings.size == stays.size
  for at, stay in stays {
    cells: List<Text> = [
      stay.id,
      stay.entry.title.text,
      room_name(stay.entry.room),
      calendar.days.clock(stay.start),
      calendar.days.clock(stay.end),
      calendar.days.clock(stay.arrival()),
      calendar.days.clock(stay.departure()),
      rooms[stay.entry.room][1],
    ]
    expect bookings[at] == cells + copied_cells(calendar.copied_event_columns, stay.row)
  }
}

// The seed chooses how the calendar is typed, which mustn't change the output.
fn expect_model(calendar: Calendar, repeats: Repeats?, seed: u32, closures: [Closure] = []) {
  closed = closures.flat_map(closure => closure.dates(calendar.days))
  planned = stays_of(calendar, repeats)
  stays = planned.filter(stay => not closed.has(calendar.days.date(stay.start)))
  var typist = random.new(seed)
  rooms_in = calendar.room_file(edit typist)
  events_in = calendar.event_file(repeats, edit typist)
  options = closed_options(closures, calendar.days, edit typist)
  with_files(rooms_in, events_in, () => {
    run = run_command("rooms events --out new {options}")
    mistakes = count_mistakes(calendar, repeats, stays)
    if mistakes > 0 {
      expect run.exit_code == 2 and run.stdout == "" and run.stderr.count("\n") == mistakes
      expect read_file("new/bookings.csv") is none
      return
    }

    expect run.stderr == ""
    rooms = saved_rows("rooms.csv", ["room", "resources"], calendar.copied_for_room(none))
    resources = saved_rows("resources.csv", ["resource", "rooms"])
    expect_rooms(calendar, rooms, resources)
    expect_bookings(calendar, stays, rooms)

    totals = "Rooms: {room_count}\nResources: {resources.size}\nBookings: {stays.size}\n"
    skipped = if closures.is_empty() {
      ""
    } else {
      "Skipped on closed days: {planned.size - stays.size}\n"
    }

    columns = no_effect_line("Room", copied_headings(calendar.copied_room_columns))
      + no_effect_line("Event", copied_headings(calendar.copied_event_columns))
    lists = expected_lists(calendar, stays)
    expect run.stdout == totals + skipped + columns + lists
    expect read_file("new/report.txt") == run.stdout
    expect run.exit_code == if lists.count(": 0\n") == 4 { 0 } else { 1 }
  })
}

test "the output matches the model" (calendar: Calendar, seed: u32) with scenarios {
  expect_model(calendar, none, seed)
}

test "the output matches the model when events repeat" (
  calendar: Calendar,
  repeats: Repeats,
  seed: u32,
) with scenarios {
  expect_model(calendar, repeats, seed)
}

test "the output matches the model when days are closed" (
  calendar: Calendar,
  repeats: Repeats,
  closures: Closures,
  seed: u32,
) with scenarios {
  expect_model(calendar, repeats, seed, closures)
}
