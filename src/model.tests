// Compares the command's files and report with a slow model that's written from the spec's words.
import csv
import random
import server/scenarios { read_file, run_command }
import ./drawn_calendar {
  Calendar, Days, Entry, Grid, Margin, MarginColumn, RoomNumber, copied_cells, copied_headings,
  event_id, room_count, room_name, time_of_day,
}
import ./main

// A number in the event's cell stands. A blank takes its own room's, or none if that gives none.
fn settled(own: Margin?, column: MarginColumn?, room: RoomNumber) -> Int {
  match (own, column) {
    (some(margin), _) => margin.minutes
    (none, some(given)) => given.cells[room].minutes
    (none, none) => 0
  }
}

// An event with its minutes settled.
data Stay { entry: Entry, setup: Int, cleanup: Int }

fn stay_of(calendar: Calendar, row: Int) -> Stay {
  entry = calendar.entries[row]
  Stay {
    entry,
    setup: settled(entry.setup, calendar.room_setup, entry.room),
    cleanup: settled(entry.cleanup, calendar.room_cleanup, entry.room),
  }
}

fn Stay.arrival(self) -> Int { @entry.start() - 60 * @setup }
fn Stay.departure(self) -> Int { @entry.end() + 60 * @cleanup }

fn is_advertised_at(stay: Stay, time: Int) -> Bool { stay.entry.start() <= time < stay.entry.end() }

fn is_in_room_at(stay: Stay, time: Int) -> Bool { stay.arrival() <= time < stay.departure() }

// Every moment at which either event begins or ends anything, in order.
fn moments(x: Stay, y: Stay) -> List<Int> {
  [
    x.arrival(),
    x.entry.start(),
    x.entry.end(),
    x.departure(),
    y.arrival(),
    y.entry.start(),
    y.entry.end(),
    y.departure(),
  ].sorted()
}

fn during(days: Days, start: Int, end: Int) -> Text {
  is_one_day = days.date(start) == days.date(end)
  "{days.clock(start)} to {if is_one_day { time_of_day(end) } else { days.clock(end) }}"
}

fn description(calendar: Calendar, row: Int) -> Text {
  Stay { entry, setup, cleanup } = stay_of(calendar, row)
  "    {event_id(row)} \"{entry.title.shown}\" in {room_name(entry.room)}"
    + ", {during(calendar.days, entry.start(), entry.end())}"
    + ", setup {setup} min, cleanup {cleanup} min\n"
}

fn section(heading: Str, items: [Text]) -> Text { "\n{heading}: {items.size}\n{items.join("")}" }

fn one_way_items(blocks: Grid) -> List<Text> {
  var items = List<Text>()
  for a in 0..room_count {
    for b in 0..room_count {
      if blocks[a][b] and not blocks[b][a] {
        items.push("  {room_name(a)} blocks {room_name(b)}, but not the other way around\n")
      }
    }
  }

  items
}

// The report's four lists, word for word and in order.
fn expected_lists(calendar: Calendar) -> Text {
  Calendar { days, blocks, entries, .. } = calendar
  stays = List.filled_by(entries.size, row => stay_of(calendar, row))
  arrivals = List.filled_by(entries.size, row => row).sorted_by(row => (stays[row].arrival(), row))
  var exposed = List<Text>(), seen = List<Text>(), across = List<Text>()
  for rank, earlier in arrivals {
    for later in arrivals[rank + 1..] {
      (i, j) = (min(earlier, later), max(earlier, later))
      (x, y) = (stays[i], stays[j])
      (a, b) = (x.entry.room, y.entry.room)
      times = moments(x, y)
      met = times.first_where(at => is_in_room_at(x, at) and is_in_room_at(y, at)) else continue
      parted = times.first_where(
        at => at > met and not (is_in_room_at(x, at) and is_in_room_at(y, at))
      ) else panic("everyone leaves")
      item = "  {event_id(i)} and {event_id(j)} overlap {during(days, met, parted)}\n"
        + description(calendar, i)
        + description(calendar, j)
      if a == b or (blocks[a][b] and blocks[b][a]) {
        was_seen = times.any(at => is_advertised_at(x, at) and is_advertised_at(y, at))
        if was_seen { seen.push(item) } else { exposed.push(item) }
      } else if blocks[a][b] or blocks[b][a] {
        across.push(item)
      }
    }
  }

  section("One-way restrictions, which the new system won't enforce", one_way_items(blocks))
    + section("Clashes newly exposed by setup and cleanup", exposed)
    + section("Clashes that were already in the advertised times", seen)
    + section("Overlaps across a one-way restriction, which the new system won't notice", across)
}

// Checks a saved file's header, and returns its other rows.
fn saved_rows(name: Str, own_headings: [Text], copied: [Text] = []) -> List<List<Text>> {
  rows = csv.rows(read_file("new/{name}") else panic("it was saved"), ',')
  expect rows[0] == own_headings + copied
  copy rows[1..]
}

fn expect_rooms(calendar: Calendar, rooms: [List<Text>], resources: [List<Text>]) {
  expect rooms.size == room_count
  expect Set.of(resources.map(resource => resource[0])).size == resources.size
  for a, row in rooms {
    listed = resources.filter(resource => resource[1].split(';').has(room_name(a)))
    cells: List<Text> = [room_name(a), listed.map(resource => resource[0]).join(";")]
    expect row == cells + calendar.room_details(a)
    for b, other in rooms {
      is_shared = row[1].split(';').any(name => name != "" and other[1].split(';').has(name))
      expect is_shared == (a == b or (calendar.blocks[a][b] and calendar.blocks[b][a]))
    }
  }

  for resource in resources {
    users = rooms.filter(row => row[1].split(';').has(resource[0]))
    expect not users.is_empty()
    expect resource[1..] == [users.map(row => row[0]).join(";")]
  }
}

fn expect_bookings(calendar: Calendar, rooms: [List<Text>]) {
  bookings = saved_rows(
    "bookings.csv",
    ["id", "title", "room", "start", "end", "reserved_start", "reserved_end", "resources"],
    copied_headings(calendar.copied_event_columns),
  )
  expect bookings.size == calendar.entries.size
  for row, entry in calendar.entries {
    cells: List<Text> = [
      event_id(row),
      entry.title.text,
      room_name(entry.room),
      calendar.days.clock(entry.start()),
      calendar.days.clock(entry.end()),
      calendar.days.clock(stay_of(calendar, row).arrival()),
      calendar.days.clock(stay_of(calendar, row).departure()),
      rooms[entry.room][1],
    ]
    expect bookings[row] == cells + copied_cells(calendar.copied_event_columns, row)
  }
}

// The seed chooses how the calendar is typed, which mustn't change the output.
test "the output matches the model" (calendar: Calendar, seed: u32) with scenarios {
  var typist = random.new(seed)
  rooms_in = calendar.room_file(edit typist)
  events_in = calendar.event_file(edit typist)
  scenarios.run(
    main.main,
    autostart: false,
    files: [("rooms", rooms_in.bytes), ("events", events_in.bytes)],
    () => {
      run = run_command("rooms events --out new")
      expect run.stderr == ""
      rooms = saved_rows("rooms.csv", ["room", "resources"], calendar.room_details(none))
      resources = saved_rows("resources.csv", ["resource", "rooms"])
      expect_rooms(calendar, rooms, resources)
      expect_bookings(calendar, rooms)

      totals =
        "Rooms: {room_count}\nResources: {resources.size}\nBookings: {calendar.entries.size}\n"
      lists = expected_lists(calendar)
      expect run.stdout == totals + lists
      expect read_file("new/report.txt") == run.stdout
      expect run.exit_code == if lists.count(": 0\n") == 4 { 0 } else { 1 }
    },
  )
}
