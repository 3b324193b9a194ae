// Compares the command's files and report with a slow model that's written from the spec's words.
import csv
import random
import server/scenarios { read_file, run_command }
import ./drawn_calendar {
  Calendar, Days, Entry, Grid, copied_cells, copied_headings, event_id, room_count, room_name,
  time_of_day,
}
import ./main

fn is_advertised_at(entry: Entry, time: Int) -> Bool { entry.start() <= time < entry.end() }

fn is_in_room_at(entry: Entry, time: Int) -> Bool { entry.arrival() <= time < entry.departure() }

// Every moment at which either event begins or ends anything, in order.
fn moments(x: Entry, y: Entry) -> List<Int> {
  [
    x.arrival(),
    x.start(),
    x.end(),
    x.departure(),
    y.arrival(),
    y.start(),
    y.end(),
    y.departure(),
  ].sorted()
}

fn during(days: Days, start: Int, end: Int) -> Text {
  is_one_day = days.date(start) == days.date(end)
  "{days.clock(start)} to {if is_one_day { time_of_day(end) } else { days.clock(end) }}"
}

fn description(calendar: Calendar, row: Int) -> Text {
  entry = calendar.entries[row]
  "    {event_id(row)} \"{entry.title.shown}\" in {room_name(entry.room)}"
    + ", {during(calendar.days, entry.start(), entry.end())}"
    + ", setup {entry.setup.minutes} min, cleanup {entry.cleanup.minutes} min\n"
}

fn section(heading: Str, items: [Text]) -> Text { "\n{heading}: {items.size}\n{items.join("")}" }

fn one_way_items(blocks: Grid) -> List<Text> {
  var items = List<Text>()
  for a in 0..room_count {
    for b in 0..room_count {
      if blocks[a][b] and not blocks[b][a] {
        items.push("  {room_name(a)} blocks {room_name(b)}, but not the other way around\n")
      }
    }
  }

  items
}

// The report's four lists, word for word and in order.
fn expected_lists(calendar: Calendar) -> Text {
  Calendar { days, blocks, entries, .. } = calendar
  arrivals =
    List.filled_by(entries.size, row => row).sorted_by(row => (entries[row].arrival(), row))
  var exposed = List<Text>(), seen = List<Text>(), across = List<Text>()
  for rank, earlier in arrivals {
    for later in arrivals[rank + 1..] {
      (i, j) = (min(earlier, later), max(earlier, later))
      (x, y) = (entries[i], entries[j])
      times = moments(x, y)
      met = times.first_where(at => is_in_room_at(x, at) and is_in_room_at(y, at)) else continue
      parted = times.first_where(
        at => at > met and not (is_in_room_at(x, at) and is_in_room_at(y, at))
      ) else panic("everyone leaves")
      item = "  {event_id(i)} and {event_id(j)} overlap {during(days, met, parted)}\n"
        + description(calendar, i)
        + description(calendar, j)
      if x.room == y.room or (blocks[x.room][y.room] and blocks[y.room][x.room]) {
        was_seen = times.any(at => is_advertised_at(x, at) and is_advertised_at(y, at))
        if was_seen { seen.push(item) } else { exposed.push(item) }
      } else if blocks[x.room][y.room] or blocks[y.room][x.room] {
        across.push(item)
      }
    }
  }

  section("One-way restrictions, which the new system won't enforce", one_way_items(blocks))
    + section("Clashes newly exposed by setup and cleanup", exposed)
    + section("Clashes that were already in the advertised times", seen)
    + section("Overlaps across a one-way restriction, which the new system won't notice", across)
}

// Checks a saved file's header, and returns its other rows.
fn saved_rows(name: Str, own_headings: [Text], copied: [Text] = []) -> List<List<Text>> {
  rows = csv.rows(read_file("new/{name}") else panic("it was saved"), ',')
  expect rows[0] == own_headings + copied
  copy rows[1..]
}

fn expect_rooms(calendar: Calendar, rooms: [List<Text>], resources: [List<Text>]) {
  expect rooms.size == room_count
  expect Set.of(resources.map(resource => resource[0])).size == resources.size
  for a, row in rooms {
    listed = resources.filter(resource => resource[1].split(';').has(room_name(a)))
    cells: List<Text> = [room_name(a), listed.map(resource => resource[0]).join(";")]
    expect row == cells + copied_cells(calendar.copied_room_columns, a)
    for b, other in rooms {
      is_shared = row[1].split(';').any(name => name != "" and other[1].split(';').has(name))
      expect is_shared == (a == b or (calendar.blocks[a][b] and calendar.blocks[b][a]))
    }
  }

  for resource in resources {
    users = rooms.filter(row => row[1].split(';').has(resource[0]))
    expect not users.is_empty()
    expect resource[1..] == [users.map(row => row[0]).join(";")]
  }
}

fn expect_bookings(calendar: Calendar, rooms: [List<Text>]) {
  bookings = saved_rows(
    "bookings.csv",
    ["id", "title", "room", "start", "end", "reserved_start", "reserved_end", "resources"],
    copied_headings(calendar.copied_event_columns),
  )
  expect bookings.size == calendar.entries.size
  for row, entry in calendar.entries {
    cells: List<Text> = [
      event_id(row),
      entry.title.text,
      room_name(entry.room),
      calendar.days.clock(entry.start()),
      calendar.days.clock(entry.end()),
      calendar.days.clock(entry.arrival()),
      calendar.days.clock(entry.departure()),
      rooms[entry.room][1],
    ]
    expect bookings[row] == cells + copied_cells(calendar.copied_event_columns, row)
  }
}

// The seed chooses how the calendar is typed, which mustn't change the output.
test "the output matches the model" (calendar: Calendar, seed: u32) with scenarios {
  var typist = random.new(seed)
  rooms_in = calendar.room_file(edit typist)
  events_in = calendar.event_file(edit typist)
  scenarios.run(
    main.main,
    autostart: false,
    files: [("rooms", rooms_in.bytes), ("events", events_in.bytes)],
    () => {
      run = run_command("rooms events --out new")
      expect run.stderr == ""
      rooms = saved_rows(
        "rooms.csv",
        ["room", "resources"],
        copied_headings(calendar.copied_room_columns),
      )
      resources = saved_rows("resources.csv", ["resource", "rooms"])
      expect_rooms(calendar, rooms, resources)
      expect_bookings(calendar, rooms)

      totals =
        "Rooms: {room_count}\nResources: {resources.size}\nBookings: {calendar.entries.size}\n"
      lists = expected_lists(calendar)
      expect run.stdout == totals + lists
      expect read_file("new/report.txt") == run.stdout
      expect run.exit_code == if lists.count(": 0\n") == 4 { 0 } else { 1 }
    },
  )
}
