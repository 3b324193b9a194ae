// Compares the command's files and report with a slow model that's written from the spec's words.
import csv
import server/scenarios { read_file, run_command }
import ./main

const room_count = 5

// Times are counted in quarters of an hour, so that bookings often touch or overlap.
type RoomNumber = Int where 0 <= it < room_count
type Start = Int where 4 <= it <= 16
type Length = Int where 1 <= it <= 4
type Margin = Int where 0 <= it <= 3
data Entry { room: RoomNumber, start: Start, length: Length, setup: Margin, cleanup: Margin }
type Entries = List<Entry> where it.size <= 12
type Grid = [[Bool; room_count]; room_count]

fn time_of_day(quarter: Int) -> Text {
  "{(quarter / 4).zero_pad(2)}:{(quarter % 4 * 15).zero_pad(2)}"
}

fn clock(quarter: Int) -> Text { "2027-03-04 {time_of_day(quarter)}" }

fn Entry.is_advertised_at(self, quarter: Int) -> Bool { @start <= quarter < @start + @length }

fn Entry.is_in_room_at(self, quarter: Int) -> Bool {
  @start - @setup <= quarter < @start + @length + @cleanup
}

fn room_file(blocks: Grid) -> Text {
  var text = "room,blocks\n"
  for a in 0..room_count {
    text.add("room {a},")
    for b in 0..room_count {
      if blocks[a][b] { text.add("Room {b};") }
    }

    text.add("\n")
  }

  text
}

fn event_file(entries: Entries) -> Text {
  var text = "id,title,room,start,end,setup,cleanup\n"
  for id, entry in entries {
    text.add(
      "{id},\"a, \"\"b\"\"\",ROOM {entry.room},{clock(entry.start)},{clock(entry.start + entry.length)}"
    )
    text.add(",{entry.setup * 15},{entry.cleanup * 15}\n")
  }

  text
}

fn during(start: Int, end: Int) -> Text { "{clock(start)} to {time_of_day(end)}" }

fn description(id: Int, entry: Entry) -> Text {
  "    {id} \"a, \"b\"\" in room {entry.room}, {during(entry.start, entry.start + entry.length)}"
    + ", setup {entry.setup * 15} min, cleanup {entry.cleanup * 15} min\n"
}

fn section(heading: Str, items: [Text]) -> Text { "\n{heading}: {items.size}\n{items.join("")}" }

fn one_way_items(blocks: Grid) -> List<Text> {
  var items = List<Text>()
  for a in 0..room_count {
    for b in 0..room_count {
      if blocks[a][b] and not blocks[b][a] {
        items.push("  room {a} blocks room {b}, but not the other way around\n")
      }
    }
  }

  items
}

// The report's four lists, word for word and in order.
fn expected_lists(blocks: Grid, entries: Entries) -> Text {
  quarters = List.filled_by(24, quarter => quarter)
  arrivals = List
    .filled_by(entries.size, id => id)
    .sorted_by(id => (entries[id].start - entries[id].setup, id))
  var exposed = List<Text>(), seen = List<Text>(), across = List<Text>()
  for rank, earlier in arrivals {
    for later in arrivals[rank + 1..] {
      (i, j) = (min(earlier, later), max(earlier, later))
      (x, y) = (entries[i], entries[j])
      together = quarters.filter(at => x.is_in_room_at(at) and y.is_in_room_at(at))
      if together.is_empty() { continue }
      item = "  {i} and {j} overlap {during(together[0], together[0] + together.size)}\n"
        + description(i, x)
        + description(j, y)
      if x.room == y.room or (blocks[x.room][y.room] and blocks[y.room][x.room]) {
        was_seen = quarters.any(at => x.is_advertised_at(at) and y.is_advertised_at(at))
        if was_seen { seen.push(item) } else { exposed.push(item) }
      } else if blocks[x.room][y.room] or blocks[y.room][x.room] {
        across.push(item)
      }
    }
  }

  section("One-way restrictions, which the new system won't enforce", one_way_items(blocks))
    + section("Clashes newly exposed by setup and cleanup", exposed)
    + section("Clashes that were already in the advertised times", seen)
    + section("Overlaps across a one-way restriction, which the new system won't notice", across)
}

fn saved_rows(name: Str) -> List<List<Text>> {
  rows = csv.rows(read_file("new/{name}") else panic("it was saved"), ',')
  copy rows[1..]
}

test "the output matches the model" (blocks: Grid, entries: Entries) with scenarios {
  rooms_in = room_file(blocks)
  events_in = event_file(entries)
  scenarios.run(
    main.main,
    autostart: false,
    files: [("rooms", rooms_in.bytes), ("events", events_in.bytes)],
    () => {
      run = run_command("rooms events --out new")
      rooms = saved_rows("rooms.csv")
      resources = saved_rows("resources.csv")
      lists = expected_lists(blocks, entries)
      expect run.stdout
        == "Rooms: {room_count}\nResources: {resources.size}\nBookings: {entries.size}\n{lists}"
      expect read_file("new/report.txt") == run.stdout
      expect run.exit_code == if lists.count(": 0\n") == 4 { 0 } else { 1 }

      expect rooms.size == room_count
      for a, row in rooms {
        expect row[0] == "room {a}"
        listed = resources.filter(resource => resource[1].split(';').has(row[0]))
        expect row[1] == listed.map(resource => resource[0]).join(";")
        for b, other in rooms {
          is_shared = row[1].split(';').any(name => name != "" and other[1].split(';').has(name))
          expect is_shared == (a == b or (blocks[a][b] and blocks[b][a]))
        }
      }

      bookings = saved_rows("bookings.csv")
      expect bookings.size == entries.size
      for id, entry in entries {
        end = entry.start + entry.length
        expect bookings[id] == [
          "{id}",
          `a, "b"`,
          "room {entry.room}",
          clock(entry.start),
          clock(end),
          clock(entry.start - entry.setup),
          clock(end + entry.cleanup),
          rooms[entry.room][1],
        ]
      }
    },
  )
}
