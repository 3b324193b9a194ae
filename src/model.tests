// Compares the command's files and report with a slow model that's written from the spec's words.
import csv
import server/scenarios { read_file, run_command }
import ./main

const room_count = 5

// Times are counted in quarters of an hour, so that bookings often touch or overlap.
type RoomNumber = Int where 0 <= it < room_count
type Start = Int where 4 <= it <= 16
type Length = Int where 1 <= it <= 4
type Margin = Int where 0 <= it <= 3
data Entry { room: RoomNumber, start: Start, length: Length, setup: Margin, cleanup: Margin }
type Entries = List<Entry> where it.size <= 12
type Grid = [[Bool; room_count]; room_count]

fn clock(quarter: Int) -> Text {
  "2027-03-04 {(quarter / 4).zero_pad(2)}:{(quarter % 4 * 15).zero_pad(2)}"
}

fn Entry.is_advertised_at(self, quarter: Int) -> Bool { @start <= quarter < @start + @length }

fn Entry.is_in_room_at(self, quarter: Int) -> Bool {
  @start - @setup <= quarter < @start + @length + @cleanup
}

fn room_file(blocks: Grid) -> Text {
  var text = "room,blocks\n"
  for a in 0..room_count {
    text.add("room {a},")
    for b in 0..room_count {
      if blocks[a][b] { text.add("Room {b};") }
    }

    text.add("\n")
  }

  text
}

fn event_file(entries: Entries) -> Text {
  var text = "id,title,room,start,end,setup,cleanup\n"
  for id, entry in entries {
    text.add(
      "{id},\"a, \"\"b\"\"\",ROOM {entry.room},{clock(entry.start)},{clock(entry.start + entry.length)}"
    )
    text.add(",{entry.setup * 15},{entry.cleanup * 15}\n")
  }

  text
}

// The lines that each of the report's four lists should have, as far as they name rooms or ids.
fn expected_lists(blocks: Grid, entries: Entries) -> List<List<Text>> {
  var lists = List.filled(4, List<Text>())
  for a in 0..room_count {
    for b in 0..room_count {
      if blocks[a][b] and not blocks[b][a] { lists[0].push("room {a} blocks room {b}") }
    }
  }

  quarters = List.filled_by(24, quarter => quarter)
  for i, x in entries {
    for j, y in entries {
      if i >= j or not quarters.any(at => x.is_in_room_at(at) and y.is_in_room_at(at)) { continue }
      if x.room == y.room or (blocks[x.room][y.room] and blocks[y.room][x.room]) {
        was_seen = quarters.any(at => x.is_advertised_at(at) and y.is_advertised_at(at))
        lists[if was_seen { 2 } else { 1 }].push("{i} and {j}")
      } else if blocks[x.room][y.room] or blocks[y.room][x.room] {
        lists[3].push("{i} and {j}")
      }
    }
  }

  lists.map(list => list.sorted())
}

fn reported_lists(report: Str) -> List<List<Text>> {
  var lists = List<List<Text>>()
  for section in report.split_text("\n\n").list()[1..] {
    lines = section.lines()
    items = lines[1..].filter(line => not line.starts_with("    "))
    expect lines[0].ends_with(": {items.size}")
    lists.push(items.map(line => copy line.trim().cut(',').0.cut_text(" overlap").0).sorted())
  }

  lists
}

fn saved_rows(name: Str) -> List<List<Text>> {
  rows = csv.rows(read_file("new/{name}") else panic("it was saved"), ',')
  copy rows[1..]
}

test "the output matches the model" (blocks: Grid, entries: Entries) with scenarios {
  rooms_in = room_file(blocks)
  events_in = event_file(entries)
  scenarios.run(
    main.main,
    autostart: false,
    files: [("rooms", rooms_in.bytes), ("events", events_in.bytes)],
    () => {
      run = run_command("rooms events --out new")
      lists = expected_lists(blocks, entries)
      expect reported_lists(run.stdout) == lists
      expect run.exit_code == if lists.all(list => list.is_empty()) { 0 } else { 1 }

      rooms = saved_rows("rooms.csv")
      resources = saved_rows("resources.csv")
      expect rooms.size == room_count
      for a, row in rooms {
        expect row[0] == "room {a}"
        listed = resources.filter(resource => resource[1].split(';').has(row[0]))
        expect row[1] == listed.map(resource => resource[0]).join(";")
        for b, other in rooms {
          is_shared = row[1].split(';').any(name => name != "" and other[1].split(';').has(name))
          expect is_shared == (a == b or (blocks[a][b] and blocks[b][a]))
        }
      }

      bookings = saved_rows("bookings.csv")
      expect bookings.size == entries.size
      for id, entry in entries {
        end = entry.start + entry.length
        expect bookings[id] == [
          "{id}",
          `a, "b"`,
          "room {entry.room}",
          clock(entry.start),
          clock(end),
          clock(entry.start - entry.setup),
          clock(end + entry.cleanup),
          rooms[entry.room][1],
        ]
      }
    },
  )
}
