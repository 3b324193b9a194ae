// The claims say where each cell goes once its heading is matched. These tests are about headings
// that a person meant for a column that matters, and that don't quite match it.
import server/scenarios { CommandResult, read_file, run_command, write_file }
import ./command {
  clean_run, event_header, event_headings, expect_run, hall_with_minutes, no_overlaps, refusal,
  talk_then_chess, with_files,
}
import ./old_events { read_events }
import ./old_rooms { read_rooms }

test "rooms that are listed under `blocks 2` aren't silently left to clash" with scenarios {
  rooms = "room,blocks,blocks 2\nHall,East,West\nEast,Hall,\nWest,Stage,Hall\nStage,West,\n"
  events = event_header
    + "1,Talk,Hall,2027-03-04 10:00,2027-03-04 11:00,,\n"
    + "2,Chess,West,2027-03-04 10:00,2027-03-04 12:00,,\n"
  message = `rooms:1: the column "blocks 2" resembles "blocks", but wouldn't be read as it;`
    + " merge or rename it"
  expect_run(rooms, events, refusal(message))
}

test "minutes under `Clean-up` aren't silently passed over" with scenarios {
  message = `rooms:1: the column "Clean-up" resembles "cleanup", but wouldn't be read as it;`
    + " merge or rename it"
  expect_run(hall_with_minutes.replace("cleanup", "Clean-up"), talk_then_chess, refusal(message))
}

test "a date under `except 2` isn't silently booked" with scenarios {
  rooms = "room,blocks\nHall,East\nEast,Hall\n"
  events = """
    id,title,room,start,end,setup,cleanup,repeat,until,except,except 2
    S,Story time,Hall,2027-03-04 10:00,2027-03-04 11:00,,,weekly,2027-03-25,2027-03-11,2027-03-18
    """
  message = `events:1: the column "except 2" resembles "except", but wouldn't be read as it;`
    + " merge or rename it"
  expect_run(rooms, events, refusal(message))
}

test "a heading with other words in it is only copied" with scenarios {
  rooms = "room,blocks,setup notes,blocks of seats\nHall,East,30 chairs,4\nEast,Hall,,2\n"
  printed = """
    Rooms: 2
    Resources: 1
    Bookings: 2
    Room columns with no effect: "setup notes", "blocks of seats"

    One-way restrictions, which the new system won't enforce: 0

    Clashes newly exposed by setup and cleanup: 0

    Clashes that were already in the advertised times: 0

    Overlaps across a one-way restriction, which the new system won't notice: 0

    """
  with_files(rooms, talk_then_chess, () => {
    expect run_command("rooms events --out new") == CommandResult { exit_code: 0, stdout: printed }
    expect read_file("new/rooms.csv")
      == "room,resources,setup notes,blocks of seats\nHall,R1,30 chairs,4\nEast,R1,,2\n"
  })
}

test "headings that are nearly right are named in the report, even if unfilled" with scenarios {
  rooms = "room,setup (min),blocks,Cleanup,floor\nHall,30,,15,\n"
  events = "id,title,room,start,end,setup,cleanup,repeat,until,exceptions\n"
    + "S,Story time,Hall,2027-03-04 10:00,2027-03-04 11:00,,,weekly,2027-03-25,2027-03-11\n"
  totals = "Rooms: 1\nResources: 1\nBookings: 3\nSkipped on closed days: 1\n"
    + "Room columns with no effect: \"setup (min)\", \"floor\"\n"
    + "Event columns with no effect: \"exceptions\"\n"
  expect_run(rooms, events, clean_run(totals), "--closed 2027-03-18")
}

test "a column is named as it was written, but can't forge a line of the report" with scenarios {
  rooms = "room,blocks,setup,\nStory,Quiet,10,\nQuiet,,,\n"
  events = " Repeats ,id,title,room,start,end,setup,cleanup,\"Seats\n(most)\"\n"
    + "weekly,S,Story time,Story,2027-03-04 10:00,2027-03-04 11:00,,,20\n"
  printed = "Rooms: 2\nResources: 2\nBookings: 1\n"
    + "Event columns with no effect: \" Repeats \", \"Seats\u{fffd}(most)\"\n"
    + "\nOne-way restrictions, which the new system won't enforce: 1\n"
    + "  Story blocks Quiet, but not the other way around\n"
    + no_overlaps
  expect_run(rooms, events, CommandResult { exit_code: 1, stdout: printed })
}

type Column = blocks | setup | cleanup

table Mark        | text: Str  | is_space: Bool {
  space           | " "        | true
  tab             | "\t"       | true
  line_break      | "\n"       | true
  no_break_space  | "\u{a0}"   | true
  hyphen_minus    | "-"        | false
  hyphen          | "\u{2010}" | false
  no_break_hyphen | "\u{2011}" | false
  underscore      | "_"        | false
  zero            | "0"        | false
  two             | "2"        | false
  nine            | "9"        | false
}

// A mark goes before the letter at `place`, or at the end if there's no such letter.
type Place = Int where 0 <= it <= 7
type Marks = List<(Place, Mark)> where it.size <= 4

data Heading { column: Column, capitals: [Bool; 7], marks: Marks }

fn Heading.typed(self) -> Text {
  name = @column.name
  var text = ""
  for at in 0..=name.size {
    for (place, mark) in @marks {
      if min(place, name.size) == at { text.add(mark.text) }
    }

    letter = name.slice(at, at + 1) else continue
    text.add(if @capitals[at] { letter.upper_ascii() } else { letter })
  }

  text
}

// Like any heading, it matches if it has nothing added but spaces around it.
fn Heading.matches(self) -> Bool {
  @marks.all(((place, mark)) => mark.is_space and not (0 < place < @column.name.size))
}

// The header is on line 2. The one room is called 7, so its cell will do for any of the columns.
fn table_with(heading: Str, has_blocks: Bool) -> Text {
  if has_blocks { "\nroom,blocks,\"{heading}\"\n7,,7\n" } else { "\nroom,\"{heading}\"\n7,7\n" }
}

test "a heading that's meant for a column either takes effect or is refused" (heading: Heading) {
  typed = heading.typed()
  if heading.matches() {
    room = read_rooms(table_with(typed, has_blocks: heading.column is not :blocks)).rooms[0]
    expect match heading.column {
      :blocks => room.blocks.has(0)
      :setup => room.setup == 7
      :cleanup => room.cleanup == 7
    }

    return
  }

  // It's refused and named, even in a table that has no `blocks`.
  for has_blocks in [true, false] {
    _ = read_rooms(table_with(typed, has_blocks)) catch e {
      expect e.list[0].line == 2
      expect e.list[0].message.contains("\"{typed}\" resembles \"{heading.column.name}\"")
      continue
    }

    panic("the column was passed over")
  }
}

test "a heading with anything else in it is copied, and has no effect" (heading: Heading) {
  for other in ["s", " notes", ".", "/", ":", "(", "\u{2013}", "é", "٢"] {
    for typed in [heading.typed() + other, other + heading.typed()] {
      room_table = read_rooms(table_with(typed, has_blocks: true))
      expect room_table.copied_headings == [typed]
      room = room_table.rooms[0]
      expect room.blocks.is_empty() and room.setup == 0 and room.cleanup == 0
    }
  }
}

test "a heading that only resembles one of a series' is refused among the events" {
  (typed, meant) = each(("except 2", "except"), ("Re-peat", "repeat"), ("UNTIL_", "until"))
  room_table = read_rooms("room,blocks,{meant},{typed}\n")
  expect room_table.copied_headings == [meant, typed]
  headings = "{event_headings}{each("", ",repeat,until,except")}"
  expect read_events("{headings},{typed} notes\n", room_table).copied_headings == ["{typed} notes"]
  _ = read_events("\n{headings},{typed}\n", room_table) catch e {
    expect e.list.size == 1 and e.list[0].line == 2
    expect e.list[0].message.contains("\"{typed}\" resembles \"{meant}\"")
    return
  }

  panic("the column was passed over")
}

test "no other column is guarded, in the room table or among the events" {
  room_table = read_rooms("room,blocks,room 2,block,2,-\n")
  expect room_table.copied_headings == ["room 2", "block", "2", "-"]
  events = "{event_headings},Set up,cleanup 2,blocks 2\n"
  expect read_events(events, room_table).copied_headings == ["Set up", "cleanup 2", "blocks 2"]
}

type Word = room | blocks | setup | cleanup | start | repeat | until | exceptions | floor

// No column that has an effect would take "?", so a run that accepts one has passed it over.
test "whatever its heading, a cell that's passed over has its column named in the report" (
  heading: Heading,
  word: Word,
) with scenarios {
  // One machine serves for all of the runs, each of which writes its own files.
  with_files("", "", () => {
    for stem in [heading.typed(), copy word.name] {
      for ending in ["", "s", " (min)", "\u{200b}"] {
        typed = stem + ending
        shown = typed.replace("\n", "\u{fffd}").replace("\t", "\u{fffd}")
        for file in ["Room", "Event"] {
          var rooms = "room,blocks\nHall,"
          var events = "id,title,room,start,end,setup,cleanup\n"
            + "1,Talk,Hall,2027-03-04 10:00,2027-03-04 11:00,,"
          edit text = if file == "Room" { rooms } else { events }
          text = text.replace("\n", ",\"{typed}\"\n") + ",?"
          write_file("rooms", rooms)
          write_file("events", events)
          run = run_command("rooms events")
          if ending == "" and run.exit_code == 2 { continue }
          expect run.exit_code == 0
          expect run.stdout.contains("Bookings: 1\n{file} columns with no effect: \"{shown}\"\n\n")
        }
      }
    }
  })
}
