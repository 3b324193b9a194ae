// These tests run the real main on a simulated machine.
import server/scenarios { CommandResult, read_file, run_command, write_file }
import ./command {
  clean_run, converted_bookings, converted_resources, converted_rooms, event_header, example_events,
  example_report, example_rooms, expect_run, no_overlaps, refusal, with_files,
}

test "the example's report" with scenarios {
  with_files(example_rooms, example_events, () => {
    expect run_command("rooms events") == CommandResult { exit_code: 1, stdout: example_report }
  })
}

test "an empty calendar has nothing to review, unless a restriction is one-way" with scenarios {
  (rooms, exit_code) = each((example_rooms, u8(1)), ("room,blocks\n", u8(0)))
  with_files(rooms, event_header, () => {
    expect run_command("rooms events").exit_code == exit_code
  })
}

test "a title can't forge a line of the report, and an overnight event shows both dates"
    with scenarios {
  events = event_header
    + "1,\"Sleep\nover\",Story time,2027-03-04 20:00,2027-03-05 08:00,,\n"
    + "2,Dawn,Story time,2027-03-05 07:00,2027-03-05 09:00,,\n"
  with_files(example_rooms, events, () => {
    expect run_command("rooms events").stdout.contains(
      "advertised times: 1\n  1 and 2 overlap 2027-03-05 07:00 to 08:00\n"
        + "    1 \"Sleep\u{fffd}over\" in Story time, 2027-03-04 20:00 to 2027-03-05 08:00, setup"
    )
  })
}

test "bad input is refused, with its file and line" with scenarios {
  with_files(example_rooms, event_header + ",,Hall,,,,\n2,,Attic,,,,\n", () => {
    expect run_command("rooms absent")
      == CommandResult { exit_code: 2, stderr: "room-conflicts: absent: no such file or folder\n" }
    expect run_command("rooms events") == CommandResult {
      exit_code: 2,
      stderr: "events:2: the event has no id\nevents:3: the room \"Attic\" isn't in the room table\n",
    }

    write_file("rooms", "room\n")
    expect run_command("rooms events")
      == CommandResult { exit_code: 2, stderr: "rooms:1: there's no column called \"blocks\"\n" }
    expect run_command("rooms").exit_code == 2
  })
}

test "the example's files" with scenarios {
  with_files(example_rooms, example_events, () => {
    expect run_command("rooms events --out new")
      == CommandResult { exit_code: 1, stdout: example_report }
    expect read_file("new/resources.csv") == converted_resources
    expect read_file("new/rooms.csv") == converted_rooms
    expect read_file("new/bookings.csv") == converted_bookings
    expect read_file("new/report.txt") == example_report
  })
}

test "a detail can't take the name of a column that the output has" with scenarios {
  (headings, _) = converted_bookings.cut('\n')
  for heading in headings.split(',') {
    with_files(example_rooms, "{heading},{event_header}", () => {
      expect run_command("rooms events").exit_code == if heading == "contact" { 1 } else { 2 }
    })
  }

  with_files("room,blocks,resources\n", event_header, () => {
    expect run_command("rooms events").exit_code == 2
  })
}

test "one-way restrictions are listed once each, as the table orders them" with scenarios {
  with_files("room,blocks\nC,B;A;b\nA,B\nB,\n", event_header, () => {
    expect run_command("rooms events").stdout.contains(
      "enforce: 3\n"
        + "  C blocks B, but not the other way around\n"
        + "  C blocks A, but not the other way around\n"
        + "  A blocks B, but not the other way around\n\n"
    )
  })
}

// `place` is a file and a line, as in `rooms:3`.
fn stray_quote_at(place: Str) -> CommandResult {
  refusal(
    "{place}: a quoted cell runs over what looks like another row;"
      + " check for a stray quote or a ditto mark; if the cell is meant, take out its line breaks"
  )
}

test "an event between two stray quotes isn't silently dropped or moved" with scenarios {
  (title_1, contact_1, title_2, contact_2) = each(
    ("Club", "\"", "Chess", "\""),
    ("\"", "Ann", "\"", "Bo"),
    ("\"Talk, Q&A", "Ann", "Vinyl 12\"", "Bo"),
  )
  events = "id,title,room,start,end,setup,cleanup,contact\n"
    + "1,{title_1},Hall,2027-03-04 10:00,2027-03-04 11:00,,,{contact_1}\n"
    + "2,{title_2},East,2027-03-04 11:00,2027-03-04 12:00,15,,{contact_2}\n"
  expect_run("room,blocks\nHall,East\nEast,Hall\n", events, stray_quote_at("events:2"))
}

test "a room between two ditto marks isn't silently lost, with its restriction" with scenarios {
  rooms = "room,blocks,floor\nHall,,1\nStudy,,\"\nMakerspace,Study,\"\n"
  expect_run(rooms, event_header, stray_quote_at("rooms:3"))
}

test "a two-line title with no closing quote doesn't take the next event's time" with scenarios {
  events = event_header
    + "B,\"Author talk\nwith signing,Hall,2027-03-04 10:00,2027-03-04 11:00,,\n"
    + "C,Vinyl night 12\",Hall,2027-03-04 10:30,2027-03-04 11:30,,\n"
  expect_run("room,blocks\nHall,\n", events, stray_quote_at("events:2"))
}

test "several ditto marks in a row don't drop an event or a room" with scenarios {
  dittos = `",","`
  events = "id,title,room,start,end,setup,cleanup,contact,phone,team\n"
    + "A,Tax help,Hall,2027-03-03 10:00,2027-03-03 11:00,,,Ann,x12,Adults\n"
    + "B,Talk,Hall,2027-03-04 10:00,2027-03-04 11:00,,,{dittos}\n"
    + "C,Chess,Hall,2027-03-04 10:00,2027-03-04 11:00,,,{dittos}\n"
  expect_run("room,blocks\nHall,\n", events, stray_quote_at("events:3"))
  rooms = "room,blocks,floor,seats,phone\nHall,,1,80,x12\n"
    + "Study,,{dittos}\nStory corner,Hall,{dittos}\n"
  expect_run(rooms, event_header, stray_quote_at("rooms:3"))
}

test "a blank cell in quotes doesn't hide a room between two ditto marks" with scenarios {
  rooms = "room,floor,blocks\nHall,1,Study\nStudy,\",\"\"\nStory corner,\",Hall\n"
  expect_run(rooms, event_header, stray_quote_at("rooms:3"))
}

test "a note that could be two rows is refused, until its line break is taken out" with scenarios {
  rooms = "room,blocks,notes\r\nHall,,\"Piano\r\nchairs, tables, stage\"\r\n"
  expect_run(rooms, event_header, stray_quote_at("rooms:2"))
  totals = "Rooms: 1\nResources: 1\nBookings: 0\nRoom columns with no effect: \"notes\"\n"
  expect_run(rooms.replace("Piano\r\n", "Piano "), event_header, clean_run(totals))
}

test "a note is accepted if one side of its line break lacks a comma or a date" with scenarios {
  rooms = "room,notes,blocks\nHall,\"Has chairs, tables,\nand a piano\",\n"
  events = "id,title,room,start,end,setup,cleanup,description\n"
    + "A,Crafts,Hall,2027-03-04 10:00,2027-03-04 11:00,,,\"All welcome.\n"
    + "Bring pens, paper, glue, tape, card, ink, wool, felt, pins and string.\"\n"
  totals = "Rooms: 1\nResources: 1\nBookings: 1\n"
    + "Room columns with no effect: \"notes\"\n"
    + "Event columns with no effect: \"description\"\n"
  expect_run(rooms, events, clean_run(totals))
}

const hall_with_minutes = "room,blocks,setup,cleanup\nHall,East,30,30\nEast,Hall,,\n"

const talk_then_chess = event_header
  + "1,Talk,Hall,2027-03-04 10:00,2027-03-04 11:00,,\n"
  + "2,Chess,East,2027-03-04 11:00,2027-03-04 12:00,,\n"

test "an event's blank minutes are its room's" with scenarios {
  printed = """
    Rooms: 2
    Resources: 1
    Bookings: 2

    One-way restrictions, which the new system won't enforce: 0

    Clashes newly exposed by setup and cleanup: 1
      1 and 2 overlap 2027-03-04 11:00 to 11:30
        1 "Talk" in Hall, 2027-03-04 10:00 to 11:00, setup 30 min, cleanup 30 min
        2 "Chess" in East, 2027-03-04 11:00 to 12:00, setup 0 min, cleanup 0 min

    Clashes that were already in the advertised times: 0

    Overlaps across a one-way restriction, which the new system won't notice: 0

    """
  with_files(hall_with_minutes, talk_then_chess, () => {
    expect run_command("rooms events --out new") == CommandResult { exit_code: 1, stdout: printed }
    expect read_file("new/rooms.csv") == "room,resources,setup,cleanup\nHall,R1,30,30\nEast,R1,,\n"
    expect read_file("new/bookings.csv") is some(saved)
      and saved.contains("10:00,2027-03-04 11:00,2027-03-04 09:30,2027-03-04 11:30,R1\n")
  })
}

test "an event's own minutes stand, even if they're 0 or less than its room's" with scenarios {
  events = event_header
    + "1,Talk,Hall,2027-03-04 10:00,2027-03-04 11:00,,0\n"
    + "2,Chess,East,2027-03-04 11:00,2027-03-04 12:00,,\n"
    + "3,Film,Hall,2027-03-04 12:10,2027-03-04 13:00,10,\n"
    + "4,Knitting,East,2027-03-04 13:20,2027-03-04 14:00,,5\n"
  printed = """
    Rooms: 2
    Resources: 1
    Bookings: 4

    One-way restrictions, which the new system won't enforce: 0

    Clashes newly exposed by setup and cleanup: 1
      3 and 4 overlap 2027-03-04 13:20 to 13:30
        3 "Film" in Hall, 2027-03-04 12:10 to 13:00, setup 10 min, cleanup 30 min
        4 "Knitting" in East, 2027-03-04 13:20 to 14:00, setup 0 min, cleanup 5 min

    Clashes that were already in the advertised times: 0

    Overlaps across a one-way restriction, which the new system won't notice: 0

    """
  expect_run(hall_with_minutes, events, CommandResult { exit_code: 1, stdout: printed })
}

test "a room table may give only cleanup, in any place and case" with scenarios {
  events = event_header
    + "1,Woodwork,workshop,2027-03-06 13:00,2027-03-06 15:00,, \n"
    + "2,Tutoring,Study,2027-03-06 15:00,2027-03-06 16:00,,\n"
    + "3,Sewing,Workshop,2027-03-06 16:00,2027-03-06 17:00,,\n"
  printed = """
    Rooms: 2
    Resources: 2
    Bookings: 3

    One-way restrictions, which the new system won't enforce: 1
      Workshop blocks Study, but not the other way around

    Clashes newly exposed by setup and cleanup: 0

    Clashes that were already in the advertised times: 0

    Overlaps across a one-way restriction, which the new system won't notice: 1
      1 and 2 overlap 2027-03-06 15:00 to 15:45
        1 "Woodwork" in Workshop, 2027-03-06 13:00 to 15:00, setup 0 min, cleanup 45 min
        2 "Tutoring" in Study, 2027-03-06 15:00 to 16:00, setup 0 min, cleanup 0 min

    """
  expect_run(" Cleanup ,room,blocks\n 045 ,Workshop,Study\n,Study,\n", events, CommandResult {
    exit_code: 1,
    stdout: printed,
  })
}

test "a room's bad minutes are refused, even if no event uses the room" with scenarios {
  message = `rooms:4: setup "half an hour" isn't a number of minutes such as 15`
  expect_run(hall_with_minutes + "Attic,,half an hour,\n", talk_then_chess, refusal(message))
}

test "rooms that are listed under `blocks 2` aren't silently left to clash" with scenarios {
  rooms = "room,blocks,blocks 2\nHall,East,West\nEast,Hall,\nWest,Stage,Hall\nStage,West,\n"
  events = event_header
    + "1,Talk,Hall,2027-03-04 10:00,2027-03-04 11:00,,\n"
    + "2,Chess,West,2027-03-04 10:00,2027-03-04 12:00,,\n"
  message = `rooms:1: the column "blocks 2" resembles "blocks", but wouldn't be read as it;`
    + " merge or rename it"
  expect_run(rooms, events, refusal(message))
}

test "minutes under `Clean-up` aren't silently passed over" with scenarios {
  message = `rooms:1: the column "Clean-up" resembles "cleanup", but wouldn't be read as it;`
    + " merge or rename it"
  expect_run(hall_with_minutes.replace("cleanup", "Clean-up"), talk_then_chess, refusal(message))
}

test "a heading with other words in it is only copied" with scenarios {
  rooms = "room,blocks,setup notes,blocks of seats\nHall,East,30 chairs,4\nEast,Hall,,2\n"
  printed = """
    Rooms: 2
    Resources: 1
    Bookings: 2
    Room columns with no effect: "setup notes", "blocks of seats"

    One-way restrictions, which the new system won't enforce: 0

    Clashes newly exposed by setup and cleanup: 0

    Clashes that were already in the advertised times: 0

    Overlaps across a one-way restriction, which the new system won't notice: 0

    """
  with_files(rooms, talk_then_chess, () => {
    expect run_command("rooms events --out new") == CommandResult { exit_code: 0, stdout: printed }
    expect read_file("new/rooms.csv")
      == "room,resources,setup notes,blocks of seats\nHall,R1,30 chairs,4\nEast,R1,,2\n"
  })
}

test "headings that are nearly right are named in the report, even if unfilled" with scenarios {
  rooms = "room,setup (min),blocks,Cleanup,floor\nHall,30,,15,\n"
  events = "id,title,room,start,end,setup,cleanup,repeat,until,exceptions\n"
    + "S,Story time,Hall,2027-03-04 10:00,2027-03-04 11:00,,,weekly,2027-03-25,2027-03-11\n"
  totals = "Rooms: 1\nResources: 1\nBookings: 3\nSkipped on closed days: 1\n"
    + "Room columns with no effect: \"setup (min)\", \"floor\"\n"
    + "Event columns with no effect: \"exceptions\"\n"
  expect_run(rooms, events, clean_run(totals), "--closed 2027-03-18")
}

test "a column is named as it was written, but can't forge a line of the report" with scenarios {
  rooms = "room,blocks,setup,\nStory,Quiet,10,\nQuiet,,,\n"
  events = " Repeats ,id,title,room,start,end,setup,cleanup,\"Seats\n(most)\"\n"
    + "weekly,S,Story time,Story,2027-03-04 10:00,2027-03-04 11:00,,,20\n"
  printed = "Rooms: 2\nResources: 2\nBookings: 1\n"
    + "Event columns with no effect: \" Repeats \", \"Seats\u{fffd}(most)\"\n"
    + "\nOne-way restrictions, which the new system won't enforce: 1\n"
    + "  Story blocks Quiet, but not the other way around\n"
    + no_overlaps
  expect_run(rooms, events, CommandResult { exit_code: 1, stdout: printed })
}
