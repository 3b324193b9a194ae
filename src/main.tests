// These tests run the real main on the example, and check its report and how it refuses bad input.
// Each larger topic, such as saving or closed days, has a file of its own.
import server/scenarios { CommandResult, read_file, run_command, write_file }
import ./command {
  converted_bookings, converted_resources, converted_rooms, event_header, example_events,
  example_report, example_rooms, expect_run, refusal, with_files,
}

test "the example's report" with scenarios {
  with_files(example_rooms, example_events, () => {
    expect run_command("rooms events") == CommandResult { exit_code: 1, stdout: example_report }
  })
}

test "the example's files" with scenarios {
  with_files(example_rooms, example_events, () => {
    expect run_command("rooms events --out new")
      == CommandResult { exit_code: 1, stdout: example_report }
    expect read_file("new/resources.csv") == converted_resources
    expect read_file("new/rooms.csv") == converted_rooms
    expect read_file("new/bookings.csv") == converted_bookings
    expect read_file("new/report.txt") == example_report
  })
}

test "a hall's halves can be used at once, and the hall as soon as they're free" with scenarios {
  rooms = """
    room,blocks
    Hall,East;West;Hall
    East,Hall
    West,Hall
    Story,Quiet;Craft
    Quiet,Story;Craft
    Craft,Story;Quiet
    """
  events = """
    id,title,room,start,end,setup,cleanup
    1,Chess,East,2027-03-04 10:00,2027-03-04 11:00,,15
    2,Knitting,West,2027-03-04 10:00,2027-03-04 11:15,,
    3,Talk,Hall,2027-03-04 11:45,2027-03-04 13:00,30,
    """
  stdout = """
    Rooms: 6
    Resources: 3
    Bookings: 3

    One-way restrictions, which the new system won't enforce: 0

    Clashes newly exposed by setup and cleanup: 0

    Clashes that were already in the advertised times: 0

    Overlaps across a one-way restriction, which the new system won't notice: 0

    """
  expect_run(rooms, events, CommandResult { exit_code: 0, stdout })
}

test "an empty calendar has nothing to review, unless a restriction is one-way" with scenarios {
  (rooms, exit_code) = each((example_rooms, u8(1)), ("room,blocks\n", u8(0)))
  with_files(rooms, event_header, () => {
    expect run_command("rooms events").exit_code == exit_code
  })
}

test "a clash of one second is found, however the files were typed" with scenarios {
  rooms = "\u{feff}room,blocks,\r\n,,\r\nHall,east,\r\nEast, HALL ,"
  events = """
    id,title,room,start,end,setup,cleanup
    a,Talk,hall,2027-12-31T23:00,2027-12-31T23:45:01,,15

    A,Film,East,2028-01-01 00:00:00,2028-01-01 01:00,,
    """
  stdout = """
    Rooms: 2
    Resources: 1
    Bookings: 2

    One-way restrictions, which the new system won't enforce: 0

    Clashes newly exposed by setup and cleanup: 1
      a and A overlap 2028-01-01 00:00 to 00:00:01
        a "Talk" in Hall, 2027-12-31 23:00 to 23:45:01, setup 0 min, cleanup 15 min
        A "Film" in East, 2028-01-01 00:00 to 01:00, setup 0 min, cleanup 0 min

    Clashes that were already in the advertised times: 0

    Overlaps across a one-way restriction, which the new system won't notice: 0

    """
  expect_run(rooms, events, CommandResult { exit_code: 1, stdout })
}

test "one-way restrictions are listed once each, as the table orders them" with scenarios {
  with_files("room,blocks\nC,B;A;b\nA,B\nB,\n", event_header, () => {
    expect run_command("rooms events").stdout.contains(
      "enforce: 3\n"
        + "  C blocks B, but not the other way around\n"
        + "  C blocks A, but not the other way around\n"
        + "  A blocks B, but not the other way around\n\n"
    )
  })
}

test "a title can't forge a line of the report, and an overnight event shows both dates"
    with scenarios {
  events = event_header
    + "1,\"Sleep\nover\",Story time,2027-03-04 20:00,2027-03-05 08:00,,\n"
    + "2,Dawn,Story time,2027-03-05 07:00,2027-03-05 09:00,,\n"
  with_files(example_rooms, events, () => {
    expect run_command("rooms events").stdout.contains(
      "advertised times: 1\n  1 and 2 overlap 2027-03-05 07:00 to 08:00\n"
        + "    1 \"Sleep\u{fffd}over\" in Story time, 2027-03-04 20:00 to 2027-03-05 08:00, setup"
    )
  })
}

test "bad input is refused, with its file and line" with scenarios {
  with_files(example_rooms, event_header + ",,Hall,,,,\n2,,Attic,,,,\n", () => {
    expect run_command("rooms absent")
      == CommandResult { exit_code: 2, stderr: "room-conflicts: absent: no such file or folder\n" }
    expect run_command("rooms events") == CommandResult {
      exit_code: 2,
      stderr: "events:2: the event has no id\nevents:3: the room \"Attic\" isn't in the room table\n",
    }

    write_file("rooms", "room\n")
    expect run_command("rooms events")
      == CommandResult { exit_code: 2, stderr: "rooms:1: there's no column called \"blocks\"\n" }
    expect run_command("rooms").exit_code == 2
  })
}

test "if both files have mistakes, only the room table's are listed" with scenarios {
  rooms = "room,blocks\nHall,East\nEast,Hall;Atic\n"
  events = """
    id,title,room,start,end,setup,cleanup
    1,Talk,Cellar,2027-03-04 10:00,2027-03-04 11:00,,
    """
  message = `rooms:3: it blocks "Atic", which has no row of its own`
  expect_run(rooms, events, refusal(message))
}

test "a copied column can't take the name of a column that the output has" with scenarios {
  (headings, _) = converted_bookings.cut('\n')
  for heading in headings.split(',') {
    with_files(example_rooms, "{heading},{event_header}", () => {
      expect run_command("rooms events").exit_code == if heading == "contact" { 1 } else { 2 }
    })
  }

  with_files("room,blocks,resources\n", event_header, () => {
    expect run_command("rooms events").exit_code == 2
  })
}

test "a column that the output adds is refused in any case, with advice" with scenarios {
  rooms = "room,blocks\nHall,East\nEast,Hall\n"
  events = """
    id,title,room,start,end,setup,cleanup,Resources
    1,Talk,Hall,2027-03-04 10:00,2027-03-04 11:00,,,Projector
    """
  message = `events:1: rename the column "resources", since the output has its own`
  expect_run(rooms, events, refusal(message))
}
