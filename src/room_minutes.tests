// These tests run the real main on tables that give rooms their own setup and cleanup.
import server/scenarios { CommandResult, read_file, run_command }
import ./command {
  event_header, expect_run, hall_with_minutes, refusal, talk_then_chess, with_files,
}

test "an event's blank minutes are its room's" with scenarios {
  printed = """
    Rooms: 2
    Resources: 1
    Bookings: 2

    One-way restrictions, which the new system won't enforce: 0

    Clashes newly exposed by setup and cleanup: 1
      1 and 2 overlap 2027-03-04 11:00 to 11:30
        1 "Talk" in Hall, 2027-03-04 10:00 to 11:00, setup 30 min, cleanup 30 min
        2 "Chess" in East, 2027-03-04 11:00 to 12:00, setup 0 min, cleanup 0 min

    Clashes that were already in the advertised times: 0

    Overlaps across a one-way restriction, which the new system won't notice: 0

    """
  with_files(hall_with_minutes, talk_then_chess, () => {
    expect run_command("rooms events --out new") == CommandResult { exit_code: 1, stdout: printed }
    expect read_file("new/rooms.csv") == "room,resources,setup,cleanup\nHall,R1,30,30\nEast,R1,,\n"
    expect read_file("new/bookings.csv") is some(saved)
      and saved.contains("10:00,2027-03-04 11:00,2027-03-04 09:30,2027-03-04 11:30,R1\n")
  })
}

test "an event's own minutes stand, even if they're 0 or less than its room's" with scenarios {
  events = event_header
    + "1,Talk,Hall,2027-03-04 10:00,2027-03-04 11:00,,0\n"
    + "2,Chess,East,2027-03-04 11:00,2027-03-04 12:00,,\n"
    + "3,Film,Hall,2027-03-04 12:10,2027-03-04 13:00,10,\n"
    + "4,Knitting,East,2027-03-04 13:20,2027-03-04 14:00,,5\n"
  printed = """
    Rooms: 2
    Resources: 1
    Bookings: 4

    One-way restrictions, which the new system won't enforce: 0

    Clashes newly exposed by setup and cleanup: 1
      3 and 4 overlap 2027-03-04 13:20 to 13:30
        3 "Film" in Hall, 2027-03-04 12:10 to 13:00, setup 10 min, cleanup 30 min
        4 "Knitting" in East, 2027-03-04 13:20 to 14:00, setup 0 min, cleanup 5 min

    Clashes that were already in the advertised times: 0

    Overlaps across a one-way restriction, which the new system won't notice: 0

    """
  expect_run(hall_with_minutes, events, CommandResult { exit_code: 1, stdout: printed })
}

test "a room table may give only cleanup, in any place and case" with scenarios {
  events = event_header
    + "1,Woodwork,workshop,2027-03-06 13:00,2027-03-06 15:00,, \n"
    + "2,Tutoring,Study,2027-03-06 15:00,2027-03-06 16:00,,\n"
    + "3,Sewing,Workshop,2027-03-06 16:00,2027-03-06 17:00,,\n"
  printed = """
    Rooms: 2
    Resources: 2
    Bookings: 3

    One-way restrictions, which the new system won't enforce: 1
      Workshop blocks Study, but not the other way around

    Clashes newly exposed by setup and cleanup: 0

    Clashes that were already in the advertised times: 0

    Overlaps across a one-way restriction, which the new system won't notice: 1
      1 and 2 overlap 2027-03-06 15:00 to 15:45
        1 "Woodwork" in Workshop, 2027-03-06 13:00 to 15:00, setup 0 min, cleanup 45 min
        2 "Tutoring" in Study, 2027-03-06 15:00 to 16:00, setup 0 min, cleanup 0 min

    """
  expect_run(" Cleanup ,room,blocks\n 045 ,Workshop,Study\n,Study,\n", events, CommandResult {
    exit_code: 1,
    stdout: printed,
  })
}

test "a room's bad minutes are refused, even if no event uses the room" with scenarios {
  message = `rooms:4: setup "half an hour" isn't a number of minutes such as 15`
  expect_run(hall_with_minutes + "Attic,,half an hour,\n", talk_then_chess, refusal(message))
}
