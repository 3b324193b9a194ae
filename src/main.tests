// These tests run the real main on a simulated machine.
import server/scenarios { CommandResult, run_command, write_file }

const example_rooms: [u8] = embed "../example/rooms.csv"
const example_events: [u8] = embed "../example/events.csv"
const example_report: Str = embed "../example/report.txt"
const event_header = "id,title,room,start,end,setup,cleanup\n"

fn with_example(scene: fn()) {
  scenarios.run(
    main,
    autostart: false,
    files: [("rooms", example_rooms), ("events", example_events)],
    scene,
  )
}

test "the example's report" with scenarios {
  with_example(() => {
    expect run_command("rooms events") == CommandResult { exit_code: 1, stdout: example_report }
  })
}

test "an empty calendar has nothing to review, unless a restriction is one-way" with scenarios {
  with_example(() => {
    write_file("events", event_header)
    expect run_command("rooms events").exit_code == 1
    write_file("rooms", "room,blocks\n")
    expect run_command("rooms events").exit_code == 0
  })
}

test "a title can't forge a line of the report, and an overnight event shows both dates"
    with scenarios {
  with_example(() => {
    write_file(
      "events",
      event_header
        + "1,\"Sleep\nover\",Story time,2027-03-04 20:00,2027-03-05 08:00,,\n"
        + "2,Dawn,Story time,2027-03-05 07:00,2027-03-05 09:00,,\n",
    )
    expect run_command("rooms events").stdout.contains(
      "advertised times: 1\n  1 and 2 overlap 2027-03-05 07:00 to 08:00\n"
        + "    1 \"Sleep\u{fffd}over\" in Story time, 2027-03-04 20:00 to 2027-03-05 08:00, setup"
    )
  })
}

test "bad input is refused, with its file and line" with scenarios {
  with_example(() => {
    expect run_command("rooms absent")
      == CommandResult { exit_code: 2, stderr: "room-conflicts: absent: no such file or folder\n" }
    write_file("events", event_header + ",,Hall,,,,\n2,,Attic,,,,\n")
    expect run_command("rooms events") == CommandResult {
      exit_code: 2,
      stderr: "events:2: the event has no id\nevents:3: the room \"Attic\" isn't in the room table\n",
    }

    write_file("rooms", "room\n")
    expect run_command("rooms events")
      == CommandResult { exit_code: 2, stderr: "rooms:1: there's no column called \"blocks\"\n" }
    expect run_command("rooms").exit_code == 2
  })
}
