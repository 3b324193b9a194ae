// Helpers for the tests that run the real main on a simulated machine.
import server/scenarios { CommandResult, read_file, run_command }
import ./main

// The headings that every events file needs.
pub const event_headings = "id,title,room,start,end,setup,cleanup"

// The first line of an events file, without and with the columns for series.
pub const event_header = event_headings + "\n"
pub const series_header = event_headings + ",repeat,until,except\n"

// The files in example/, and what they convert to.
pub const example_rooms: Str = embed "../example/rooms.csv"
pub const example_events: Str = embed "../example/events.csv"
pub const example_report: Str = embed "../example/converted/report.txt"
pub const converted_resources: Str = embed "../example/converted/resources.csv"
pub const converted_rooms: Str = embed "../example/converted/rooms.csv"
pub const converted_bookings: Str = embed "../example/converted/bookings.csv"

// A small calendar, whose events clash only because of the hall's minutes.
pub const hall_with_minutes = "room,blocks,setup,cleanup\nHall,East,30,30\nEast,Hall,,\n"

pub const talk_then_chess = event_header
  + "1,Talk,Hall,2027-03-04 10:00,2027-03-04 11:00,,\n"
  + "2,Chess,East,2027-03-04 11:00,2027-03-04 12:00,,\n"

// Plays the scene on a new machine, which has these two files, called `rooms` and `events`.
pub fn with_files(rooms: Str, events: Str, scene: fn()) {
  files = [("rooms", rooms.bytes), ("events", events.bytes)]
  scenarios.run(main.main, autostart: false, files: files, scene)
}

// The command gives this result with and without --out, and saves its report unless it refuses.
pub fn expect_run(rooms: Str, events: Str, expected: CommandResult, options: Str = "") {
  with_files(rooms, events, () => {
    expect run_command("rooms events {options}") == expected
    expect run_command("rooms events {options} --out new") == expected
    if expected.exit_code == 2 {
      for name in ["resources.csv", "rooms.csv", "bookings.csv", "report.txt"] {
        expect read_file("new/{name}") is none
      }
    } else {
      expect read_file("new/report.txt") == expected.stdout
    }
  })
}

// The result of a run that refuses its input with this message.
pub fn refusal(message: Str) -> CommandResult {
  CommandResult { exit_code: 2, stderr: "{message}\n" }
}

// How a report ends if no bookings overlap.
pub const no_overlaps = "\nClashes newly exposed by setup and cleanup: 0\n"
  + "\nClashes that were already in the advertised times: 0\n"
  + "\nOverlaps across a one-way restriction, which the new system won't notice: 0\n"

// The result of a run that prints these totals, and has nothing to review.
pub fn clean_run(totals: Str) -> CommandResult {
  lists = "\nOne-way restrictions, which the new system won't enforce: 0\n" + no_overlaps
  CommandResult { exit_code: 0, stdout: totals + lists }
}
