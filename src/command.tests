// Helpers for the tests that run the real main on a simulated machine.
import server/scenarios { CommandResult, read_file, run_command }
import ./main

// The headings that every events file needs.
pub const event_headings = "id,title,room,start,end,setup,cleanup"

// The first line of an events file, without and with the columns for series.
pub const event_header = event_headings + "\n"
pub const series_header = event_headings + ",repeat,until,except\n"

// Plays the scene on a new machine, which has these two files, called `rooms` and `events`.
pub fn with_files(rooms: Str, events: Str, scene: fn()) {
  files = [("rooms", rooms.bytes), ("events", events.bytes)]
  scenarios.run(main.main, autostart: false, files: files, scene)
}

// The command gives this result with and without --out, and saves its report unless it refuses.
pub fn expect_run(rooms: Str, events: Str, expected: CommandResult, options: Str = "") {
  with_files(rooms, events, () => {
    expect run_command("rooms events {options}") == expected
    expect run_command("rooms events {options} --out new") == expected
    if expected.exit_code == 2 {
      for name in ["resources.csv", "rooms.csv", "bookings.csv", "report.txt"] {
        expect read_file("new/{name}") is none
      }
    } else {
      expect read_file("new/report.txt") == expected.stdout
    }
  })
}

// The result of a run that refuses its input with this message.
pub fn refusal(message: Str) -> CommandResult {
  CommandResult { exit_code: 2, stderr: "{message}\n" }
}
