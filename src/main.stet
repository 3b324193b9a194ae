// The command: it reads the old calendar's files, and reports on their conversion.
import cli
import io
import printf
import ./conversion
import ./old_calendar
import ./report
import ./sheet { Mistakes }

const program = "room-conflicts"

// Converts a table of clashing rooms into shared resources, and its events into bookings.
data Options {
  rooms: cli.File,   // CSV with the columns room and blocks
  events: cli.File,  // CSV with the columns id, title, room, start, end, setup and cleanup
}

Options is cli.Cli { rooms as "ROOMS", events as "EVENTS" }

table Outcome   | exit_code: u8 {
  clean         | 0
  needs_review  | 1
  bad_input     | 2
  output_failed | 3
}

// Why a run ended early, in lines for standard error.
data Stop { outcome: Outcome, lines: List<Text> }

fn load<T: Owned>(file: cli.File, parse: fn([u8]) -> T fails Mistakes) -> T {
  bytes = io.read(file.path()) catch e {
    fail Stop { outcome: :bad_input, lines: ["{program}: {e.unquoted()}"] }
  }

  parse(bytes) catch e {
    fail Stop {
      outcome: :bad_input,
      lines: e.list.map(each => "{file.text()}:{each.line}: {each.message}"),
    }
  }
}

fn run(options: Options) -> Outcome {
  room_table = load(options.rooms, bytes => old_calendar.read_rooms(bytes))
  schedule = load(options.events, bytes => old_calendar.read_events(bytes, room_table))
  converted = conversion.convert(room_table.rooms, schedule.bookings)
  io.with_stdout(add => report.write(room_table.rooms, schedule.bookings, converted, add)) catch e {
    fail Stop {
      outcome: :output_failed,
      lines: ["{program}: the report is incomplete: {e.unquoted()}"],
    }
  }

  if converted.needs_review() { :needs_review } else { :clean }
}

fn main() -> u8 {
  options = cli.read<Options>(program) catch e { return cli.report(e) }
  outcome = run(options) catch stop {
    for line in stop.lines { io.print_error(printf.replace_control_chars(line)) }
    stop.outcome
  }

  outcome.exit_code
}
