// The command: it reads the old calendar's files, saves their conversion, and reports on it.
import cli
import file_details
import file_trees
import io
import printf
import system
import time { DayNumber }
import ./bookings { Booking }
import ./closed_days
import ./conversion { Conversion }
import ./mistakes { Mistakes }
import ./new_system
import ./old_events { Schedule }
import ./old_rooms { RoomTable }
import ./report
import ./rooms { Room }

const program = "room-conflicts"

// Both files were accepted, and these are all of the rooms and bookings that were read from them.
spec fn were_read(rooms: [Room], bookings: [Booking]) -> Bool {
  any old_events.read_events(_, known, _) returned schedule {
    identical(known.rooms, rooms)
      and identical(schedule.bookings, bookings)
      and any old_rooms.read_rooms(_) returned found { identical(found, known) }
  }
}

spec fn was_made(converted: Conversion, rooms: [Room], bookings: [Booking]) -> Bool {
  any conversion.convert(given_rooms, given_bookings) returned made {
    identical(given_rooms, rooms)
      and identical(given_bookings, bookings)
      and identical(made, converted)
  }
}

// The harm: a run without --out says that all is well, having looked at only part of the calendar.
claim before conversion.convert(rooms, bookings) { were_read(rooms, bookings) }

claim before report.write(room_table, schedule, converted, _) {
  was_made(converted, room_table.rooms, schedule.bookings)
    and (any old_rooms.read_rooms(_) returned found { identical(found, room_table) })
    and any old_events.read_events(_, _, _) returned found { identical(found, schedule) }
}

// Nothing is written unless both files were accepted, and then it's all of what was read from them.
claim never uses files except [io.read, save]

claim before save(_, room_table, schedule, converted) {
  (any old_rooms.read_rooms(_) returned found { identical(found, room_table) })
    and (any old_events.read_events(_, known, _) returned found {
      identical(known, room_table) and identical(found, schedule)
    })
    and was_made(converted, room_table.rooms, schedule.bookings)
}

// Converts a table of clashing rooms into shared resources, and its events into bookings.
data Options {
  rooms: cli.File,  // CSV with the columns room and blocks, and optionally setup and cleanup
  // CSV with the columns id, title, room, start, end, setup and cleanup, and optionally repeat,
  // until and except
  events: cli.File,
  out: cli.File?,  // a new folder for the rooms and bookings; without it, only report
  // dates for series to skip, as in 2027-11-25,2027-12-24..2027-12-31
  closed: List<Text>,
}

Options is cli.Cli {
  rooms as "ROOMS", events as "EVENTS", out as "-o --out FOLDER", closed as "--closed DATES"
}

table Outcome   | exit_code: u8 {
  clean         | 0
  needs_review  | 1
  bad_input     | 2
  output_failed | 3
}

// Why a run ended early, in lines for standard error.
data Stop { outcome: Outcome, lines: List<Text> }

fn load<T: Owned>(file: cli.File, parse: fn([u8]) -> T fails Mistakes) -> T {
  bytes = io.read(file.path()) catch e {
    fail Stop { outcome: :bad_input, lines: ["{program}: {e.unquoted()}"] }
  }

  parse(bytes) catch e {
    fail Stop {
      outcome: :bad_input,
      lines: e.list.map(each => "{file.text()}:{each.line}: {each.message}"),
    }
  }
}

// The folder appears whole or not at all, so rooms from one run never meet bookings from another.
fn save(folder: cli.File, room_table: RoomTable, schedule: Schedule, converted: Conversion) {
  rooms = room_table.rooms
  plan = converted.plan
  options = system.TreeOptions {
    max_total_bytes: Size.largest(),
    mode: 0o666,
    allow_empty_target: true,
  }

  file_trees.save_tree_with(folder.path(), options, tree => {
    tree.add_file("resources.csv", fill: add => add(new_system.resources_file(rooms, plan)))
    tree.add_file("rooms.csv", fill: add => add(new_system.rooms_file(room_table, plan)))
    tree.add_file("bookings.csv", fill: add => add(new_system.bookings_file(schedule, rooms, plan)))
    tree.add_file("report.txt", fill: add => report.write(room_table, schedule, converted, add))
  }) catch e {
    reason = if is_named_indirectly(folder) {
      "give a new or empty folder by its own name"
    } else if e.code == "exists" {
      "it's already there; name a new folder, or an empty one that you own"
    } else {
      "{e}"
    }

    fail Stop {
      outcome: :output_failed,
      lines: ["{program}: can't write {folder.text()}: {reason}"],
    }
  }
}

// Whether it ends in `.` or `..`, or is a link to a folder. A new folder can't take such a name.
fn is_named_indirectly(folder: cli.File) -> Bool {
  last_name = folder.text().split('/').list().last_where(name => not name.is_empty())
  if last_name is some("." | "..") { return true }

  // If the path can't be looked at, the save's own error is the one to report.
  itself = file_details.metadata(folder.path(), follow: false) catch _ { return false }
  target = file_details.metadata(folder.path(), follow: true) catch _ { return false }
  itself?.kind == :link and target?.kind == :folder
}

fn run(options: Options) -> Outcome {
  // The harm: a script takes exit code 0 to mean that it's safe to import, and it isn't.
  claim if succeeds {
    any conversion.convert(_, _) returned made {
      (result.exit_code == 0) == (made.one_way.size + made.findings.size == 0)
    }
  }

  // A run that finishes says "converted", so it has saved the folder if it was given one.
  claim if succeeds {
    result.exit_code <= 1 and (options.out is none or save returned _)
  }

  // The events are read with just the closed days that the command line lists.
  claim before old_events.read_events(_, _, given) {
    every day: DayNumber {
      given.include(day) == closed_days.is_listed(day, options.closed)
    }
  }

  closed = closed_days.parse(options.closed) catch e {
    fail Stop {
      outcome: :bad_input,
      lines: e.messages.map(message => "{program}: --closed: {message}"),
    }
  }

  room_table = load(options.rooms, bytes => old_rooms.read_rooms(bytes))
  schedule = load(options.events, bytes => old_events.read_events(bytes, room_table, closed))
  converted = conversion.convert(room_table.rooms, schedule.bookings)
  if options.out is some(folder) { save(folder, room_table, schedule, converted) }

  io.with_stdout(add => report.write(room_table, schedule, converted, add)) catch e {
    fail Stop {
      outcome: :output_failed,
      lines: ["{program}: the report is incomplete: {e.unquoted()}"],
    }
  }

  if converted.needs_review() { :needs_review } else { :clean }
}

fn main() -> u8 {
  options = cli.read<Options>(program) catch e { return cli.report(e) }
  outcome = run(options) catch stop {
    for line in stop.lines { io.print_error(printf.replace_control_chars(line)) }
    stop.outcome
  }

  outcome.exit_code
}
