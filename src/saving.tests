// These tests are about --out: which folders it takes, and that it saves everything or nothing.
import file_details
import io
import server/scenarios {
  CommandResult, check_all_or_nothing, check_concurrent, main_host, read_file, run_command,
  write_file,
}
import ./command { converted_bookings, event_header, example_events, example_rooms, with_files }

test "one bad event stops all of the output" with scenarios {
  with_files(example_rooms, example_events + "E8,,Attic,,,,,\n", () => {
    expect run_command("rooms events --out new").exit_code == 2
    expect read_file("new/rooms.csv") is none and read_file("new/bookings.csv") is none
  })
}

test "whatever fails, the folder is whole or missing" with scenarios {
  // These checks take any exit code but 0 for a failure, so there's nothing here to review.
  events = event_header + "1,Talk,Hall,2027-03-04 10:00,2027-03-04 11:00,5,5\n"
  with_files("room,blocks\nHall,\n", events, () => check_all_or_nothing("rooms events --out new"))
}

test "two runs at once never mix their files" with scenarios {
  with_files(example_rooms, example_events, () => {
    write_file("other", event_header)
    check_concurrent("rooms events --out new", "rooms other --out new", busy: ["busy"])
  })
}

const already_there = "it's already there; name a new folder, or an empty one that you own\n"

test "no file is replaced" with scenarios {
  with_files(example_rooms, example_events, () => {
    write_file("kept/rooms.csv", "edited by hand")
    target = each("kept", "kept/rooms.csv", "rooms")
    expect run_command("rooms events --out {target}") == CommandResult {
      exit_code: 3,
      stderr: "room-conflicts: can't write {target}: {already_there}",
    }

    expect read_file("kept/rooms.csv") == "edited by hand"
    expect read_file("rooms") == example_rooms
  })
}

test "`--out .` is refused, and says what to do" with scenarios {
  with_files(example_rooms, example_events, () => {
    expect run_command("rooms events --out .") == CommandResult {
      exit_code: 3,
      stderr: "room-conflicts: can't write .: give a new or empty folder by its own name\n",
    }
  })
}

const other_user = 4321

test "an empty folder that another user owns isn't just told to be empty" with scenarios {
  with_files(example_rooms, example_events, () => {
    main_host().run_function(() => {
      io.make_folders("theirs")
      file_details.chown("theirs", other_user, none)
    })

    expect run_command("rooms events --out theirs") == CommandResult {
      exit_code: 3,
      stderr: "room-conflicts: can't write theirs: {already_there}",
    }
  })
}

type Target = missing | empty_folder | used_folder | file

test "whoever does as the advice on --out says has the files saved, and nobody else"
    with scenarios {
  with_files(example_rooms, example_events, () => {
    (target, is_theirs) = (each(Target.all), each(false, true))
    main_host().run_function(() => {
      if target is :empty_folder | :used_folder { io.make_folders("new") }
      if target is :used_folder { io.save("new/kept.txt", "mine\n") }
      if target is :file { io.save("new", "mine\n") }
      if is_theirs and target is not :missing { file_details.chown("new", other_user, none) }
    })

    ran = run_command("rooms events --out new")
    if target is :missing or (target is :empty_folder and not is_theirs) {
      expect ran.exit_code == 1 and read_file("new/bookings.csv") == converted_bookings
    } else {
      expect ran == CommandResult {
        exit_code: 3,
        stderr: "room-conflicts: can't write new: {already_there}",
      }

      expect read_file("new/bookings.csv") is none
    }
  })
}
