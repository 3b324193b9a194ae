# Room conflicts

`room-conflicts` moves a library's calendar from a system that lists which rooms block each other
to one that only notices bookings of the same resource. It derives resources that reproduce the old
conflicts, folds setup and cleanup into each booking's reserved time, and reports what a person has
to look at. It never moves or drops an event.

## Running it

    stet build
    tmp/main example/rooms.csv example/events.csv                 # only prints the report
    tmp/main example/rooms.csv example/events.csv --out tmp/new   # also writes the files

example/converted/ has what that writes. Part of its report:

    Clashes newly exposed by setup and cleanup: 1
      E1 and E3 overlap 2027-03-04 11:45 to 12:15
        E1 "Tax help" in East half, 2027-03-04 10:00 to 12:00, setup 15 min, cleanup 15 min
        E3 "Author talk, with signing" in Whole hall, 2027-03-04 12:30 to 14:00, setup 45 min, cleanup 30 min

| Exit code | Meaning |
|-|-|
| 0 | Converted, with nothing to review. |
| 1 | Converted, and the report lists something to review. |
| 2 | The command line or an input is wrong. Mistakes are listed by file and line, and nothing is written. |
| 3 | The folder or the report couldn't be written. If only printing failed, the folder is there, and whole. |

## What it reads

Two comma-separated UTF-8 files, each with a header row and these columns, in any order. Only a
room's `setup` and `cleanup` may be left out. Any other column is copied to the output.

| File | Column | Holds |
|-|-|-|
| rooms | `room` | The room's name. Each room has one row. |
| | `blocks` | The rooms that it blocks, separated by semicolons. It may be blank. |
| | `setup`, `cleanup` | Whole minutes for its events that leave theirs blank. Blank means none. Both are copied to rooms.csv too. |
| events | `id`, `title`, `room` | An id that no other event has, any title, and one room from the table. |
| | `start`, `end` | The advertised local times, as in `2027-03-04 14:30`. |
| | `setup`, `cleanup` | Whole minutes before and after. A blank takes the room's. A number stands, even if it's 0 or less than the room's. |

The room table is refused if a heading isn't `blocks`, `setup` or `cleanup`, but would be without its
spaces, hyphens, underscores and digits 0 to 9, in any case. So `blocks 2`, `Set up` and `clean-up`
are refused. That's the only check: any other heading, such as `setup notes`, `setup (min)` or a
misspelled `claenup`, is copied with no effect and no warning.

Don't use `"` as a ditto mark. CSV takes all that's between two quotes for one cell, so a file is
refused if a quoted cell seems to have another row inside it.

## What it writes

The folder has to be new or empty, and named by its own name, not as `.` or by a link. An empty one
is replaced by a new one, so it doesn't keep its group or access list.

| File | Has |
|-|-|
| resources.csv | Each resource (R1, R2, …) and the rooms that use it. |
| rooms.csv | Each room and the resources that a booking of it takes. |
| bookings.csv | Each event, in its original order, with `reserved_start`, `reserved_end` and `resources`. |
| report.txt | The printed report: one-way restrictions, newly exposed clashes, clashes that were already in the advertised times, and bookings that overlap across a one-way restriction. |

The CSV files are for importing, so cells aren't guarded against a spreadsheet taking them for formulas.

## How it's checked

**Proved about reading:**
- If a file is accepted, no row is lost unless it's blank, and each cell goes where its heading says.
  Noticing rows that stray quotes have turned into one cell is only tested.
- Each row of the table becomes one room, in order, which blocks exactly the rooms that the row names,
  and has the row's setup and cleanup, or none where the cell is blank or the column isn't there.
- Each event's row becomes one booking, in order, with that row's id, title, room, advertised times,
  setup, cleanup and copied cells. Where its setup or its cleanup is blank, it has that of its own
  room. No two bookings have the same id.
- A time is accepted exactly when it shows a real date and time in one of the allowed forms, and
  it's read as the time that it shows.
- The check of the rows' values refuses them only if a room's name, a blocked room, an id, an event's
  room, a time or a number of minutes breaks a rule.

**Proved about converting:**
- Two different rooms share a resource exactly when the table says that they block each other both
  ways, and every room has a resource.
- The restrictions found to be one-way are exactly those that are. Each is found once, in the order
  of the table's rows.
- A booking reserves exactly its advertised time plus its setup and cleanup.
- Two bookings are found to clash exactly when their reserved times overlap, and they're in one room
  or in rooms that block each other both ways. The clash is newly exposed exactly when their
  advertised times don't overlap.
- No overlap is missed where either room blocks the other, even one way, and none is made up.
- No pair of bookings is found twice, and pairs are in order of their earlier reserved start.

**Proved about writing:**
- The texts made for rooms.csv and bookings.csv read back as a header and one row for each room or
  booking, in order, with the right value in each column. Two rows name a resource in common exactly
  when their rooms share one.
- Saving starts only after both files are accepted, and is given just what was read and converted.
  Nothing else writes a file. A run with `--out` can't finish without saving.
- The code that writes the report is given all that was read and found, with or without `--out`.
- A run that finishes is judged to have nothing to review exactly when nothing was found.

**Where the proofs stop:** they say nothing about a run that panics or runs out of memory. They take
the word of Stet's libraries for what CSV and dates are, what counts as a space, and which two names
are the same.

**Only tested:**
- The report's text, including that it prints all that was found, and the order of the one-way
  restrictions within one row.
- resources.csv, and that resources are few.
- That a good file gets past the checks of its header, shape and quotes, and the words and line
  numbers of mistakes.
- That a heading is refused if it's repeated or reserved, or only resembles `blocks`, `setup` or
  `cleanup` in the room table.
- That two stray quotes are noticed, wherever they are. They can be missed if the rows between them
  have other mistakes too.
- That the named files are the ones read, that each text is saved under the right name, and the
  exit code that the command ends with.
- That `--out` refuses `.` and a link to a folder, and what it says.
- That the folder appears whole or not at all and replaces no file, with simulated crashes, disk
  faults and two runs at once.

The command's files and its whole report are compared with a slow model on generated calendars of 5
rooms and up to 12 events. Those cross midnights, leap days and new years, have seconds, take minutes
from rooms and from events, and are typed with their columns in any order and with copied ones among
them. A script converts 201,600 events in 300 rooms, which takes about half a second and 170 MB.

**Checked at run time:** indexes and arithmetic that aren't proved safe, and that the program reads
only the two files and writes only the folder that it's given.
