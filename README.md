# Room conflicts

`room-conflicts` moves a library's calendar from a system that lists which rooms block each other
to one that only notices bookings of the same resource. It derives resources that reproduce the old
conflicts, folds setup and cleanup into each booking's reserved time, and reports what a person has
to look at. It never moves or drops an event.

## Running it

    stet build
    tmp/main example/rooms.csv example/events.csv                 # only prints the report
    tmp/main example/rooms.csv example/events.csv --out tmp/new   # also writes the files

example/converted/ has what that writes. Part of its report:

    Clashes newly exposed by setup and cleanup: 1
      E1 and E3 overlap 2027-03-04 11:45 to 12:15
        E1 "Tax help" in East half, 2027-03-04 10:00 to 12:00, setup 15 min, cleanup 15 min
        E3 "Author talk, with signing" in Whole hall, 2027-03-04 12:30 to 14:00, setup 45 min, cleanup 30 min

| Exit code | Meaning |
|-|-|
| 0 | Converted, with nothing to review. |
| 1 | Converted, and the report lists something to review. |
| 2 | The command line or an input is wrong. Mistakes are listed by file and line, and nothing is written. |
| 3 | The folder or the report couldn't be written. |

## What it reads

Two comma-separated UTF-8 files, each with a header row and all of these columns, in any order. Any
other column is copied to the output.

| File | Column | Holds |
|-|-|-|
| rooms | `room` | The room's name. Each room has one row. |
| | `blocks` | The rooms that it blocks, separated by semicolons. It may be blank. |
| events | `id`, `title`, `room` | An id that no other event has, any title, and one room from the table. |
| | `start`, `end` | The advertised local times, as in `2027-03-04 14:30`. |
| | `setup`, `cleanup` | Whole minutes before and after. Blank means none. |

## What it writes

The folder has to be new or empty.

| File | Has |
|-|-|
| resources.csv | Each resource (R1, R2, …) and the rooms that use it. |
| rooms.csv | Each room and the resources that a booking of it takes. |
| bookings.csv | Each event, in its original order, with `reserved_start`, `reserved_end` and `resources`. |
| report.txt | The printed report: one-way restrictions, newly exposed clashes, clashes that were already in the advertised times, and bookings that overlap across a one-way restriction. |

The CSV files are for importing, so cells aren't guarded against a spreadsheet taking them for formulas.

## How it's checked

**Proved,** of the rooms and events once they have been read:
- Two different rooms share a resource exactly when the table says that they block each other both
  ways, and every room has a resource.
- The restrictions found to be one-way are exactly those that are.
- If the events are accepted, each row becomes one booking, in order, with its id and its advertised times.
- A booking reserves exactly its advertised time plus its setup and cleanup.
- Two bookings are found to clash exactly when their reserved times overlap, and they're in one room
  or in rooms that block each other both ways. The clash is newly exposed exactly when their
  advertised times don't overlap.
- No overlap is missed where either room blocks the other, even one way.

**Only tested:** reading the CSV files, matching room names, reading and writing times and minutes,
accepting good input and refusing bad, writing the files and the report, and the exit codes. The
whole command is compared with a slow model on generated calendars. Simulated crashes and disk
faults test that the folder appears whole or not at all. A script converts 201,600 events in 300
rooms, which takes about half a second and 170 MB.

**Checked at run time:** indexes and arithmetic that aren't proved safe, and that the program reads
only the two files and writes only the folder that it's given.
