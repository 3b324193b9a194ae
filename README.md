# Room conflicts

`room-conflicts` moves a library's calendar from a system that lists which rooms block each other
to one that only notices bookings of the same resource. It derives resources that reproduce the old
conflicts, folds setup and cleanup into each booking's reserved time, and reports what a person has
to look at. It never moves or drops an event.

## Running it

    stet build
    tmp/main example/rooms.csv example/events.csv                 # only prints the report
    tmp/main example/rooms.csv example/events.csv --out tmp/new   # also writes the files

example/converted/ has what that writes. Part of its report:

    Clashes newly exposed by setup and cleanup: 1
      E1 and E3 overlap 2027-03-04 11:45 to 12:15
        E1 "Tax help" in East half, 2027-03-04 10:00 to 12:00, setup 15 min, cleanup 15 min
        E3 "Author talk, with signing" in Whole hall, 2027-03-04 12:30 to 14:00, setup 45 min, cleanup 30 min

| Exit code | Meaning |
|-|-|
| 0 | Converted, with nothing to review. |
| 1 | Converted, and the report lists something to review. |
| 2 | The command line or an input is wrong. Mistakes are listed by file and line, and nothing is written. |
| 3 | The folder or the report couldn't be written. If only printing failed, the folder is there, and whole. |

## What it reads

Two comma-separated UTF-8 files, each with a header row and these columns, in any order. Only a
room's `setup` and `cleanup`, and an event's `repeat`, `until` and `except`, may be left out. Any
other column is copied to the output.

| File | Column | Holds |
|-|-|-|
| rooms | `room` | The room's name. Each room has one row. |
| | `blocks` | The rooms that it blocks, separated by semicolons. It may be blank. |
| | `setup`, `cleanup` | Whole minutes for its events that leave theirs blank. Blank means none. Both are copied to rooms.csv too. |
| events | `id`, `title`, `room` | An id that no other event has, any title, and one room from the table. |
| | `start`, `end` | The advertised local times, as in `2027-03-04 14:30`. |
| | `setup`, `cleanup` | Whole minutes before and after. A blank takes the room's. A number stands, even if it's 0 or less than the room's. |
| | `repeat`, `until`, `except` | Blank for a single event. For a series, see below. They aren't copied. |

The room table is refused if a heading isn't `blocks`, `setup` or `cleanup`, but would be without its
spaces, hyphens, underscores and digits 0 to 9, in any case. So `blocks 2`, `Set up` and `clean-up`
are refused. The events file has the same rule for `repeat`, `until` and `except`. That's the only
check: any other heading, such as `setup notes`, `setup (min)`, `repeats`, `exceptions` or a
misspelled `claenup`, is copied with no effect. The report names those columns, after `Bookings:` and
any `Skipped on closed days:`, so look there for one that was meant to match:

    Room columns with no effect: "setup (min)", "floor"
    Event columns with no effect: "exceptions"

Each line has all of that file's copied columns, even unfilled ones, apart from a room's `setup` and
`cleanup`. They're in the file's order, as they were written. A line with none is left out, and they
don't change the exit code.

## Stray quotes

Don't use `"` as a ditto mark. CSV takes all that's between two quotes for one cell, which can run
rows together. So these are mistakes, on the line where the row starts:

- A row of several lines that can be cut, at one of its line breaks, into two parts that could each be
  a row. A part could be a row if it has at least as many commas as separate the header's cells. Every
  comma in it counts, inside quotes or not. In the events file, it also has to have a date somewhere:
  any digits in the form `0000-00-00`.
- A heading with both a line break and a comma.

That refuses some real notes and headings. If the cell is meant, take out its line breaks.

A row can still be missed, with no warning, if it lacks a comma, or is an event's with no date. A stray
quote in the header can hide a row too, if it puts no comma in a heading. The report then shows that
heading as a column with no effect.

## Repeating events

    id,title,room,start,end,setup,cleanup,repeat,until,except
    S1,Story time,Hall,2027-03-04 10:00,2027-03-04 11:00,,,weekly,2027-04-01,2027-03-18

That row becomes four bookings, from `S1@2027-03-04` to `S1@2027-04-01`. Each has the row's time of
day, length, title, room, setup, cleanup and copied cells.

| `repeat`, in any case | Its dates, from that of `start` |
|-|-|
| `daily`, `weekly` | Every day, or every seventh. |
| `every 2 weeks` | Any number of weeks apart, from 1 to 52. |
| `monthly` | The same day of each month. A month without that day is skipped. |
| `last Friday` | That day of each month, which the start has to be. It may be the `first`, `second`, `third`, `fourth` or `last` of any weekday. |

`until` is the last date on which a booking may be advertised to start, and every series needs one.
`except` lists dates of the series to leave out, separated by semicolons. A series may have up to
2,000 dates before exceptions, and needs at least one after them. No two bookings may have one id.

Within each list, the report gathers the pairs that come from the same rows. Its headings still
count every pair.

    Clashes newly exposed by setup and cleanup: 2
      S1@2027-03-04 and C@2027-03-04 overlap 2027-03-04 11:00 to 11:30
        S1@2027-03-04 "Story time" in Hall, 2027-03-04 10:00 to 11:00, setup 30 min, cleanup 30 min
        C@2027-03-04 "Chess" in East, 2027-03-04 11:00 to 12:00, setup 0 min, cleanup 0 min
        also S1@2027-03-11 and C@2027-03-11 overlap 2027-03-11 11:00 to 11:30

## Closed days

    tmp/main rooms.csv events.csv --closed 2027-11-25,2027-12-24..2027-12-31

Each entry is a date, or a range that includes both of its ends. Entries may be in any order, repeat
or overlap, and the option may be given more than once. A blank entry, one that isn't a date or a
range, and a range that ends before it starts are mistakes.

A series skips a closed date as it does an excepted one. What counts is the date of the advertised
start, so setup, cleanup or a late end may still reach into a closed day. The limit of 2,000 dates is
counted before any is skipped. After `Bookings:`, the report counts the skipped dates that weren't
already in `except`. They aren't something to review.

    Skipped on closed days: 3

A whole row is never skipped. A single event on a closed date, or a series with no open date left, is
a mistake on its line, so move or remove it.

## What it writes

The folder has to be a new one, or an empty one that you own. It has to be named by its own name, not
as `.` or by a link. An empty one is replaced by a new one, so it doesn't keep its group or access list.

| File | Has |
|-|-|
| resources.csv | Each resource (R1, R2, …) and the rooms that use it. |
| rooms.csv | Each room and the resources that a booking of it takes. |
| bookings.csv | Each booking, in order of row and then of date, with `reserved_start`, `reserved_end` and `resources`. |
| report.txt | The printed report: columns with no effect, one-way restrictions, newly exposed clashes, clashes that were already in the advertised times, and bookings that overlap across a one-way restriction. |

The CSV files are for importing, so cells aren't guarded against a spreadsheet taking them for formulas.

## How it's checked

**Proved about reading:**
- If a file is accepted, no row is lost unless it's blank, and each cell goes where its heading says.
  That's proved for the rows as CSV sees them. A line between stray quotes isn't one of those, and
  can be lost: see "Stray quotes".
- A row's text is judged to be two rows exactly when it can be cut as "Stray quotes" says, and an
  accepted file has no such row under its header. That's only tested for a row whose cells are blank.
- Each row of the table becomes one room, in order, which blocks exactly the rooms that the row names,
  and has the row's setup and cleanup, or none where the cell is blank or the column isn't there.
- Each single event's row becomes one booking, with that row's id, title, room, advertised times,
  setup, cleanup and copied cells. Where its setup or its cleanup is blank, it has that of its own
  room. A missing `repeat`, `until` or `except` counts as blank, and those three aren't copied.
- A series becomes exactly one booking for each of its dates that isn't excepted or closed. Each is
  what the single event would be, with the same time of day and length, but on that date and with `@`
  and the date after its id. Reading the words in `repeat` is only tested.
- `--closed` is accepted exactly when each entry is a date, or a range that doesn't end before it
  starts. Those days count as closed, and no others.
- No booking is advertised to start on a closed date. A series' date is counted as skipped exactly
  when it's closed and isn't excepted.
- Bookings are in order of row and then of date, every row has at least one, and no two have the
  same id.
- A time is accepted exactly when it shows a real date and time in one of the allowed forms, and
  it's read as the time that it shows.
- When the rows' values are checked, they're refused only if a room's name, a blocked room, an id, an
  event's room, a time, a number of minutes, `repeat`, `until` or `except` breaks a rule.
- A series is refused if it has more than 2,000 dates or none left, if its start doesn't fit `repeat`,
  or if `except` lists a date that isn't the series'. A single event is refused on a closed date.

**Proved about converting:**
- Two different rooms share a resource exactly when the table says that they block each other both
  ways, and every room has a resource.
- The restrictions found to be one-way are exactly those that are. Each is found once, in the order
  of the table's rows.
- A booking reserves exactly its advertised time plus its setup and cleanup.
- Two bookings are found to clash exactly when their reserved times overlap, and they're in one room
  or in rooms that block each other both ways. The clash is newly exposed exactly when their
  advertised times don't overlap.
- No overlap is missed where either room blocks the other, even one way, and none is made up.
- No pair of bookings is found twice. Pairs are in order of their earlier reserved start, until the
  report gathers those from the same rows.

**Proved about writing:**
- The texts made for rooms.csv and bookings.csv read back as a header and one row for each room or
  booking, in order, with the right value in each column. Two rows name a resource in common exactly
  when their rooms share one.
- Saving starts only after both files are accepted, and is given just what was read and converted.
  Nothing else writes a file. A run with `--out` can't finish unless saving ran and reported no
  error. That the texts then reach the disk is only tested.
- The code that writes the report is given all that was read and found, with or without `--out`.
- Gathering the pairs that come from the same rows loses none, and repeats none.
- A run that finishes is judged to have nothing to review exactly when nothing was found.

**Where the proofs stop:** they say nothing about a run that panics or runs out of memory. They take
the word of Stet's libraries for what CSV and dates are, what counts as a space, and which two names
are the same.

**Only tested:**
- The report's text, including its counts, that it prints all that was found, which pairs it gathers
  and in what order, and the order of the one-way restrictions within one row.
- That the report names every copied column that had no effect, and no other.
- Which words `repeat` takes and what they mean, including how many weeks and which weekday.
- Reading the command line, including that each use of `--closed` counts.
- resources.csv, and that resources are few.
- That a good file gets past the checks of its header, shape and quotes, and the words and line
  numbers of mistakes.
- That a heading is refused if it's repeated or reserved, or only resembles `blocks`, `setup` or
  `cleanup` in the room table, or `repeat`, `until` or `except` among the events.
- That the rule for stray quotes is enough: however many there are under the header, they never run
  two rows together, if each has all of its commas and, for an event, a date.
- That a heading with both a line break and a comma is refused.
- That the named files are the ones read, that each text is saved under the right name, that a failed
  save is reported, and the exit code that the command ends with.
- That `--out` refuses `.`, a link to a folder and another user's folder, and what it says.
- That the folder appears whole or not at all and replaces no file, with simulated crashes, disk
  faults and two runs at once.

The command's files and its whole report are compared with a slow model on generated calendars of 5
rooms and up to 12 events. Those cross midnights, leap days and new years, have seconds, take minutes
from rooms and from events, and are typed with their columns in any order and with copied ones among
them. They're drawn with and without series, of each kind and with exceptions, and with and without
closed days. A script converts 201,600 events in 300 rooms, which takes about half a second and 180 MB.
It also puts them all between two ditto marks.
Another converts 100 series of 2,000 dates, and compares its bookings and pairs with those of the same
calendar typed row by row. It also checks that closing days takes out just their bookings.

**Checked at run time:** indexes and arithmetic that aren't proved safe, and that the program reads
only the two files and writes only the folder that it's given.
