# Room conflicts

`room-conflicts` moves a library's calendar to a new booking system. The old system has a table of
which rooms block each other, such as a hall and either of its halves. The new one only notices a
clash when two bookings use the same resource.

The command works out shared resources that reproduce the old conflicts, and adds setup and cleanup
to the time that each event reserves. It writes the rooms and bookings to import, and reports what a
person has to look at. It leaves clashing events where they are.

## Converting a calendar

Run `stet build` to make the program, which is `tmp/main`. It reads a table of rooms and a file of
events. Here, a hall can be divided into East and West:

    $ cat example/hall/rooms.csv
    room,blocks
    Hall,East;West
    East,Hall
    West,Hall
    $ cat example/hall/events.csv
    id,title,room,start,end,setup,cleanup
    1,Chess,East,2027-03-04 10:00,2027-03-04 11:00,,15
    2,Knitting,West,2027-03-04 10:00,2027-03-04 11:00,,
    3,Talk,Hall,2027-03-04 11:30,2027-03-04 13:00,30,

This command converts them into a new folder, and prints the report. Without `--out`, it only prints
the report.

    $ tmp/main example/hall/rooms.csv example/hall/events.csv --out tmp/new
    Rooms: 3
    Resources: 2
    Bookings: 3

    One-way restrictions, which the new system won't enforce: 0

    Clashes newly exposed by setup and cleanup: 1
      1 and 3 overlap 2027-03-04 11:00 to 11:15
        1 "Chess" in East, 2027-03-04 10:00 to 11:00, setup 0 min, cleanup 15 min
        3 "Talk" in Hall, 2027-03-04 11:30 to 13:00, setup 30 min, cleanup 0 min

    Clashes that were already in the advertised times: 0

    Overlaps across a one-way restriction, which the new system won't notice: 0

The talk's setup begins before the chess club has cleaned up, which the old calendar didn't show.

The hall shares one resource with each half. So a booking of the hall clashes with a booking of
either, but the two halves can be used at once:

    $ cat tmp/new/resources.csv
    resource,rooms
    R1,Hall;East
    R2,Hall;West
    $ cat tmp/new/rooms.csv
    room,resources
    Hall,R1;R2
    East,R1
    West,R2

Each booking keeps its advertised times, and gains a reserved time and its room's resources:

    $ cat tmp/new/bookings.csv
    id,title,room,start,end,reserved_start,reserved_end,resources
    1,Chess,East,2027-03-04 10:00,2027-03-04 11:00,2027-03-04 10:00,2027-03-04 11:15,R1
    2,Knitting,West,2027-03-04 10:00,2027-03-04 11:00,2027-03-04 10:00,2027-03-04 11:00,R2
    3,Talk,Hall,2027-03-04 11:30,2027-03-04 13:00,2027-03-04 11:00,2027-03-04 13:00,R1;R2

The folder example/ has a larger calendar too, and example/converted/ has what that one becomes.

## What it writes

The folder gets those three CSV files, and a copy of the report in report.txt. Bookings are in order
of row, and then of date. The files are for importing, so a cell such as `=1+1` is written as it is,
and a spreadsheet may take it for a formula.

The report has four lists to review:

- A **one-way restriction** is a room that blocks another, which doesn't block it back. Shared
  resources can't express that.
- A **newly exposed clash** is between two bookings that only overlap once setup and cleanup are added.
- A clash that was **already in the advertised times** was in the old calendar too.
- An **overlap across a one-way restriction** isn't a clash, so the new system won't notice it.

The folder has to be a new one, or an empty one that you own. Give it by its own name, and not as `.`
or by a link. An empty one is replaced by a new one, so it doesn't keep its group or access list.

| Exit code | Meaning |
|-|-|
| 0 | Converted, with nothing to review. |
| 1 | Converted, and the report lists something to review. |
| 2 | The command line or an input is wrong. Mistakes are listed by file and line, and nothing is written. |
| 3 | The folder or the report couldn't be written. If only printing failed, the folder is there, and whole. |

## What it reads

Both files are comma-separated UTF-8, with a header row and these columns in any order. Only a room's
`setup` and `cleanup`, and an event's `repeat`, `until` and `except`, may be left out. Any other
column is copied to the output.

| File | Column | Holds |
|-|-|-|
| rooms | `room` | The room's name. Each room has one row. |
| | `blocks` | The rooms that it blocks, separated by semicolons. It may be blank. |
| | `setup`, `cleanup` | Whole minutes for its events that leave theirs blank. Blank means none. Both are copied to rooms.csv too. |
| events | `id`, `title`, `room` | An id that no other event has, any title, and one room from the table. |
| | `start`, `end` | The advertised local times, as in `2027-03-04 14:30`. |
| | `setup`, `cleanup` | Whole minutes before and after. A blank takes the room's. A number stands, even if it's 0 or less than the room's. |
| | `repeat`, `until`, `except` | Blank for a single event. For a series, see below. They aren't copied. |

## Repeating events

A row that has something under `repeat` is a series:

    $ cat example/hall/series.csv
    id,title,room,start,end,setup,cleanup,repeat,until,except
    S,Story time,Hall,2027-03-04 10:00,2027-03-04 11:00,,30,weekly,2027-04-01,2027-03-18
    C,Chess,East,2027-03-04 11:00,2027-03-04 12:00,,,every 2 weeks,2027-04-01,

Story time becomes four bookings, from `S@2027-03-04` to `S@2027-04-01`. Each has the row's time of
day, length, title, room, setup, cleanup and copied cells.

| `repeat`, in any case | Its dates, from that of `start` |
|-|-|
| `daily`, `weekly` | Every day, or every seventh. |
| `every 2 weeks` | Any number of weeks apart, from 1 to 52. |
| `monthly` | The same day of each month. A month without that day is skipped. |
| `last Friday` | That day of each month, which the start has to be. It may be the `first`, `second`, `third`, `fourth` or `last` of any weekday. |

`until` is the last date on which a booking may be advertised to start, and every series needs one.
`except` lists dates of the series to leave out, separated by semicolons. A series may have up to
2,000 dates before exceptions, and needs at least one after them. No two bookings may have one id.

Within each list, the report gathers the pairs that come from the same rows. Its headings still
count every pair.

    $ tmp/main example/hall/rooms.csv example/hall/series.csv | grep -A 4 newly
    Clashes newly exposed by setup and cleanup: 2
      S@2027-03-04 and C@2027-03-04 overlap 2027-03-04 11:00 to 11:30
        S@2027-03-04 "Story time" in Hall, 2027-03-04 10:00 to 11:00, setup 0 min, cleanup 30 min
        C@2027-03-04 "Chess" in East, 2027-03-04 11:00 to 12:00, setup 0 min, cleanup 0 min
        also S@2027-04-01 and C@2027-04-01 overlap 2027-04-01 11:00 to 11:30

## Closed days

With `--closed`, every series skips the days when the library is closed:

    $ tmp/main example/hall/rooms.csv example/hall/series.csv --closed 2027-03-04,2027-03-29..2027-04-02 | grep -A 1 Bookings
    Bookings: 3
    Skipped on closed days: 4

Each entry is a date, or a range that includes both of its ends. Entries may be in any order, repeat
or overlap, and the option may be given more than once. A blank entry, one that isn't a date or a
range, and a range that ends before it starts are mistakes.

What counts is the date of the advertised start, so setup, cleanup or a late end may still reach into
a closed day. The limit of 2,000 dates is counted before any is skipped. The report counts the skipped
dates that weren't already in `except`, and they aren't something to review.

A whole row is never skipped. A single event on a closed date, or a series with no open date left, is
a mistake on its line, so move or remove it.

## Headings that are nearly right

The room table is refused if a heading isn't `blocks`, `setup` or `cleanup`, but would be without its
spaces, hyphens, underscores and digits 0 to 9, in any case. So `blocks 2`, `Set up` and `clean-up`
are refused. The events file has the same rule for `repeat`, `until` and `except`. That's the only
such check: a heading such as `setup (min)`, `repeats`, `exceptions` or a misspelled `claenup` is
copied with no effect. The report names those columns after its totals, so look there for one that
was meant to match:

    $ tmp/main example/rooms.csv example/events.csv | grep 'no effect'
    Room columns with no effect: "seats"
    Event columns with no effect: "contact"

Each line has all of that file's copied columns, even unfilled ones, apart from a room's `setup` and
`cleanup`. They're in the file's order, as they were written. A line with none is left out, and they
don't change the exit code.

## Stray quotes

Don't use `"` as a ditto mark. CSV takes all that's between two quotes for one cell, which can run
rows together. So these are mistakes, on the line where the row starts:

- A row of several lines that can be cut, at one of its line breaks, into two parts that could each be
  a row. A part could be a row if it has at least as many commas as separate the header's cells. Every
  comma in it counts, inside quotes or not. In the events file, it also has to have a date somewhere:
  any digits in the form `0000-00-00`.
- A heading with both a line break and a comma.

That refuses some real notes and headings. If the cell is meant, take out its line breaks.

A row can still be missed, with no warning, if it lacks a comma, or is an event's with no date. A stray
quote in the header can hide a row too, if it puts no comma in a heading. The report then shows that
heading as a column with no effect.

## How it's checked

`stet prove` checks the proofs, which cover every input. `stet test --scripts` runs the tests,
including the examples on this page.

**The three promises of SPEC.md are proved,** for the rooms and events that were read:

- Two different rooms share a resource exactly when the table says that they block each other both
  ways. Every room has a resource, and exactly the one-way restrictions are found as such.
- Advertised times never change. A booking has its row's times, on each date if it's a series, and
  reserves exactly those plus its setup and cleanup.
- Two bookings are found to clash exactly when their reserved times overlap, in one room or in rooms
  that share a resource. Neither is moved or dropped. Each clash, and each overlap across a one-way
  restriction, is found once and as the right kind. That the report prints them is only tested.

**These are proved too:**

- If the files are accepted, each filled row under a header becomes one room, one booking or a series,
  with all that its cells say. No two bookings have the same id.
- A series has exactly one booking for each of its dates that isn't excepted or closed. No booking is
  advertised to start on a day that `--closed` lists.
- A row's values, and the entries of `--closed`, are refused exactly when they break a rule.
- An accepted file has no filled row that could be cut in two, as "Stray quotes" describes.
- The texts made for rooms.csv and bookings.csv read back as the rooms and bookings that were converted.
- Nothing is saved unless both files were accepted. A run that finishes is judged to have nothing to
  review exactly when nothing was found.

**These are only tested:**

- The report has the right words, counts, order and groups, and names the columns with no effect.
- The command line and the words in `repeat` mean what this page says, the named files are the ones
  read, and the command ends with the right exit code.
- Good files pass the checks of headings, shape and quotes, and bad headings don't. Each mistake has
  the right words and line.
- The rule for stray quotes is enough to keep rows apart, within the limits given above.
- resources.csv is right, and resources are few.
- The texts reach the disk under the right names, or the failure is reported, and `--out` refuses the
  folders that it should. The folder appears whole or not at all and replaces no file, even with
  simulated crashes, disk faults and two runs at once.

The tests compare the files and the whole report with a slow model, on generated calendars of 5 rooms
and up to 12 events or series. Scripts convert 100 series of 2,000 dates, and 201,600 events in 300
rooms, which takes about a second and 180 MB.

**The proofs have limits.** They start from the rows as CSV sees them, so a line between stray quotes
can still be lost. They say nothing about a run that panics or runs out of memory. They take the word
of Stet's libraries for what CSV and dates are, what counts as a space, and which two names are the
same. Indexes and arithmetic that aren't proved safe are checked as the program runs, and so is the
rule that it reads only the two files and writes only the folder that it's given.
