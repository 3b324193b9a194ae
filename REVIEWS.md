# Reviews

## 2027-01-08, of 21d07f7: one bug

### Bug: several ditto marks in a row make an event or a room vanish, with exit code 0

rooms.csv:

    room,blocks
    Hall,

events.csv:

    id,title,room,start,end,setup,cleanup,contact,phone,team
    A,Tax help,Hall,2027-03-03 10:00,2027-03-03 11:00,,,Ann,x12,Adults
    B,Talk,Hall,2027-03-04 10:00,2027-03-04 11:00,,,",","
    C,Chess,Hall,2027-03-04 10:00,2027-03-04 11:00,,,",","

Run `tmp/main rooms.csv events.csv --out new`.

**Right answer:** exit code 2 and nothing written, as when B and C have one ditto mark each. By rule 6
of NOTES.md, each row becomes a booking or nothing is written. SPEC.md says that clashing bookings are
both reported, and neither is silently dropped. README.md says that a file is refused if a quoted cell
seems to have another row inside it. Nothing but the ditto marks is wrong with these rows.

**What it did:** exit code 0, `Bookings: 2` and no clash. bookings.csv has no booking C, whose row is
inside B's `phone` cell. With the cells typed out, it gives 3 bookings, the clash of B and C, and exit
code 1.

The same happens with CRLF, and when B has just one ditto mark, under `phone`. Of ten rows with three
each, five are lost. A room is lost too, with this table and an events file that has only its header:

    room,blocks,floor,seats,phone
    Hall,,1,80,x12
    Study,,",","
    Story corner,Hall,",","

That should be refused as well. It gives exit code 0, `Rooms: 2` and no one-way restriction, though
Story corner blocks Hall.

### Known gaps, for the owner to decide

README.md or NOTES.md names each of these, and each was seen.

1. **Two ditto marks and a typo also drop an event.** Give B and C above one ditto mark each, under
   `contact`, and type C's start as `2027-03-04 9:30`. Either mistake alone is refused. Together they
   give exit code 0, and no booking C. Is that acceptable under rule 6?
2. **A heading that's nearly right has no effect, and no warning.** `weekly` under `repeats` gives one
   booking. A date under `exceptions` is booked. A room's 30 under `setup (min)` is ignored, which hides
   a clash. Each gives exit code 0. The owner chose the rule for headings, but should the report name
   the columns that were only copied?
3. **One single event on a closed date stops the whole conversion,** with exit code 2, as does a series
   with no open date. Nothing is lost, but the ticket doesn't list these as mistakes. It's the open
   question in NOTES.md.
4. **An empty `--out` folder loses its group.** One with mode 750 and the group `staff` kept its mode,
   but got the group of whoever ran the command. So staff can't read it, and the other group can.

The owner has already settled three others, which behave as NOTES.md says. A file that's cut inside
its last cell is accepted: a cleanup of `30` became `3`, which hid a clash. `=1+1` is written as it is.
A change of the clocks is ignored.

### Tried, with nothing wrong

- 3,000 random calendars against a separate model, comparing bookings, resources, the three lists of
  pairs, the number skipped and the exit code. They had each kind of repeat, exceptions, overlapping
  closures, rooms' minutes and overnight events, around 1900, 1970, 2028, 2100 and 9999.
- Blank, reversed, malformed, repeated and very long ranges in `--closed`.
- Byte-order marks, CRLF and lone CRs, control characters, accents, huge minutes, empty files, and a
  file pasted twice.
- Input by link and by pipe, a file replaced during a run, and the output fed back in.
- `--out` as a file, a link or a used folder, a kill while saving, two runs at once, and a report
  printed to a full disk.
- A million dates with closures (4 s), 500 rooms that all block each other (0.1 s), 10,000 resources
  with 36,700 bookings (5 s), and 500 series that run until 9999 (refused in 2 s).

## 2027-01-08, of 442bdbe: three more bugs

This review looked where the one above didn't. The code is the same, so that one's bug is still open.
Bugs 1 and 2 differ from it: each file has just two stray quotes, one to a row, and no other mistake.
README.md says that such a file "is refused, wherever they are".

### Bug 1: a two-line title with no closing quote moves its event and drops another, with exit code 0

rooms.csv:

    room,blocks
    Hall,

events.csv, where B's title lacks its closing quote, and C's ends in an inch mark:

    id,title,room,start,end,setup,cleanup
    B,"Author talk
    with signing,Hall,2027-03-04 10:00,2027-03-04 11:00,,
    C,Vinyl night 12",Hall,2027-03-04 10:30,2027-03-04 11:30,,

Run `tmp/main rooms.csv events.csv --out new`.

**Right answer:** exit code 2 and nothing written, as when B's title is on one line. SPEC.md says that
advertised times never change, and that neither of two clashing bookings is silently moved or dropped.
So do rules 4 and 6 of NOTES.md.

**What it did:** exit code 0, `Bookings: 1` and no clash. There's no booking C, and B is advertised at
C's time, 10:30 to 11:30. With the quotes mended, it gives 2 bookings, their clash and exit code 1.

The same happens with CRLF, and when C's title is a ditto mark. This table loses Study in the same way:

    room,notes,blocks
    Hall,"Piano
    and stage,
    Study,",

### Bug 2: two ditto marks lose a room if a blank `blocks` is written as `""`, with exit code 0

`""` is valid CSV for an empty cell. Run the same command with this table, which has two ditto marks
under `floor`, and an events file that has only its header:

    room,floor,blocks
    Hall,1,Study
    Study,",""
    Story corner,",Hall

**Right answer:** exit code 2 and nothing written, as when the `""` is left out. By rule 6 no room is
lost, and by SPEC.md two rooms share a resource only if they block each other both ways.

**What it did:** exit code 0, `Rooms: 2` and no one-way restriction. Story corner is gone, and Hall and
Study share R1, though Study blocks nothing. With the floors typed out, it gives 3 rooms, 3 resources,
2 one-way restrictions and exit code 1. The room is lost with CRLF too, and with `floor` last.

### Bug 3, a small one: an empty `--out` folder that someone else owns is told to be empty

Make an empty folder `theirs` that another user owns and anyone may write to (mode 2777), as an
administrator might. Run `tmp/main example/rooms.csv example/events.csv --out theirs`.

**Right answer:** the files are saved, since README.md only asks that the folder be new or empty, and
named by its own name. Or else it's refused with the true reason, and README.md gives that rule.

**What it did:** exit code 3, and "it's already there; name a new or empty folder". Nothing is lost.
An earlier ticket called the same advice a fault, when it was given for a link to an empty folder.

### Gaps, for the owner to decide

Each was seen, and each follows the rules in README.md and NOTES.md.

1. **A heading with an invisible character looks right, and has no effect.** With a zero-width space
   after `cleanup` in the room table, a room's 30 minutes were ignored, which hid a clash. A zero-width
   space, soft hyphen, direction mark or byte-order mark in `repeat` made a weekly row one booking.
   Each gave exit code 0. Should these count as resembling the heading?
2. **One room on two rows is two rooms if the space inside its name differs,** as with `Main hall` and
   the same with a no-break space. Bookings of both at once gave no clash, and exit code 0. So did the
   Turkish `Işık` and `IŞIK`, which Stet's library doesn't take for one name.
3. **A comma in place of a semicolon can lose a restriction.** Under `room,blocks,notes`, the row
   `Story,Quiet,Study` has Study as its note. That Story blocks it goes unreported, with exit code 0.
4. **An ordinary note can stop the conversion.** Under `room,notes,blocks`, a quoted note with the lines
   `Has chairs, tables,` and `and a piano` is refused. The message says to look for a stray quote, and
   there's none. Only NOTES.md says to take out the line break.

### Tried, with nothing else wrong

- 30,000 generated files in four styles of quoting, with commas, quotes and line breaks in their cells,
  and their columns in any order. All 5,070 good ones were converted with their notes intact, and all
  5,073 with one slip in their quotes were refused. Of 19,857 with two, 52 lost a row, and bugs 1 and 2
  come from the shortest of those. One more was accepted with every row. None panicked.
- UTF-16, semicolons for commas, 16,384 columns, Greek and German names in capitals, `24:00`, near misses
  of each `repeat`, line numbers after a cell of several lines, and direction marks in a title.
- Options before the files, joined, repeated, misspelled and without their values. Names that are long,
  aren't UTF-8 or have a line break. Closed standard streams, umasks, a limit on file size, and a folder
  or a link where the unfinished output would go.
- Halls of up to 12 sections in a row get the fewest resources, with the largest rooms first or last.
  If any set of sections is a room, order matters, as NOTES.md allows: 6 sections get 6 resources or 32.
- Many rooms in use at once: 2,000 desks booked daily for a year (13 s), and 219,000 bookings of 200
  quiet rooms that 40 loud ones block (15 s). Also 2 million clashes (2 s), 5,000 closed dates (1 s) and
  200,000 bad rows (under 1 s).
