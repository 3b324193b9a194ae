# Reviews

## 2027-01-08, of 21d07f7: one bug

### Bug: several ditto marks in a row make an event or a room vanish, with exit code 0

rooms.csv:

    room,blocks
    Hall,

events.csv:

    id,title,room,start,end,setup,cleanup,contact,phone,team
    A,Tax help,Hall,2027-03-03 10:00,2027-03-03 11:00,,,Ann,x12,Adults
    B,Talk,Hall,2027-03-04 10:00,2027-03-04 11:00,,,",","
    C,Chess,Hall,2027-03-04 10:00,2027-03-04 11:00,,,",","

Run `tmp/main rooms.csv events.csv --out new`.

**Right answer:** exit code 2 and nothing written, as when B and C have one ditto mark each. By rule 6
of NOTES.md, each row becomes a booking or nothing is written. SPEC.md says that clashing bookings are
both reported, and neither is silently dropped. README.md says that a file is refused if a quoted cell
seems to have another row inside it. Nothing but the ditto marks is wrong with these rows.

**What it did:** exit code 0, `Bookings: 2` and no clash. bookings.csv has no booking C, whose row is
inside B's `phone` cell. With the cells typed out, it gives 3 bookings, the clash of B and C, and exit
code 1.

The same happens with CRLF, and when B has just one ditto mark, under `phone`. Of ten rows with three
each, five are lost. A room is lost too, with this table and an events file that has only its header:

    room,blocks,floor,seats,phone
    Hall,,1,80,x12
    Study,,",","
    Story corner,Hall,",","

That should be refused as well. It gives exit code 0, `Rooms: 2` and no one-way restriction, though
Story corner blocks Hall.

### Known gaps, for the owner to decide

README.md or NOTES.md names each of these, and each was seen.

1. **Two ditto marks and a typo also drop an event.** Give B and C above one ditto mark each, under
   `contact`, and type C's start as `2027-03-04 9:30`. Either mistake alone is refused. Together they
   give exit code 0, and no booking C. Is that acceptable under rule 6?
2. **A heading that's nearly right has no effect, and no warning.** `weekly` under `repeats` gives one
   booking. A date under `exceptions` is booked. A room's 30 under `setup (min)` is ignored, which hides
   a clash. Each gives exit code 0. The owner chose the rule for headings, but should the report name
   the columns that were only copied?
3. **One single event on a closed date stops the whole conversion,** with exit code 2, as does a series
   with no open date. Nothing is lost, but the ticket doesn't list these as mistakes. It's the open
   question in NOTES.md.
4. **An empty `--out` folder loses its group.** One with mode 750 and the group `staff` kept its mode,
   but got the group of whoever ran the command. So staff can't read it, and the other group can.

The owner has already settled three others, which behave as NOTES.md says. A file that's cut inside
its last cell is accepted: a cleanup of `30` became `3`, which hid a clash. `=1+1` is written as it is.
A change of the clocks is ignored.

### Tried, with nothing wrong

- 3,000 random calendars against a separate model, comparing bookings, resources, the three lists of
  pairs, the number skipped and the exit code. They had each kind of repeat, exceptions, overlapping
  closures, rooms' minutes and overnight events, around 1900, 1970, 2028, 2100 and 9999.
- Blank, reversed, malformed, repeated and very long ranges in `--closed`.
- Byte-order marks, CRLF and lone CRs, control characters, accents, huge minutes, empty files, and a
  file pasted twice.
- Input by link and by pipe, a file replaced during a run, and the output fed back in.
- `--out` as a file, a link or a used folder, a kill while saving, two runs at once, and a report
  printed to a full disk.
- A million dates with closures (4 s), 500 rooms that all block each other (0.1 s), 10,000 resources
  with 36,700 bookings (5 s), and 500 series that run until 9999 (refused in 2 s).
