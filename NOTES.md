# Notes

## Open questions about the spec
None.

## Rules that must always hold
1. Two rooms share a resource exactly when the old table says they block each other both ways.
2. No room can be double-booked unnoticed: every room has at least one resource.
3. Every restriction that runs only one way is reported.
4. Advertised event times never change. A booking reserves exactly its advertised time, with the setup and cleanup that its row gives, or its room's where the row is blank.
5. Bookings that clash once setup and cleanup are included are both reported, and no others are said to clash. The report names each pair once, in the list that it would be in if every booking were typed as its own row.
6. No event is moved or dropped, and no room or blocked room is lost: each row becomes one room, one booking or a series' bookings, with all that the row says, or else nothing is written.
7. Stray quotes under the header, however many, never run two rows together, if each has all of its commas and, for an event, a date. A row without those can be missed, which is the limit of rules 4 to 6.
8. A series becomes exactly one booking for each of its dates that isn't excepted or closed, with the advertised time of day and length. No booking is advertised to start on a closed date, and those on open dates are just what they would be without `--closed`.
9. No two bookings have the same id.
10. The report names every copied column that had no effect.
11. The output appears whole or not at all, and never replaces a file.

## Other rules

### Files and headings
- A file needn't end in a line break. Blank rows and blank unnamed columns are skipped. A row with more or fewer cells than the header, or a cell under no heading, is a mistake.
- Room names and headings match whatever their case and the spaces around them. The output spells a room as its own row does. Ids are case-sensitive.
- Copied columns come last, in the order that the file has them, exactly as they were written. Other cells, including ids and titles, lose the spaces at either end.
- No two columns may have the same name, and a copied column can't have the name of one that the output adds.
- The mistake for a nearly right heading is on the header's line, and names it and the heading that it resembles. For that rule, a space is any whitespace, even a line break, and a hyphen is `-`, U+2010 or U+2011, but not a dash.
- In the rule for stray quotes, a line break is LF or CR LF, but not a lone CR, and a date's digits are 0 to 9, whatever is beside them. The header's unnamed cells count among its cells, and the header is only held to the rule for headings.
- A row that could be two is a mistake even if its cells are blank. If it also has the wrong number of cells, it's named for both.
- Mistakes in `--closed` are all listed, before either file is read. Others are listed for one file at a time, rooms first, and those in a file's shape come before those in its values. Fixing some may show more.

### Rooms and resources
- A room's name can't have a semicolon, and a blocked room needs a row of its own.
- A room always clashes with itself, so listing it among the rooms that it blocks changes nothing.
- Resources needn't be the fewest possible. How many there are, and their numbers, can change with the table or the order of its rows, so import the files of one run together.

### Times and minutes
- Times are wall-clock times, with no zone. If the clocks go forward at 02:00, 30 minutes of cleanup from 01:45 still ends at 02:15, before an event at 03:00.
- A time may have seconds, or a T in place of the space, but no offset or fraction. It's written with a space, and with seconds only if they aren't zero.
- One booking may start at the very moment that another's reserved time ends.
- An event has to end after it starts, and its reserved time has to be within the years 0000 to 9999. A series' excepted or closed dates aren't held to those years, even its first.
- Setup and cleanup are settled separately, and only from the event's own room, never from one that it blocks. The report shows the minutes so settled.
- Bad minutes in the room table are a mistake on that line, even if no event uses the room. Minutes that are only too many for an event's years are a mistake on the event's line.

### Series and closed days
- In `every N weeks`, N may have leading zeros, and the word is `weeks` even for 1.
- The dates in `until`, `except` and `--closed` have no time. In `--closed`, a range has no spaces around its `..`, and a comma at either end makes a blank entry.
- A date that fits `repeat`, but is before the start or after `until`, isn't a date of the series, so it's a mistake in `except`.
- On a row that doesn't repeat, anything but spaces in `until` or `except` is a mistake, even a lone semicolon.
- A series with only one date still has that date in its id. A single event may be called `S1@2027-03-04` if S1 has no booking on that date, as when it's excepted or closed. The report doesn't gather it with S1.

### The report
- Within a list, pairs are in order of their earlier booking, and then of their later one. Bookings are ordered by reserved start, and by their place in bookings.csv if those tie. The pairs that are gathered from the same two rows, or from the same one, stand where the first of them would.
- One-way restrictions are listed once each, in the order that the table has them.
- Control characters are shown as U+FFFD. A quote inside the heading of a column with no effect isn't doubled or escaped.

### The output folder
- `--out` refuses a path that ends in `.` or `..`, or is a link to a folder, with exit code 3 and the advice to "give a new or empty folder by its own name", whether or not the folder is empty. A link may be on the way to the folder, and `NAME/./` will do for `NAME`.
- The folder's parent has to exist. A run that's killed may leave a hidden `.partial-tree-of-NAME` there, which the next run removes.
