# Notes

## Open questions about the spec
None.

## Rules that must always hold
1. Two rooms share a resource exactly when the old table says they block each other both ways.
2. No room can be double-booked unnoticed: every room has at least one resource.
3. Every restriction that runs only one way is reported.
4. Advertised event times never change, and a booking reserves exactly its advertised time, with the setup and cleanup that its own row gives, or its room's where its row is blank.
5. Bookings that clash once setup and cleanup are included are both reported, and no others are said to clash.
6. No event is moved or dropped, and no room or blocked room is lost: each row becomes one room, one booking or a series' bookings, with all that the row says, or else nothing is written.
7. The output appears whole or not at all, and never replaces a file.
8. A series becomes exactly one booking for each of its dates that isn't excepted or closed, each with the advertised time of day and length, and no two bookings share an id.
9. The report names exactly the pairs, each once and in the same list, that it would if every booking were typed as its own row.
10. No booking is advertised to start on a closed date.
11. The bookings that start on open dates are just those that there would be without `--closed`, with the same ids and times.
12. Stray quotes under the header, however many, never run two rows together, if each has all of its commas and, for an event, a date. A row without those can be missed, which is the limit of rules 4 to 6.
13. The report names every copied column that had no effect.

## Other rules
- Both the old calendar's files and the new system's are CSV, with the columns that README.md gives. A file needn't end in a line break.
- The output is for importing, so formulas aren't guarded: a title such as `=1+1` is written as it is.
- A one-way restriction makes no clash. Bookings that overlap across one are listed apart, because the new system won't notice them.
- Times are wall-clock times, with no zone. If the clocks go forward at 02:00, 30 minutes of cleanup from 01:45 still ends at 02:15, before an event at 03:00.
- One booking may start at the very moment that another's reserved time ends.
- A room always clashes with itself, so listing it among the rooms that it blocks changes nothing.
- Blocking isn't passed along: the two halves of a hall don't block each other through the hall.
- Resources are kept few, but needn't be the fewest possible. How many there are, and their numbers, can change with the table or the order of its rows, so import the files of one run together.
- Room names and headings match whatever their case and the spaces around them. The output spells a room as its own row does. Ids are case-sensitive.
- A room's name can't have a semicolon, and a blocked room needs a row of its own. A room's name under a copied heading blocks nothing.
- An event has to end after it starts, and its reserved time has to be within the years 0000 to 9999. A series' excepted or closed dates aren't held to that, even its first.
- In `every N weeks`, N may have leading zeros, and the word is `weeks` even for 1.
- `until` and the entries of `except` are dates alone, with no time. A date that fits `repeat`, but is before the start or after `until`, isn't a date of the series, so it's a mistake in `except`.
- On a row that doesn't repeat, anything but spaces in `until` or `except` is a mistake, even a lone semicolon.
- A series with only one date still has that date in its id. A single event may be called `S1@2027-03-04` if S1 has no booking on that date, as when it's excepted or closed. The report doesn't gather it with S1.
- A single event on a closed date, or a series with no open date, is a mistake on its row's line, since skipping the row would break rule 6.
- The entries of `--closed` are dates alone, with no time, and a range has no spaces around its `..`. A comma at either end makes a blank entry.
- Setup and cleanup are settled separately, and only from the event's own room, never from one that it blocks. The report shows the minutes so settled.
- Bad minutes in the room table are a mistake on that line, even if no event uses the room. Minutes that are only too many for an event's years are a mistake on the event's line.
- A time may have seconds, or a T in place of the space, but no offset or fraction. It's written with a space, and with seconds only if they aren't zero.
- Blank rows and blank unnamed columns are skipped. A row with more or fewer cells than the header, or a cell under no heading, is a mistake.
- In the rule for stray quotes, a line break is LF or CR LF, but not a lone CR, and a date's digits are 0 to 9, whatever is beside them. The header's unnamed cells count among its cells. A row that could be two is a mistake even if its cells are blank, and is named for that as well as for having the wrong number of cells. The header is only held to the rule for headings.
- Copied columns come last, in the order that the file has them, exactly as they were written. Other cells, including ids and titles, lose the spaces at either end.
- No two columns may have the same name, and a copied column can't have the name of one that the output adds.
- A heading of the room table that only resembles `blocks`, `setup` or `cleanup` is a mistake on the header's line, which names both. For that rule, a space is any whitespace, even a line break, and a hyphen is `-`, U+2010 or U+2011, but not a dash. The events file has the same check for `repeat`, `until` and `except`, and for no others.
- Mistakes in `--closed` are all listed, before either file is read. Others are listed for one file at a time, rooms first, and those in a file's shape come before those in its values. Fixing some may show more.
- The report lists each pair of bookings once. Within a list, the pairs from the same two rows, or from the same one, are a group, which stands where its first pair would. Pairs are in order of their earlier booking, and then of their later one. Bookings are ordered by reserved start, and by their place in bookings.csv if those tie.
- Where it names a column with no effect, a quote inside the heading isn't doubled or escaped.
- It lists each one-way restriction once, in the order that the table has them, and shows control characters as U+FFFD.
- `--out` refuses a path that ends in `.` or `..`, or is a link to a folder, whether or not the folder is empty. It exits with 3, and says to "give a new or empty folder by its own name". A link may be on the way to the folder, and `NAME/./` will do for `NAME`.
- The folder's parent has to exist. A run that's killed may leave a hidden `.partial-tree-of-NAME` there, which the next run removes.
