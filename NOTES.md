# Notes

## Open questions about the spec
- **What do the old calendar's files and the new system's look like?** The spec names no format. Both sides are CSV, with the columns that README.md gives.
- **Do setup and cleanup belong to an event or to a room?** They are read from each event. A room has no default.
- **Does a one-way restriction make a clash?** No, since those rooms share nothing. Bookings that overlap across one are listed apart, because the new system won't notice them.
- **Which time zone?** None. Times are as the library's wall clock shows them, so setup or cleanup that spans a change of the clocks is really an hour longer or shorter.

## Rules that must always hold
1. Two rooms share a resource exactly when the old table says they block each other both ways.
2. No room can be double-booked unnoticed: every room has at least one resource.
3. Every restriction that runs only one way is reported.
4. Advertised event times never change, and a booking reserves exactly its event with its setup and cleanup.
5. Bookings that clash once setup and cleanup are included are both reported, and no others are said to clash.
6. No event is moved or dropped: each becomes one booking, or else nothing is written.
7. The output appears whole or not at all, and never replaces a file.
