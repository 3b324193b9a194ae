#!/bin/sh
# Converts a year of a large library system: 100 halls with two halves each, and 201,600 events.
set -eu

awk 'BEGIN {
  print "room,blocks"
  for (h = 0; h < 100; h++) printf "Hall %d,East %d;West %d\nEast %d,Hall %d\nWest %d,Hall %d\n", h, h, h, h, h, h, h
}' > rooms.csv

# Each day, the halves are used together and then the hall, twice over. Only on the first of a month
# does the hall's setup reach back into the halves' time, which makes 12 * 100 * 2 * 2 clashes.
awk 'BEGIN {
  print "id,title,room,start,end,setup,cleanup"
  for (h = 0; h < 100; h++) for (m = 1; m <= 12; m++) for (d = 1; d <= 28; d++) for (t = 9; t < 17; t += 4) {
    day = sprintf("2027-%02d-%02d", m, d)
    printf "%d,Class,East %d,%s %02d:00,%s %02d:00,10,30\n", ++id, h, day, t, day, t + 1
    printf "%d,Club,West %d,%s %02d:00,%s %02d:00,10,30\n", ++id, h, day, t, day, t + 1
    printf "%d,Talk,Hall %d,%s %02d:00,%s %02d:00,%d,30\n", ++id, h, day, t + 2, day, t + 3, (d == 1 ? 31 : 30)
  }
}' > events.csv

code=0
"$PROGRAM" rooms.csv events.csv --out new > report || code=$?
[ "$code" = 1 ]
grep -qx 'Resources: 200' report
grep -qx 'Clashes newly exposed by setup and cleanup: 4800' report
grep -qx 'Clashes that were already in the advertised times: 0' report

# Every event is still there, in order, with its id, title, room and advertised times.
cut -d, -f1-5 events.csv > before
cut -d, -f1-5 new/bookings.csv | cmp before -

# The bookings and the report are the same if the usual minutes are given by the rooms instead.
sed -e '1s/$/,setup,cleanup/' -e '/^Hall/s/$/,30,30/' -e '/^[EW]/s/$/,10,30/' rooms.csv > timed-rooms.csv
sed -e 's/,[13]0,30$/,,/' -e 's/,31,30$/,31,/' events.csv > blank-events.csv
code=0
"$PROGRAM" timed-rooms.csv blank-events.csv --out timed > timed-report || code=$?
[ "$code" = 1 ]
cmp report timed-report
cmp new/bookings.csv timed/bookings.csv

# Two ditto marks that run all of the events into one row are noticed, on that row's first line.
sed -e '2s/Class/"/' -e '$s/Talk/"/' events.csv > dittos.csv
code=0
"$PROGRAM" rooms.csv dittos.csv 2> errors || code=$?
[ "$code" = 2 ]
grep -q '^dittos.csv:2: .*stray quote' errors

# With dates only on its last line, it's one long title, and none of its 201,599 cuts gives two rows.
sed '$!s/2027-/27-/g' dittos.csv > long-title.csv
"$PROGRAM" rooms.csv long-title.csv > report
grep -qx 'Bookings: 1' report
