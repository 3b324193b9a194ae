#!/bin/sh
# Converts 100 series of 2,000 dates each, and compares that with typing each booking as a row.
set -eu

awk 'BEGIN {
  print "room,blocks,setup,cleanup"
  for (h = 0; h < 50; h++) printf "Hall %d,East %d,30,30\nEast %d,Hall %d,,\n", h, h, h, h
}' > rooms.csv

# Each hall's cleanup runs into the club in its east half, on every date but the two excepted.
awk 'BEGIN {
  print "id,title,room,start,end,setup,cleanup,repeat,until,except"
  for (h = 0; h < 50; h++) {
    printf "T%d,Talk,Hall %d,2027-01-01 10:00,2027-01-01 11:00,,,daily,2032-06-22,2027-01-01\n", h, h
    printf "C%d,Club,East %d,2027-01-01 11:00,2027-01-01 12:00,,,daily,2032-06-22,2028-02-29\n", h, h
  }
}' > events.csv

convert() {
  events=$1 out=$2 code=0
  shift 2
  "$PROGRAM" rooms.csv "$events" --out "$out" "$@" > "$out.txt" || code=$?
  [ "$code" = 1 ]
}

convert events.csv series
grep -qx 'Bookings: 199900' series.txt
grep -qx 'Clashes newly exposed by setup and cleanup: 99900' series.txt
[ "$(grep -c '^  T' series.txt)" = 50 ]
[ "$(grep -c '^    also T' series.txt)" = 99850 ]

cut -d, -f1-5 series/bookings.csv | sed -e '1s/$/,setup,cleanup/' -e '2,$s/$/,,/' > typed.csv
convert typed.csv typed
cmp series/bookings.csv typed/bookings.csv
grep ' overlap ' typed.txt | sort > pairs
grep ' overlap ' series.txt | sed 's/^    also /  /' | sort | cmp pairs -

# Closing every 29th, and all of 2030, takes out just the bookings that start on those dates.
closed=$(sed -n 's/^T0@\(....-..-29\),.*/\1/p' typed.csv | paste -sd, -)
convert events.csv open --closed "$closed" --closed 2030-01-01..2030-12-31
grep -Ev '@(....-..-29|2030-..-..),' series/bookings.csv | cmp - open/bookings.csv
grep -qx 'Skipped on closed days: 41450' open.txt
