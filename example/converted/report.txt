Rooms: 7
Resources: 5
Bookings: 7
Room columns with no effect: "seats"
Event columns with no effect: "contact"

One-way restrictions, which the new system won't enforce: 1
  Makerspace blocks Study room, but not the other way around

Clashes newly exposed by setup and cleanup: 1
  E1 and E3 overlap 2027-03-04 11:45 to 12:15
    E1 "Tax help" in East half, 2027-03-04 10:00 to 12:00, setup 15 min, cleanup 15 min
    E3 "Author talk, with signing" in Whole hall, 2027-03-04 12:30 to 14:00, setup 45 min, cleanup 30 min

Clashes that were already in the advertised times: 0

Overlaps across a one-way restriction, which the new system won't notice: 1
  E6 and E7 overlap 2027-03-06 15:00 to 15:30
    E6 "Woodwork" in Makerspace, 2027-03-06 13:00 to 15:00, setup 20 min, cleanup 30 min
    E7 "Tutoring" in Study room, 2027-03-06 15:00 to 16:00, setup 0 min, cleanup 0 min
