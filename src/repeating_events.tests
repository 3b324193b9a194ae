// These tests run the real main on calendars that have series.
import server/scenarios { CommandResult }
import ./command { expect_run, hall_with_minutes, refusal }

test "a weekly clash is shown as one problem" with scenarios {
  events = """
    id,title,room,start,end,setup,cleanup,repeat,until,except
    S1,Story time,Hall,2027-03-04 10:00,2027-03-04 11:00,,,weekly,2027-04-01,2027-03-18
    C,Chess,East,2027-03-04 11:00,2027-03-04 12:00,,,Weekly,2027-03-31,
    T,Tax help,East,2027-03-11 09:00,2027-03-11 09:45,,,,,
    V,Voting,Hall,2027-04-01 07:00,2027-04-01 20:00,0,0,,,
    """
  stdout = """
    Rooms: 2
    Resources: 1
    Bookings: 10

    One-way restrictions, which the new system won't enforce: 0

    Clashes newly exposed by setup and cleanup: 4
      S1@2027-03-04 and C@2027-03-04 overlap 2027-03-04 11:00 to 11:30
        S1@2027-03-04 "Story time" in Hall, 2027-03-04 10:00 to 11:00, setup 30 min, cleanup 30 min
        C@2027-03-04 "Chess" in East, 2027-03-04 11:00 to 12:00, setup 0 min, cleanup 0 min
        also S1@2027-03-11 and C@2027-03-11 overlap 2027-03-11 11:00 to 11:30
        also S1@2027-03-25 and C@2027-03-25 overlap 2027-03-25 11:00 to 11:30
      S1@2027-03-11 and T overlap 2027-03-11 09:30 to 09:45
        S1@2027-03-11 "Story time" in Hall, 2027-03-11 10:00 to 11:00, setup 30 min, cleanup 30 min
        T "Tax help" in East, 2027-03-11 09:00 to 09:45, setup 0 min, cleanup 0 min

    Clashes that were already in the advertised times: 1
      S1@2027-04-01 and V overlap 2027-04-01 09:30 to 11:30
        S1@2027-04-01 "Story time" in Hall, 2027-04-01 10:00 to 11:00, setup 30 min, cleanup 30 min
        V "Voting" in Hall, 2027-04-01 07:00 to 20:00, setup 0 min, cleanup 0 min

    Overlaps across a one-way restriction, which the new system won't notice: 0

    """
  expect_run(hall_with_minutes, events, CommandResult { exit_code: 1, stdout })
}

test "monthly and fortnightly series clash only on the dates that they share" with scenarios {
  events = """
    id,title,room,start,end,setup,cleanup,repeat,until,except
    M,Stock check,East,2027-01-31 18:00,2027-01-31 19:00,,,monthly,2027-06-30,
    B,Book club,Hall,2027-01-27 19:15,2027-01-27 20:30,,,last Wednesday,2027-06-30,
    F,Friends,East,2027-01-27 20:00,2027-01-27 21:00,,,FOURTH wednesday,2027-06-30, 2027-05-26 ;2027-01-27;;2027-05-26
    K,Knitting,East,2027-03-03 17:00,2027-03-03 18:00,,10,every 2 weeks,2027-04-14,2027-03-03
    """
  stdout = """
    Rooms: 2
    Resources: 1
    Bookings: 16

    One-way restrictions, which the new system won't enforce: 0

    Clashes newly exposed by setup and cleanup: 2
      M@2027-03-31 and K@2027-03-31 overlap 2027-03-31 18:00 to 18:10
        M@2027-03-31 "Stock check" in East, 2027-03-31 18:00 to 19:00, setup 0 min, cleanup 0 min
        K@2027-03-31 "Knitting" in East, 2027-03-31 17:00 to 18:00, setup 0 min, cleanup 10 min
      M@2027-03-31 and B@2027-03-31 overlap 2027-03-31 18:45 to 19:00
        M@2027-03-31 "Stock check" in East, 2027-03-31 18:00 to 19:00, setup 0 min, cleanup 0 min
        B@2027-03-31 "Book club" in Hall, 2027-03-31 19:15 to 20:30, setup 30 min, cleanup 30 min

    Clashes that were already in the advertised times: 2
      B@2027-02-24 and F@2027-02-24 overlap 2027-02-24 20:00 to 21:00
        B@2027-02-24 "Book club" in Hall, 2027-02-24 19:15 to 20:30, setup 30 min, cleanup 30 min
        F@2027-02-24 "Friends" in East, 2027-02-24 20:00 to 21:00, setup 0 min, cleanup 0 min
        also B@2027-04-28 and F@2027-04-28 overlap 2027-04-28 20:00 to 21:00

    Overlaps across a one-way restriction, which the new system won't notice: 0

    """
  expect_run(hall_with_minutes, events, CommandResult { exit_code: 1, stdout })
}

test "a series can clash with itself, and overlap another across a one-way restriction"
    with scenarios {
  events = """
    Until,id,title,room,start,end,setup,cleanup, Repeat 
    2028-03-01,X,Exhibition,Gallery,2028-02-28 00:15,2028-02-28 23:30,30,30,daily
    2028-02-29,N,Night study,Study,2028-02-28 23:50,2028-02-29 02:00,,,daily
    """
  stdout = """
    Rooms: 2
    Resources: 2
    Bookings: 5

    One-way restrictions, which the new system won't enforce: 1
      Gallery blocks Study, but not the other way around

    Clashes newly exposed by setup and cleanup: 2
      X@2028-02-28 and X@2028-02-29 overlap 2028-02-28 23:45 to 2028-02-29 00:00
        X@2028-02-28 "Exhibition" in Gallery, 2028-02-28 00:15 to 23:30, setup 30 min, cleanup 30 min
        X@2028-02-29 "Exhibition" in Gallery, 2028-02-29 00:15 to 23:30, setup 30 min, cleanup 30 min
        also X@2028-02-29 and X@2028-03-01 overlap 2028-02-29 23:45 to 2028-03-01 00:00

    Clashes that were already in the advertised times: 0

    Overlaps across a one-way restriction, which the new system won't notice: 4
      X@2028-02-28 and N@2028-02-28 overlap 2028-02-28 23:50 to 2028-02-29 00:00
        X@2028-02-28 "Exhibition" in Gallery, 2028-02-28 00:15 to 23:30, setup 30 min, cleanup 30 min
        N@2028-02-28 "Night study" in Study, 2028-02-28 23:50 to 2028-02-29 02:00, setup 0 min, cleanup 0 min
        also X@2028-02-29 and N@2028-02-28 overlap 2028-02-28 23:50 to 2028-02-29 02:00
        also X@2028-02-29 and N@2028-02-29 overlap 2028-02-29 23:50 to 2028-03-01 00:00
        also X@2028-03-01 and N@2028-02-29 overlap 2028-02-29 23:50 to 2028-03-01 02:00

    """
  expect_run("room,blocks\nGallery,Study\nStudy,\n", events, CommandResult { exit_code: 1, stdout })
}

test "an exception has to be a date of the series" with scenarios {
  events = """
    id,title,room,start,end,setup,cleanup,repeat,until,except
    S1,Story time,Hall,2027-03-04 10:00,2027-03-04 11:00,,,weekly,2027-04-01,2027-03-11;2027-03-19
    """
  message = "events:2: except can only list dates of the series, not \"2027-03-19\""
  expect_run(hall_with_minutes, events, refusal(message))
}

test "a series has to start on its own kind of day" with scenarios {
  events = """
    id,title,room,start,end,setup,cleanup,repeat,until,except
    C,Chess,East,2027-03-04 11:00,2027-03-04 12:00,,,first Thursday,2027-06-30,
    B,Book club,Hall,2027-03-09 19:00,2027-03-09 20:00,,,first Tuesday,2027-06-30,
    """
  message = "events:3: the start, 2027-03-09, isn't the first Tuesday of its month"
  expect_run(hall_with_minutes, events, refusal(message))
}

test "a single event can't have the id of a series' row" with scenarios {
  rooms = "room,blocks\nHall,East\nEast,Hall\n"
  events = """
    id,title,room,start,end,setup,cleanup,repeat,until,except
    S,Story time,Hall,2027-03-04 10:00,2027-03-04 11:00,,,weekly,2027-03-18,
    S,Sewing,East,2027-05-01 10:00,2027-05-01 11:00,,,,,
    """
  message = `events:3: the id "S" is already on line 2`
  expect_run(rooms, events, refusal(message))
}

test "a single event can't have the id of a series' booking" with scenarios {
  events = """
    id,title,room,start,end,setup,cleanup,repeat,until,except
    S1@2027-03-11,Puppets,East,2027-03-12 14:00,2027-03-12 15:00,,,,,
    S1,Story time,Hall,2027-03-04 10:00,2027-03-04 11:00,,,weekly,2027-04-01,
    """
  message = "events:3: a booking on line 2 already has the id \"S1@2027-03-11\""
  expect_run(hall_with_minutes, events, refusal(message))
}

test "a single event may have an excepted date's id, and isn't gathered with that series"
    with scenarios {
  rooms = "room,blocks\nHall,East\nEast,Hall\n"
  events = """
    id,title,room,start,end,setup,cleanup,repeat,until,except
    S1,Story time,Hall,2027-03-04 10:00,2027-03-04 11:00,,,weekly,2027-03-18,2027-03-11
    S1@2027-03-11,Puppets,Hall,2027-03-11 10:00,2027-03-11 11:15,,,,,
    C,Chess,East,2027-03-04 10:30,2027-03-04 12:00,,,weekly,2027-03-18,
    """
  stdout = """
    Rooms: 2
    Resources: 1
    Bookings: 6

    One-way restrictions, which the new system won't enforce: 0

    Clashes newly exposed by setup and cleanup: 0

    Clashes that were already in the advertised times: 3
      S1@2027-03-04 and C@2027-03-04 overlap 2027-03-04 10:30 to 11:00
        S1@2027-03-04 "Story time" in Hall, 2027-03-04 10:00 to 11:00, setup 0 min, cleanup 0 min
        C@2027-03-04 "Chess" in East, 2027-03-04 10:30 to 12:00, setup 0 min, cleanup 0 min
        also S1@2027-03-18 and C@2027-03-18 overlap 2027-03-18 10:30 to 11:00
      S1@2027-03-11 and C@2027-03-11 overlap 2027-03-11 10:30 to 11:15
        S1@2027-03-11 "Puppets" in Hall, 2027-03-11 10:00 to 11:15, setup 0 min, cleanup 0 min
        C@2027-03-11 "Chess" in East, 2027-03-11 10:30 to 12:00, setup 0 min, cleanup 0 min

    Overlaps across a one-way restriction, which the new system won't notice: 0

    """
  expect_run(rooms, events, CommandResult { exit_code: 1, stdout })
}

test "a series may have 2,000 dates before exceptions" with scenarios {
  events = """
    id,title,room,start,end,setup,cleanup,repeat,until,except
    D,Homework help,East,2027-01-01 15:00,2027-01-01 17:00,,,daily,2032-06-22,2027-12-25
    """
  stdout = """
    Rooms: 2
    Resources: 1
    Bookings: 1999

    One-way restrictions, which the new system won't enforce: 0

    Clashes newly exposed by setup and cleanup: 0

    Clashes that were already in the advertised times: 0

    Overlaps across a one-way restriction, which the new system won't notice: 0

    """
  expect_run(hall_with_minutes, events, CommandResult { exit_code: 0, stdout })
}

test "a series of 2,001 dates is refused, even if one is excepted" with scenarios {
  events = """
    id,title,room,start,end,setup,cleanup,repeat,until,except
    D,Homework help,East,2027-01-01 15:00,2027-01-01 17:00,,,daily,2032-06-23,2027-12-25
    """
  message = "events:2: the series has more than 2,000 dates"
  expect_run(hall_with_minutes, events, refusal(message))
}
