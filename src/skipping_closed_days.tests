// These tests run the real main with --closed.
import server/scenarios { CommandResult, run_command }
import ./command { expect_run, refusal, series_header, with_files }

const halls = "room,blocks,setup,cleanup\nHall,East;West,30,30\nEast,Hall,,\nWest,Hall,,\n"

test "series skip a closed date, and don't clash on it" with scenarios {
  rows = """
    S1,Story time,Hall,2027-03-04 10:00,2027-03-04 11:00,,,weekly,2027-03-25,
    C,Chess,East,2027-03-04 11:00,2027-03-04 12:00,,,weekly,2027-03-25,
    """
  stdout = """
    Rooms: 3
    Resources: 2
    Bookings: 6
    Skipped on closed days: 2

    One-way restrictions, which the new system won't enforce: 0

    Clashes newly exposed by setup and cleanup: 3
      S1@2027-03-04 and C@2027-03-04 overlap 2027-03-04 11:00 to 11:30
        S1@2027-03-04 "Story time" in Hall, 2027-03-04 10:00 to 11:00, setup 30 min, cleanup 30 min
        C@2027-03-04 "Chess" in East, 2027-03-04 11:00 to 12:00, setup 0 min, cleanup 0 min
        also S1@2027-03-18 and C@2027-03-18 overlap 2027-03-18 11:00 to 11:30
        also S1@2027-03-25 and C@2027-03-25 overlap 2027-03-25 11:00 to 11:30

    Clashes that were already in the advertised times: 0

    Overlaps across a one-way restriction, which the new system won't notice: 0

    """
  options = "--closed 2027-03-11"
  expect_run(halls, series_header + rows, CommandResult { exit_code: 1, stdout }, options)
}

test "a first date may be closed, and one that's excepted too isn't counted" with scenarios {
  rows = """
    S1,Story time,Hall,2027-03-04 10:00,2027-03-04 11:00,,,weekly,2027-03-25,2027-03-11
    C,Chess,East,2027-03-04 11:00,2027-03-04 12:00,,,weekly,2027-03-25,
    """
  stdout = """
    Rooms: 3
    Resources: 2
    Bookings: 4
    Skipped on closed days: 3

    One-way restrictions, which the new system won't enforce: 0

    Clashes newly exposed by setup and cleanup: 2
      S1@2027-03-18 and C@2027-03-18 overlap 2027-03-18 11:00 to 11:30
        S1@2027-03-18 "Story time" in Hall, 2027-03-18 10:00 to 11:00, setup 30 min, cleanup 30 min
        C@2027-03-18 "Chess" in East, 2027-03-18 11:00 to 12:00, setup 0 min, cleanup 0 min
        also S1@2027-03-25 and C@2027-03-25 overlap 2027-03-25 11:00 to 11:30

    Clashes that were already in the advertised times: 0

    Overlaps across a one-way restriction, which the new system won't notice: 0

    """
  options = "--closed ' 2027-03-11 ,2027-03-04..2027-03-11,2027-03-04'"
  expect_run(halls, series_header + rows, CommandResult { exit_code: 1, stdout }, options)
}

test "uses of the option add up, and skipping shifts nothing and needs no review" with scenarios {
  rows = """
    D,Homework club,Hall,2027-12-22 15:00,2027-12-22 16:00,,,daily,2028-01-04,
    K,Knitting,West,2027-12-11 16:00,2027-12-11 17:00,,,every 2 weeks,2028-01-22,
    """
  stdout = """
    Rooms: 3
    Resources: 2
    Bookings: 12
    Skipped on closed days: 6

    One-way restrictions, which the new system won't enforce: 0

    Clashes newly exposed by setup and cleanup: 0

    Clashes that were already in the advertised times: 0

    Overlaps across a one-way restriction, which the new system won't notice: 0

    """
  options = "--closed 2027-12-31..2028-01-01 --closed 2027-12-24..2027-12-26"
  expect_run(halls, series_header + rows, CommandResult { exit_code: 0, stdout }, options)
}

test "setup, cleanup or a late end may reach into a closed day" with scenarios {
  rows = """
    N,Night study,Hall,2027-03-04 22:00,2027-03-05 01:00,,,daily,2027-03-06,
    F,Late film,East,2027-03-04 23:30,2027-03-05 02:00,,,,,
    M,Stargazing,West,2027-03-06 00:10,2027-03-06 00:40,30,,weekly,2027-03-13,
    """
  stdout = """
    Rooms: 3
    Resources: 2
    Bookings: 5
    Skipped on closed days: 1

    One-way restrictions, which the new system won't enforce: 0

    Clashes newly exposed by setup and cleanup: 0

    Clashes that were already in the advertised times: 1
      N@2027-03-04 and F overlap 2027-03-04 23:30 to 2027-03-05 01:30
        N@2027-03-04 "Night study" in Hall, 2027-03-04 22:00 to 2027-03-05 01:00, setup 30 min, cleanup 30 min
        F "Late film" in East, 2027-03-04 23:30 to 2027-03-05 02:00, setup 0 min, cleanup 0 min

    Overlaps across a one-way restriction, which the new system won't notice: 0

    """
  options = "--closed 2027-03-05..2027-03-05"
  expect_run(halls, series_header + rows, CommandResult { exit_code: 1, stdout }, options)
}

test "the report has the line even if nothing is skipped" with scenarios {
  rows = "S1,Story time,Hall,2027-03-04 10:00,2027-03-04 11:00,,,weekly,2027-03-25,"
  stdout = """
    Rooms: 3
    Resources: 2
    Bookings: 4
    Skipped on closed days: 0

    One-way restrictions, which the new system won't enforce: 0

    Clashes newly exposed by setup and cleanup: 0

    Clashes that were already in the advertised times: 0

    Overlaps across a one-way restriction, which the new system won't notice: 0

    """
  options = "--closed 2027-03-05..2027-03-10,2030-01-01..9999-12-31"
  expect_run(halls, series_header + rows, CommandResult { exit_code: 0, stdout }, options)
}

test "a closed date has to exist" with scenarios {
  rows = "S1,Story time,Hall,2027-03-04 10:00,2027-03-04 11:00,,,weekly,2027-03-25,"
  message = `room-conflicts: --closed: "2027-02-30" isn't a date, or a range`
    + ` such as 2027-12-24..2027-12-31`
  expect_run(halls, series_header + rows, refusal(message), "--closed 2027-03-11,2027-02-30")
}

test "a range can't end before it starts" with scenarios {
  rows = "S1,Story time,Hall,2027-03-04 10:00,2027-03-04 11:00,,,weekly,2027-03-25,"
  message = `room-conflicts: --closed: "2027-03-18..2027-03-11" ends before it starts`
  expect_run(halls, series_header + rows, refusal(message), "--closed 2027-03-18..2027-03-11")
}

test "closed dates don't bring a series under the limit" with scenarios {
  rows = "D,Homework club,East,2027-03-04 15:00,2027-03-04 16:00,,,daily,2032-08-24,"
  message = "events:2: the series has more than 2,000 dates"
  expect_run(halls, series_header + rows, refusal(message), "--closed 2027-12-24..2027-12-31")
}

test "a single event on a closed date is neither booked nor silently dropped" with scenarios {
  rows = """
    S1,Story time,Hall,2027-03-04 10:00,2027-03-04 11:00,,,weekly,2027-03-25,
    V,Voting,Hall,2027-03-11 {each("00:00", "23:59:59")},2027-03-12 01:00,,,,,
    """
  message = "events:3: the event starts on 2027-03-11, which is closed; move or remove it"
  expect_run(halls, series_header + rows, refusal(message), "--closed 2027-03-11")
}

test "a closed date is refused in a file that has no columns for series" with scenarios {
  rooms = "room,blocks\nHall,East\nEast,Hall\n"
  events = """
    id,title,room,start,end,setup,cleanup
    T,Talk,Hall,2027-03-10 10:00,2027-03-10 11:00,,
    V,Voting,Hall,2027-03-11 07:00,2027-03-11 20:00,,
    """
  message = "events:3: the event starts on 2027-03-11, which is closed; move or remove it"
  expect_run(rooms, events, refusal(message), "--closed 2027-03-11")
}

test "a series with no open date isn't silently dropped" with scenarios {
  (exceptions, closed) = each(("", "2027-03-04..2027-03-11"), ("2027-03-04", "2027-03-11"))
  rows = "S1,Story time,Hall,2027-03-04 10:00,2027-03-04 11:00,,,weekly,2027-03-11,{exceptions}"
  message = "events:2: every date of the series is closed or excepted; move or remove it"
  expect_run(halls, series_header + rows, refusal(message), "--closed {closed}")
}

test "an exception has to be a date of its series, even if it's closed" with scenarios {
  rows = "S1,Story time,Hall,2027-03-04 10:00,2027-03-04 11:00,,,weekly,2027-03-25,2027-03-12"
  message = `events:2: except can only list dates of the series, not "2027-03-12"`
  expect_run(halls, series_header + rows, refusal(message), "--closed 2027-03-12")
}

test "like an excepted date, a closed one leaves its id free, and needn't fit the years"
    with scenarios {
  rows = """
    S1,Story time,Hall,2027-03-04 10:00,2027-03-04 11:00,,,weekly,2027-03-11,
    S1@2027-03-11,Story time,Hall,2027-03-12 10:00,2027-03-12 11:00,,,,,
    N,Night study,Hall,9999-12-30 22:00,9999-12-31 01:00,,,daily,9999-12-31,
    """
  with_files(halls, series_header + rows, () => {
    run = run_command("rooms events --closed 2027-03-11,9999-12-31")
    expect run.exit_code == 0 and run.stdout.contains("Bookings: 3\nSkipped on closed days: 2\n")
  })
}
