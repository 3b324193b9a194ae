fn in_march(day: Int) -> DayNumber { Date { year: 2027, month: 3, day: 1 }.day_number() + day - 1 }

// Returns the days of March 2027 that are closed, or what's wrong with the lists.
fn outcome(lists: [Text]) -> Text {
  closed = parse(lists) catch e { return e.messages.join("\n") }
  days = List.filled_by(31, at => at + 1).filter(day => closed.has(in_march(day)))
  days.map(day => "{day}").join(" ")
}

test "a range includes both of its ends" {
  expect outcome(["2027-03-04..2027-03-06"]) == "4 5 6"
  expect outcome(["2027-03-04..2027-03-04"]) == "4"
  expect outcome(["0000-01-01..2027-03-01,2027-03-31..9999-12-31"]) == "1 31"
}

test "entries may be in any order, with spaces, repeats and overlaps, and lists add up" {
  expect outcome([]) == ""
  expect outcome([" 2027-03-20\u{a0},\t2027-03-05,2027-03-20"]) == "5 20"
  expect outcome(["2027-03-04..2027-03-08,2027-03-05", "2027-03-03..2027-03-04"]) == "3 4 5 6 7 8"
}

test "an entry that isn't a date or a range is named" {
  entry = each(
    "Easter",
    "2027-02-29",
    "2027-3-4",
    "2027-03-04 10:00",
    "2027-03-04;2027-03-05",
    "..",
    "2027-03-04..",
    "..2027-03-04",
    "2027-03-04 .. 2027-03-05",
    "2027-03-04...2027-03-05",
    "2027-03-04..2027-03-05..2027-03-06",
  )
  expect outcome(["2027-03-01", "2027-03-02, {entry}"])
    == "\"{entry}\" isn't a date, or a range such as 2027-12-24..2027-12-31"
}

test "a blank entry is a mistake" {
  expect outcome([each("", "2027-03-04,", ",2027-03-04", "2027-03-04,,2027-03-05")])
    == `the entry "" is blank`
}

test "every mistake is listed" {
  expect outcome(["2027-03-05..2027-03-04", " "])
    == "\"2027-03-05..2027-03-04\" ends before it starts\nthe entry \" \" is blank"
}
