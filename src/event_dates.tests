// The series starts on Thursday 2027-03-04. Returns its dates, or what's wrong with it.
fn outcome(repeat: Str, until: Str, exceptions: Str = "") -> Text {
  first = Date { year: 2027, month: 3, day: 4 }.day_number()
  days = DateRule { repeat, until, exceptions }.remaining_dates(first) catch e { return e.message }
  days.map(day => "{Date.from_day_number(day)}").join(" ")
}

test "leaving out a date, even the first, doesn't shift the others" {
  expect outcome("every 2 weeks", "2027-04-15", "2027-03-04") == "2027-03-18 2027-04-01 2027-04-15"
}

test "exceptions may be in any order, with spaces, blanks and duplicates" {
  expect outcome("weekly", "2027-03-25", ";2027-03-25\u{a0}; ;\n2027-03-11;2027-03-25;")
    == "2027-03-04 2027-03-18"
}

test "a repeat has to be known, and to fit the start" {
  expect outcome("yearly", "2027-06-24").starts_with(`repeat "yearly" isn't daily, weekly, `)
  repeat = each("first Friday", "second Thursday", "last Thursday")
  expect outcome(repeat, "2027-06-24", each("", "2027-03-04"))
    == "the start, 2027-03-04, isn't the {repeat} of its month"
}

test "`until` has to be a date, and no earlier than the first" {
  until = each("", "June", "2027-06-31", "2027-6-24", "2027-06-24 10:00")
  expect outcome("weekly", until) == "until \"{until}\" isn't a date such as 2027-06-24"
  expect outcome("weekly", "2027-03-03") == "until 2027-03-03 is before the first date, 2027-03-04"
  expect outcome("weekly", "2027-03-04") == "2027-03-04"
}

test "each exception that isn't a date of the series is named" {
  stray =
    each("2027-03-12", "2027-02-25", "2027-04-01", "2027-03-18 10:00", "2027-03-18,2027-03-25")
  expect outcome("weekly", "2027-03-31", "2027-03-11; {stray}")
    == "except can only list dates of the series, not \"{stray}\""
  expect outcome("weekly", "2027-03-31", "Easter;{stray};Easter")
    == "except can only list dates of the series, not \"Easter\" or \"{stray}\""
}

test "a series needs a date left, and exceptions don't bring it under the limit" {
  expect outcome("weekly", "2027-03-17", "2027-03-11;2027-03-04")
    == "every date of the series is excepted"
  expect outcome("daily", "2032-08-23", "2027-12-25").words().count() == 1999
  expect outcome("daily", "2032-08-24", "2027-12-25") == "the series has more than 2,000 dates"
}
