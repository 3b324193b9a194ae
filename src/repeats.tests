fn day_of(text: Str) -> DayNumber { (Date.parse(text) else panic("that's a date")).day_number() }

fn dates_of(repeat: Str, first: Str, until: Str) -> List<Text>? {
  days = try (parse(repeat) else panic("that's a repeat")).dates(day_of(first), day_of(until))
  days.map(day => "{Date.from_day_number(day)}")
}

test "each way to repeat is read, in any case" {
  expect parse("Daily") == :daily and parse("MONTHLY") == :monthly
  expect parse(each("weekly", "every 1 weeks", "Every 001 Weeks")) == :every_weeks(1)
  expect parse("every 52 weeks") == :every_weeks(52)
  expect parse("FOURTH wednesday") == :monthly_on(:fourth, :wednesday)
}

test "any other repeat is refused" {
  expect parse(
    each(
      "",
      "yearly",
      "wee\u{212a}ly",
      "daily daily",
      "every week",
      "every 1 week",
      "every 2 days",
      "every 0 weeks",
      "every 53 weeks",
      "every +2 weeks",
      "every two weeks",
      "every ٢ weeks",
      "every 18446744073709551618 weeks",
      "every  weeks",
      "every  2 weeks",
      "every\t2 weeks",
      "Friday",
      "last Fri",
      "last Fridays",
      "fifth Friday",
      "1st Friday",
      "last  Friday",
      "last\u{a0}Friday",
    )
  ) is none
}

test "`until` is included, and needn't be a date of the series" {
  expect dates_of("daily", "2028-02-28", "2028-03-01") == ["2028-02-28", "2028-02-29", "2028-03-01"]
  expect dates_of("every 2 weeks", "1969-12-25", each("1970-01-08", "1970-01-21"))
    == ["1969-12-25", "1970-01-08"]
  expect dates_of(each("daily", "weekly", "monthly", "last Friday"), "9999-12-31", "9999-12-31")
    == ["9999-12-31"]
}

test "a month without the day is skipped" {
  expect dates_of("monthly", "2027-01-31", "2027-06-30")
    == ["2027-01-31", "2027-03-31", "2027-05-31"]
  expect dates_of("monthly", "2028-01-29", "2028-03-28") == ["2028-01-29", "2028-02-29"]
  expect dates_of("monthly", "2100-01-29", "2100-03-29") == ["2100-01-29", "2100-03-29"]
}

test "a named weekday is the one that's found by counting through the month" {
  (weekday, name) = each(
    (1, "Monday"),
    (2, "Tuesday"),
    (3, "Wednesday"),
    (4, "Thursday"),
    (5, "Friday"),
    (6, "Saturday"),
    (7, "Sunday"),
  )

  // In 28 years, a month of each length starts on each day of the week.
  months = Date.from_day_number(day_of("1960-01-01"))
    .through(Date.from_day_number(day_of("1987-12-31")))
    .filter(date => date.weekday() == weekday)
    .group_by(date => (date.year, date.month))
    .values()
  for at, ordinal in ["first", "second", "third", "fourth", "last"] {
    expect dates_of("{ordinal} {name}", "1960-01-01", "1987-12-31")
      == months.map(dates => "{dates[if ordinal == "last" { dates.size - 1 } else { at }]}")
  }
}

test "a series may have 2,000 dates, and no more" {
  expect dates_of("daily", "2027-01-01", "2032-06-22")?.size == 2000
  expect dates_of("daily", "2027-01-01", each("2032-06-23", "9999-12-31")) is none

  // Months that are skipped don't count.
  expect dates_of("monthly", "2000-01-31", "2285-10-30")?.size == 2000
  expect dates_of("monthly", "2000-01-31", "2285-10-31") is none
}
