test "each way to write a time is read" {
  expect parse(each("1970-01-02 01:01", "1970-01-02T01:01", "1970-01-02 01:01:00")) == 90_060
  expect parse("1969-12-31 23:59:59") == -1
}

test "a time that doesn't exist, or that says more than a wall clock can, is refused" {
  expect parse(
    each(
      "",
      "2027-03-04",
      "2027-02-29 10:00",
      "2027-03-04 24:00",
      "2027-03-04 10:60",
      "2027-03-04 23:59:60",
      "2027-03-04_10:00",
      "2027-03-04 10:00Z",
      "2027-03-04 10:00+01",
      "2027-03-04 10:00 PM",
      "2027-03-04 10:00:00.5",
      "03/04/2027 10:00",
    )
  ) is none
}

test "a time is written as it was read" {
  text = each("0000-01-01 00:00", "2028-02-29 09:05", "9999-12-31 23:59:59")
  expect parse(text) is some(wall_time) and format(wall_time) == text
}

test "a time is read as it was written" (wall_time: WallTime) {
  expect parse(format(wall_time)) == wall_time
}
