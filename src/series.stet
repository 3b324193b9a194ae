// Books an event on each date that its row's `repeat`, `until` and `except` cells give, unless the
// library is closed.
part proofs/skipped_dates

import time { Date, DayNumber }
import unicode
import ./bookings { Booking, Event, reserve, reserve_on }
import ./closed_days { ClosedDays }
import ./repeats { are_rising, count_due, is_due, max_dates }

pub data Cells { repeat: Text, until: Text, exceptions: Text }

pub data Problem { message: Text }

// `skipped` counts the dates that have no booking only because they're closed.
pub data Booked { bookings: List<Booking>, skipped: Size }

spec fn is_spelling_of(text: Str, day: Int) -> Bool {
  time.parsed_date(text) is some(date) and time.epoch_day(date) == day
}

// The day is a date of the series that starts on `first`, whether or not it's excepted.
spec fn Cells.has_date(self, first: Int, day: Int) -> Bool {
  repeats.parse(@repeat) is some(repeat)
    and time.parsed_date(@until) is some(until)
    and first <= day <= time.epoch_day(until)
    and is_due(repeat, first, day)
}

spec fn lists(cell: Str, day: Int) -> Bool {
  any part in cell.split(';').list() { is_spelling_of(unicode.trim(part), day) }
}

spec fn Cells.keeps(self, first: Int, day: Int) -> Bool {
  @has_date(first, day) and not lists(@exceptions, day)
}

spec fn Cells.are_valid(self, first: Int) -> Bool {
  repeats.parse(@repeat) is some(repeat)
    and time.parsed_date(@until) is some(until)
    and @has_date(first, first)
    and count_due(repeat, first, time.epoch_day(until)) <= 2000
    and (every part in @exceptions.split(';').list() {
      unicode.trim(part) == ""
        or (time.parsed_date(unicode.trim(part)) is some(date)
          and @has_date(first, time.epoch_day(date)))
    })
    and any day: DayNumber { @keeps(first, day) }
}

// A row that starts on `first` is to have a booking on `day`.
pub spec fn Cells.call_for(self, first: Int, day: Int, closed: ClosedDays) -> Bool {
  not closed.include(day) and if @repeat == "" { day == first } else { @keeps(first, day) }
}

pub spec fn Cells.give(self, event: Event, booking: Booking, closed: ClosedDays) -> Bool {
  @call_for(event.day(), booking.event.day(), closed)
    and if @repeat == "" { booking.event == event } else { booking.event.is_repeat_of(event) }
}

pub spec fn Cells.suit(self, event: Event, closed: ClosedDays) -> Bool {
  opaque

  (if @repeat == "" { @until == "" and @exceptions == "" } else { @are_valid(event.day()) })
    and (any day: DayNumber { @call_for(event.day(), day, closed) })
    and every day: DayNumber {
      if @call_for(event.day(), day, closed) { event.fits_on(day) }
    }
}

// How many of a series' dates are closed, and not excepted too.
pub spec fn Cells.count_skipped(self, first: Int, closed: ClosedDays) -> Int {
  opaque

  until = time.parsed_date(@until) else return 0
  range_list(first, time.epoch_day(until) + 1)
    .count(day => @keeps(first, day) and closed.include(day))
}

// They're in order of row and then of date, so no row has two on one date.
pub spec fn are_by_row_and_date(bookings: [Booking]) -> Bool {
  every j in 0..bookings.size {
    every i in 0..j {
      (a, b) = (bookings[i].event, bookings[j].event)
      a.row < b.row or (a.row == b.row and a.day() < b.day())
    }
  }
}

pub fn Cells.book(self, take event: Event, closed: ClosedDays) -> Booked {
  claim succeeds == @suit(old event, closed)
  claim if succeeds {
    not result.bookings.is_empty() and are_by_row_and_date(result.bookings)
  }

  claim if succeeds {
    every booking in result.bookings { @give(old event, booking, closed) }
  }

  claim if succeeds {
    every day: DayNumber {
      if @call_for(old event.day(), day, closed) {
        any booking in result.bookings { booking.event.day() == day }
      }
    }
  }

  claim if succeeds { result.skipped == @count_skipped(old event.day(), closed) }

  if @repeat.is_empty() {
    if not (@until.is_empty() and @exceptions.is_empty()) {
      fail Problem { message: "until and except are only for a series, and repeat is blank" }
    }

    // Skipping it would drop a whole row, and the report's count wouldn't say which.
    if closed.has(event.day()) {
      date = Date.from_day_number(event.day())
      fail Problem { message: "the event starts on {date}, which is closed; move or remove it" }
    }

    booking = reserve(event)
      else fail Problem { message: "setup or cleanup reaches outside the years 0000 to 9999" }
    return Booked { bookings: [booking], skipped: 0 }
  }

  (days, skipped) = @open_dates(event.day(), closed)
  if days.is_empty() {
    fail Problem { message: "every date of the series is closed or excepted; move or remove it" }
  }

  prove @call_for(event.day(), days[0], closed)

  // So a good row is never refused below.
  prove if @suit(event, closed) {
    every day in days { event.fits_on(day) }
  }

  bookings = days.map(day => reserve_on(event, day) else fail Problem {
    message: "the booking on {Date.from_day_number(day)} reaches outside the years 0000 to 9999",
  })

  Booked { bookings, skipped }
}

// The dates that aren't excepted or closed, in order, and how many are only closed.
fn Cells.open_dates(self, first: DayNumber, closed: ClosedDays) -> (List<DayNumber>, Size) {
  claim succeeds == @are_valid(first)
  claim if succeeds {
    are_rising(result.0) and every day: DayNumber {
      result.0.has(day) == (@keeps(first, day) and not closed.include(day))
    }
  }

  claim if succeeds { result.1 == @count_skipped(first, closed) }

  days = @remaining_dates(first)
  proof skipped_dates_are_counted(self, first, days, closed)
  open_days = days.filter(day => not closed.has(day))
  (open_days, days.size - open_days.size)
}

// The dates that aren't excepted, in order.
fn Cells.remaining_dates(self, first: DayNumber) -> List<DayNumber> {
  claim succeeds == @are_valid(first)
  claim if succeeds {
    not result.is_empty()
      and are_rising(result)
      and every day: DayNumber { result.has(day) == @keeps(first, day) }
  }

  repeat = repeats.parse(@repeat) else fail Problem {
    message: "repeat \"{@repeat}\" isn't daily, weekly, every N weeks (from 1 to 52), monthly"
      + " or a day such as last Friday",
  }

  start = Date.from_day_number(first)
  if not repeat.falls_on(first, first) {
    fail Problem { message: "the start, {start}, isn't the {@repeat} of its month" }
  }

  until = Date.parse(@until)
    else fail Problem { message: "until \"{@until}\" isn't a date such as 2027-06-24" }
  if until.day_number() < first {
    fail Problem { message: "until {until} is before the first date, {start}" }
  }

  days = repeat.dates(first, until.day_number())
    else fail Problem { message: "the series has more than {max_dates.with_commas()} dates" }
  prove every day: DayNumber { days.has(day) == @has_date(first, day) }
  excepted = read_exceptions(@exceptions, days)
  remaining = days.filter(day => not excepted.has(day))
  if remaining.is_empty() {
    fail Problem { message: "every date of the series is excepted" }
  }

  prove @keeps(first, remaining[0])
  remaining
}

spec fn is_blank_or_among(entry: Str, days: [DayNumber]) -> Bool {
  entry == "" or (time.parsed_date(entry) is some(date) and days.has(date.day_number()))
}

fn read_exceptions(cell: Str, days: [DayNumber]) -> Set<DayNumber> {
  claim succeeds
    == every part in cell.split(';').list() { is_blank_or_among(unicode.trim(part), days) }
  claim if succeeds {
    every day: DayNumber { result.has(day) == lists(cell, day) }
  }

  parts = cell.split(';').list()
  var excepted = Set<DayNumber>(), strays = Set<Text>()
  for done, part in parts {
    invariant strays.is_empty()
      == every at in 0..done { is_blank_or_among(unicode.trim(parts[at]), days) }
    invariant if strays.is_empty() {
      every day: DayNumber {
        excepted.has(day) == any at in 0..done { is_spelling_of(unicode.trim(parts[at]), day) }
      }
    }

    entry = unicode.trim(part)
    if entry.is_empty() { continue }
    if Date.parse(entry) is some(date) and days.has(date.day_number()) {
      excepted.add(date.day_number())
    } else {
      strays.add("\"{entry}\"")
    }
  }

  if not strays.is_empty() {
    fail Problem {
      message: "except can only list dates of the series, not {strays.keys().join(" or ")}",
    }
  }

  excepted
}
