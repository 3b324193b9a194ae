// Books an event on each of its dates. A single event has just one. A series has those that its
// row's `repeat`, `until` and `except` cells give, apart from any when the library is closed.
part proofs/skipped_dates

import time { Date, DayNumber }
import unicode
import ./bookings { Booking, Event, reserve, reserve_on }
import ./closed_days { ClosedDays }
import ./repeats { are_rising, count_due, is_due, max_dates }

// A row's `repeat`, `until` and `except` cells, which nothing has checked yet. If `repeat` is
// blank, the row is a single event.
pub data DateRule { repeat: Str, until: Str, exceptions: Str }

// Why a row can't be booked.
pub data Problem { message: Text }

// `skipped` counts the dates that have no booking only because they're closed.
pub data Booked { bookings: List<Booking>, skipped: Size }

spec fn is_spelling_of(text: Str, day: Int) -> Bool {
  time.parsed_date(text) is some(date) and time.epoch_day(date) == day
}

// The day is a date of the series that starts on `first`, whether or not it's excepted.
spec fn DateRule.has_date(self, first: Int, day: Int) -> Bool {
  repeats.parse(@repeat) is some(repeat)
    and time.parsed_date(@until) is some(until)
    and first <= day <= time.epoch_day(until)
    and is_due(repeat, first, day)
}

spec fn lists_date(cell: Str, day: Int) -> Bool {
  any part in cell.split(';').list() { is_spelling_of(unicode.trim(part), day) }
}

// The day is a date of the series, and isn't excepted. It may still be closed.
spec fn DateRule.keeps_date(self, first: Int, day: Int) -> Bool {
  @has_date(first, day) and not lists_date(@exceptions, day)
}

// The series starts on one of its own dates, has at most 2,000, and excepts only its own, but not
// all of them.
spec fn DateRule.is_valid_series(self, first: Int) -> Bool {
  repeats.parse(@repeat) is some(repeat)
    and time.parsed_date(@until) is some(until)
    and @has_date(first, first)
    and count_due(repeat, first, time.epoch_day(until)) <= 2000
    and (every part in @exceptions.split(';').list() {
      unicode.trim(part) == ""
        or (time.parsed_date(unicode.trim(part)) is some(date)
          and @has_date(first, time.epoch_day(date)))
    })
    and any day: DayNumber { @keeps_date(first, day) }
}

// A row that starts on `first` is to have a booking on `day`.
pub spec fn DateRule.books_on(self, first: Int, day: Int, closed: ClosedDays) -> Bool {
  not closed.include(day) and if @repeat == "" { day == first } else { @keeps_date(first, day) }
}

// The booking is one that the row is to have: the single event itself, or one date of its series.
pub spec fn DateRule.makes_booking(
  self,
  event: Event,
  booking: Booking,
  closed: ClosedDays,
) -> Bool {
  @books_on(event.day(), booking.event.day(), closed)
    and if @repeat == "" { booking.event == event } else { booking.event.is_repeat_of(event) }
}

// The cells are valid, and leave the event at least one open date. On each such date, its reserved
// time is within the years 0000 to 9999.
pub spec fn DateRule.can_book(self, event: Event, closed: ClosedDays) -> Bool {
  opaque

  (if @repeat == "" { @until == "" and @exceptions == "" } else { @is_valid_series(event.day()) })
    and (any day: DayNumber { @books_on(event.day(), day, closed) })
    and every day: DayNumber {
      if @books_on(event.day(), day, closed) { event.fits_on(day) }
    }
}

// How many of a series' dates are closed, and not excepted too.
pub spec fn DateRule.count_skipped(self, first: Int, closed: ClosedDays) -> Int {
  opaque

  until = time.parsed_date(@until) else return 0
  range_list(first, time.epoch_day(until) + 1)
    .count(day => @keeps_date(first, day) and closed.include(day))
}

// They're in order of row and then of date, so no row has two on one date.
pub spec fn are_by_row_and_date(bookings: [Booking]) -> Bool {
  every j in 0..bookings.size {
    every i in 0..j {
      (a, b) = (bookings[i].event, bookings[j].event)
      a.row < b.row or (a.row == b.row and a.day() < b.day())
    }
  }
}

// For a series, `event` has the row's own id and its first date.
pub fn DateRule.book(self, take event: Event, closed: ClosedDays) -> Booked {
  claim succeeds == @can_book(old event, closed)
  claim if succeeds {
    not result.bookings.is_empty() and are_by_row_and_date(result.bookings)
  }

  claim if succeeds {
    every booking in result.bookings { @makes_booking(old event, booking, closed) }
  }

  claim if succeeds {
    every day: DayNumber {
      if @books_on(old event.day(), day, closed) {
        any booking in result.bookings { booking.event.day() == day }
      }
    }
  }

  claim if succeeds { result.skipped == @count_skipped(old event.day(), closed) }

  if @repeat.is_empty() {
    return Booked { bookings: [@book_single(event, closed)], skipped: 0 }
  }

  OpenDates { days, skipped } = @open_dates(event.day(), closed)
  if days.is_empty() {
    fail Problem { message: "every date of the series is closed or excepted; move or remove it" }
  }

  prove @books_on(event.day(), days[0], closed)

  // So a good row is never refused below.
  prove if @can_book(event, closed) {
    every day in days { event.fits_on(day) }
  }

  bookings = days.map(day => reserve_on(event, day) else fail Problem {
    message: "the booking on {Date.from_day_number(day)} reaches outside the years 0000 to 9999",
  })

  Booked { bookings, skipped }
}

fn DateRule.book_single(self, take event: Event, closed: ClosedDays) -> Booking {
  if not (@until.is_empty() and @exceptions.is_empty()) {
    fail Problem { message: "until and except are only for a series, and repeat is blank" }
  }

  // Skipping it would drop a whole row, and the report's count wouldn't say which.
  if closed.has(event.day()) {
    date = Date.from_day_number(event.day())
    fail Problem { message: "the event starts on {date}, which is closed; move or remove it" }
  }

  reserve(event)
    else fail Problem { message: "setup or cleanup reaches outside the years 0000 to 9999" }
}

data OpenDates {
  days: List<DayNumber>,  // the dates of a series that aren't excepted or closed, in order
  skipped: Size,          // how many more are closed, and aren't excepted
}

fn DateRule.open_dates(self, first: DayNumber, closed: ClosedDays) -> OpenDates {
  claim succeeds == @is_valid_series(first)
  claim if succeeds {
    are_rising(result.days) and every day: DayNumber {
      result.days.has(day) == (@keeps_date(first, day) and not closed.include(day))
    }
  }

  claim if succeeds { result.skipped == @count_skipped(first, closed) }

  days = @remaining_dates(first)
  proof skipped_dates_are_counted(self, first, days, closed)
  open_days = days.filter(day => not closed.has(day))
  OpenDates { days: open_days, skipped: days.size - open_days.size }
}

// The dates that aren't excepted, in order.
fn DateRule.remaining_dates(self, first: DayNumber) -> List<DayNumber> {
  claim succeeds == @is_valid_series(first)
  claim if succeeds {
    not result.is_empty()
      and are_rising(result)
      and every day: DayNumber { result.has(day) == @keeps_date(first, day) }
  }

  repeat = repeats.parse(@repeat) else fail Problem {
    message: "repeat \"{@repeat}\" isn't daily, weekly, every N weeks (from 1 to 52), monthly"
      + " or a day such as last Friday",
  }

  start = Date.from_day_number(first)
  if not repeat.falls_on(first, first) {
    fail Problem { message: "the start, {start}, isn't the {@repeat} of its month" }
  }

  until = Date.parse(@until)
    else fail Problem { message: "until \"{@until}\" isn't a date such as 2027-06-24" }
  if until.day_number() < first {
    fail Problem { message: "until {until} is before the first date, {start}" }
  }

  days = repeat.dates(first, until.day_number())
    else fail Problem { message: "the series has more than {max_dates.with_commas()} dates" }
  prove every day: DayNumber { days.has(day) == @has_date(first, day) }
  excepted = read_exceptions(@exceptions, days)
  remaining = days.filter(day => not excepted.has(day))
  if remaining.is_empty() {
    fail Problem { message: "every date of the series is excepted" }
  }

  prove @keeps_date(first, remaining[0])
  remaining
}

spec fn is_blank_or_among(entry: Str, days: [DayNumber]) -> Bool {
  entry == "" or (time.parsed_date(entry) is some(date) and days.has(date.day_number()))
}

fn read_exceptions(cell: Str, days: [DayNumber]) -> Set<DayNumber> {
  claim succeeds
    == every part in cell.split(';').list() { is_blank_or_among(unicode.trim(part), days) }
  claim if succeeds {
    every day: DayNumber { result.has(day) == lists_date(cell, day) }
  }

  parts = cell.split(';').list()
  var excepted = Set<DayNumber>(), strays = Set<Text>()
  for done, part in parts {
    invariant strays.is_empty()
      == every at in 0..done { is_blank_or_among(unicode.trim(parts[at]), days) }
    invariant if strays.is_empty() {
      every day: DayNumber {
        excepted.has(day) == any at in 0..done { is_spelling_of(unicode.trim(parts[at]), day) }
      }
    }

    entry = unicode.trim(part)
    if entry.is_empty() { continue }
    if Date.parse(entry) is some(date) and days.has(date.day_number()) {
      excepted.add(date.day_number())
    } else {
      strays.add("\"{entry}\"")
    }
  }

  if not strays.is_empty() {
    fail Problem {
      message: "except can only list dates of the series, not {strays.keys().join(" or ")}",
    }
  }

  excepted
}
