// Turns an event into a booking, by folding its setup and cleanup into the time that it reserves.
import time { Date, DayNumber }
import ./rooms { RoomId }
import ./wall_clock { Minutes, WallTime }

// From `start` up to but not including `end`, so one span can begin as another ends.
pub data Span { start: WallTime, end: WallTime } where start < end

pub data Event {
  id: Text,
  title: Text,
  room: RoomId,
  advertised: Span,
  setup: Minutes,
  cleanup: Minutes,
  copied_cells: List<Text> = [],  // its other cells, which are only copied to the output
  row: Size = 0,                  // which of the file's rows of events it's from, counting from 0
  is_in_series: Bool = false,     // whether it's one date of a series
}

// The day of its advertised start.
pub fn Event.day(self) -> DayNumber {
  claim 86_400 * result <= @advertised.start < 86_400 * (result + 1)

  @advertised.start.floor_div(86_400)
}

pub spec fn dated_id(id: [u8], day: Int) -> [u8] {
  id + "@" + time.date_text(time.date_of_epoch_day(day))
}

pub proof fn dates_have_own_ids(id: Text, a: DayNumber, b: DayNumber) {
  claim if dated_id(id, a) == dated_id(id, b) { a == b }
}

// It differs from `original` only in its date, which its id ends with.
pub spec fn Event.is_repeat_of(self, original: Event) -> Bool {
  @id.bytes == dated_id(original.id, @day())
    and @advertised.start.floor_mod(86_400) == original.advertised.start.floor_mod(86_400)
    and @advertised.end - @advertised.start == original.advertised.end - original.advertised.start
    and @title == original.title
    and @room == original.room
    and @setup == original.setup
    and @cleanup == original.cleanup
    and @copied_cells == original.copied_cells
    and @row == original.row
    and @is_in_series
}

// Only `reserve` can make one, and nothing can change it.
pub type Booking { pub readonly event: Event, pub readonly reserved: Span }
  claim @reserved.start == @event.advertised.start - 60 * @event.setup
  claim @reserved.end == @event.advertised.end + 60 * @event.cleanup

  // The room is held for all of the time that the public was told.
  claim @reserved.start <= @event.advertised.start and @event.advertised.end <= @reserved.end

// Returns none if setup or cleanup would reach outside the years 0000 to 9999.
pub fn reserve(take event: Event) -> Booking? {
  claim if result is some(booking) { booking.event == old event }
  claim (result is not none)
    == old (-62_167_219_200 <= event.advertised.start - 60 * event.setup
      and event.advertised.end + 60 * event.cleanup <= 253_402_300_799)

  start = try shifted(event.advertised.start, -event.setup)
  end = try shifted(event.advertised.end, event.cleanup)
  Booking { event, reserved: Span { start, end } }
}

// On that day, its reserved time would be within the years 0000 to 9999.
pub spec fn Event.fits_on(self, day: Int) -> Bool {
  later = 86_400 * (day - @day())
  -62_167_219_200 <= @advertised.start + later - 60 * @setup
    and @advertised.end + later + 60 * @cleanup <= 253_402_300_799
}

// Books one date of a series. Returns none if that would reach outside the years 0000 to 9999.
pub fn reserve_on(event: Event, day: DayNumber) -> Booking? {
  claim if result is some(booking) {
    booking.event.is_repeat_of(event) and booking.event.day() == day
  }

  claim (result is not none) == event.fits_on(day)

  minutes = 1440 * (day - event.day())
  start = try shifted(event.advertised.start, minutes)
  end = try shifted(event.advertised.end, minutes)
  id = "{event.id}@{Date.from_day_number(day)}"
  reserve(Event { ..event, id, advertised: Span { start, end }, is_in_series: true })
}

fn shifted(from: WallTime, minutes: Int) -> WallTime? {
  seconds = try minutes.checked_mul(60)
  WallTime.of(try seconds.checked_add(from))
}
