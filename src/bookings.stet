// Turns an event into a booking, by folding its setup and cleanup into the time that it reserves.
import ./rooms { RoomId }
import ./wall_clock { Minutes, WallTime }

// From `start` up to but not including `end`, so one span can begin as another ends.
pub data Span { start: WallTime, end: WallTime } where start < end

pub data Event {
  id: Text,
  title: Text,
  room: RoomId,
  advertised: Span,
  setup: Minutes,
  cleanup: Minutes,
  details: List<Text> = [],  // its other cells, which are only carried across
}

// Only `reserve` can make one, and nothing can change it.
pub type Booking { pub readonly event: Event, pub readonly reserved: Span }
  claim @reserved.start == @event.advertised.start - 60 * @event.setup
  claim @reserved.end == @event.advertised.end + 60 * @event.cleanup

  // The room is held for all of the time that the public was told.
  claim @reserved.start <= @event.advertised.start and @event.advertised.end <= @reserved.end

// Returns none if setup or cleanup would reach outside the years 0000 to 9999.
pub fn reserve(take event: Event) -> Booking? {
  claim if result is some(booking) { booking.event == old event }
  claim (result is not none)
    == old (-62_167_219_200 <= event.advertised.start - 60 * event.setup
      and event.advertised.end + 60 * event.cleanup <= 253_402_300_799)

  start = try shifted(event.advertised.start, -event.setup)
  end = try shifted(event.advertised.end, event.cleanup)
  Booking { event, reserved: Span { start, end } }
}

fn shifted(from: WallTime, minutes: Int) -> WallTime? {
  seconds = try minutes.checked_mul(60)
  WallTime.of(try seconds.checked_add(from))
}
