import ./wall_clock

fn span(start: Str, end: Str) -> Span {
  Span {
    start: wall_clock.parse(start) else panic("that's a time"),
    end: wall_clock.parse(end) else panic("that's a time"),
  }
}

fn event_at(advertised: Span, setup: Minutes, cleanup: Minutes) -> Event {
  Event { id: "1", title: "Talk", room: 0, advertised, setup, cleanup }
}

test "setup and cleanup widen the reserved time, even into another year" {
  advertised = span("2027-01-01 00:15", "2027-01-01 23:50")
  booking = reserve(event_at(advertised, 30, 15)) else panic("that fits the calendar")
  expect booking.reserved == span("2026-12-31 23:45", "2027-01-02 00:05")
  expect booking.event.advertised == advertised
}

test "a reserved time that can't be written is refused" {
  all_time = span("0000-01-01 00:00", "9999-12-31 23:59")
  expect reserve(event_at(all_time, 0, 0)) is not none
  expect reserve(event_at(all_time, each(1, Int.max_value()), 0)) is none
  expect reserve(event_at(all_time, 0, each(1, Int.max_value()))) is none
}
