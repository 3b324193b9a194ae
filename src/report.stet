// Tells the library's staff what they have to look at.
import printf
import ./bookings { Booking, Span }
import ./clashes { Kind }
import ./conversion { Conversion }
import ./rooms { Room }
import ./wall_clock

table heading(kind: Kind) -> Str {
  :newly_exposed  => "Clashes newly exposed by setup and cleanup"
  :already_there  => "Clashes that were already in the advertised times"
  :across_one_way => "Overlaps across a one-way restriction, which the new system won't notice"
}

// Passes the report on a line at a time, since n bookings can make n * n / 2 findings.
pub fn write<E>(rooms: [Room], bookings: [Booking], converted: Conversion, add: fn([u8]) fails E) {
  add(line("Rooms: {rooms.size}"))
  add(line("Resources: {converted.plan.resource_count}"))
  add(line("Bookings: {bookings.size}"))

  add("\nOne-way restrictions, which the new system won't enforce: {converted.one_way.size}\n")
  for restriction in converted.one_way {
    blocker = rooms[restriction.blocker].name
    blocked = rooms[restriction.blocked].name
    add(line("  {blocker} blocks {blocked}, but not the other way around"))
  }

  for kind in Kind.all {
    add("\n{heading(kind)}: {converted.findings.count(finding => finding.kind == kind)}\n")
    for finding in converted.findings {
      if finding.kind != kind { continue }
      a = bookings[finding.first]
      b = bookings[finding.second]
      add(
        line(
          "  {a.event.id} and {b.event.id} overlap {during(common_time(a.reserved, b.reserved))}"
        )
      )
      add(line("    {describe(rooms, a)}"))
      add(line("    {describe(rooms, b)}"))
    }
  }
}

// A line break or an escape in a title mustn't forge a line, or reach the terminal.
fn line(text: Str) -> Text { printf.replace_control_chars(text) + "\n" }

fn common_time(a: Span, b: Span) -> Span {
  Span { start: max(a.start, b.start), end: min(a.end, b.end) }
}

fn describe(rooms: [Room], booking: Booking) -> Text {
  event = booking.event
  "{event.id} \"{event.title}\" in {rooms[event.room].name}, {during(event.advertised)}"
    + ", setup {event.setup} min, cleanup {event.cleanup} min"
}

// Leaves out the end's date if it's the same as the start's.
fn during(span: Span) -> Text {
  start = wall_clock.format(span.start)
  end = wall_clock.format(span.end)
  (date, _) = start.cut(' ')
  "{start} to {end.trim_prefix("{date} ")}"
}
