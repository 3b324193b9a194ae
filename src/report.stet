// Tells the library's staff what they have to look at.
import printf
import ./bookings { Booking, Span }
import ./clashes { Finding, Kind }
import ./conversion { Conversion }
import ./old_events { Schedule }
import ./old_rooms { RoomTable }
import ./rooms { Room }
import ./wall_clock

table heading(kind: Kind) -> Str {
  :newly_exposed  => "Clashes newly exposed by setup and cleanup"
  :already_there  => "Clashes that were already in the advertised times"
  :across_one_way => "Overlaps across a one-way restriction, which the new system won't notice"
}

// Passes the report on a line at a time, since n bookings can make n * n / 2 findings.
pub fn write<E>(
  room_table: RoomTable,
  schedule: Schedule,
  converted: Conversion,
  add: fn([u8]) fails E,
) {
  rooms = room_table.rooms
  bookings = schedule.bookings
  add(line("Rooms: {rooms.size}"))
  add(line("Resources: {converted.plan.resource_count}"))
  add(line("Bookings: {bookings.size}"))
  if schedule.skipped is some(count) { add(line("Skipped on closed days: {count}")) }
  add(no_effect_line("Room", room_table.columns_with_no_effect()))
  add(no_effect_line("Event", schedule.copied_headings))

  add("\nOne-way restrictions, which the new system won't enforce: {converted.one_way.size}\n")
  for restriction in converted.one_way {
    blocker = rooms[restriction.blocker].name
    blocked = rooms[restriction.blocked].name
    add(line("  {blocker} blocks {blocked}, but not the other way around"))
  }

  order = by_group(converted.findings, bookings)
  for kind in Kind.all {
    add("\n{heading(kind)}: {converted.findings.count(finding => finding.kind == kind)}\n")
    var previous: Group? = none
    for at in order {
      finding = converted.findings[at]
      if finding.kind != kind { continue }
      a = bookings[finding.first]
      b = bookings[finding.second]
      pair = "{a.event.id} and {b.event.id} overlap {during(common_time(a.reserved, b.reserved))}"
      group = group_of(finding, bookings)
      if group is not none and group == previous {
        add(line("    also {pair}"))
      } else {
        add(line("  {pair}"))
        add(line("    {describe(rooms, a)}"))
        add(line("    {describe(rooms, b)}"))
      }

      previous = group
    }
  }
}

// One of these may be a heading that was meant to match. With none, there's no line.
fn no_effect_line(file: Str, columns: [Text]) -> Text {
  if columns.is_empty() { return "" }
  quoted = columns.map(column => "\"{column}\"")
  line("{file} columns with no effect: {quoted.join(", ")}")
}

// Within one list, the pairs that come from the same rows are shown as one problem.
data Group { kind: Kind, first_row: Size, second_row: Size }

// A pair of single events has no group, since their rows make no other pair. That saves keeping
// track of millions of groups of one.
fn group_of(finding: Finding, bookings: [Booking]) -> Group? {
  a = bookings[finding.first].event
  b = bookings[finding.second].event
  if not (a.is_in_series or b.is_in_series) { return none }
  Group { kind: finding.kind, first_row: a.row, second_row: b.row }
}

// Returns the findings' positions in order, but with each group's moved up behind its first.
fn by_group(findings: [Finding], bookings: [Booking]) -> List<Size> {
  // The harm: a clash goes missing among a series' others, or is there twice.
  claim result.size == findings.size and every at in 0..findings.size { result.has(at) }

  var firsts = Map<Group, Size>()
  places: List<Size> = List.filled_by(findings.size, at => {
    if group_of(findings[at], bookings) is some(group) {
      firsts.get_or_insert(group, at)
    } else {
      at
    }
  })

  var order: List<Size> = List.filled_by(findings.size, at => at)
  order.sort_by(at => places[at])
  order
}

// A line break or an escape in a title mustn't forge a line, or reach the terminal.
fn line(text: Str) -> Text { printf.replace_control_chars(text) + "\n" }

fn common_time(a: Span, b: Span) -> Span {
  Span { start: max(a.start, b.start), end: min(a.end, b.end) }
}

fn describe(rooms: [Room], booking: Booking) -> Text {
  event = booking.event
  "{event.id} \"{event.title}\" in {rooms[event.room].name}, {during(event.advertised)}"
    + ", setup {event.setup} min, cleanup {event.cleanup} min"
}

// Leaves out the end's date if it's the same as the start's.
fn during(span: Span) -> Text {
  start = wall_clock.format(span.start)
  end = wall_clock.format(span.end)
  (date, _) = start.cut(' ')
  "{start} to {end.trim_prefix("{date} ")}"
}
