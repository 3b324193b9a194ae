// The whole conversion, with its rules stated in the old table's terms.
import ./bookings { Booking }
import ./clashes { Finding, Kind, are_in_order, have_time_in_common }
import ./resources { Plan, have_in_common }
import ./rooms {
  OneWay, Room, are_distinct_and_by_row, exclude_each_other, is_one_way, one_way_restrictions,
}

// What was worked out from the rooms and bookings, which it refers to by position.
pub data Conversion { plan: Plan, one_way: List<OneWay>, findings: List<Finding> }

spec fn is_reported_as_clash(findings: [Finding], first: Size, second: Size) -> Bool {
  findings.has(Finding { first, second, kind: :newly_exposed })
    or findings.has(Finding { first, second, kind: :already_there })
}

spec fn is_right_kind(kind: Kind, rooms: [Room], a: Booking, b: Booking) -> Bool {
  (x, y) = (a.event.room, b.event.room)
  was_visible = have_time_in_common(a.event.advertised, b.event.advertised)
  have_time_in_common(a.reserved, b.reserved) and match kind {
    :newly_exposed => exclude_each_other(rooms, x, y) and not was_visible
    :already_there => exclude_each_other(rooms, x, y) and was_visible
    :across_one_way => is_one_way(rooms, x, y) or is_one_way(rooms, y, x)
  }
}

pub fn convert(rooms: [Room], bookings: [Booking]) -> Conversion {
  require bookings.all(booking => booking.event.room < rooms.size)

  claim every a in 0..rooms.size {
    every b in 0..rooms.size {
      have_in_common(result.plan, a, b) == exclude_each_other(rooms, a, b)
    }
  }

  claim every pair: OneWay {
    result.one_way.has(pair) == is_one_way(rooms, pair.blocker, pair.blocked)
  }

  claim every i in 0..bookings.size {
    every j in i + 1..bookings.size {
      is_reported_as_clash(result.findings, i, j)
        == (exclude_each_other(rooms, bookings[i].event.room, bookings[j].event.room)
          and have_time_in_common(bookings[i].reserved, bookings[j].reserved))
    }
  }

  // Each finding is about two real bookings, and is under the right heading.
  claim every finding in result.findings {
    finding.first < finding.second < bookings.size
      and is_right_kind(finding.kind, rooms, bookings[finding.first], bookings[finding.second])
  }

  claim are_distinct_and_by_row(result.one_way)
  claim are_in_order(result.findings, bookings)

  // No pair is counted twice, even under different headings.
  claim every j, later in result.findings {
    every earlier in result.findings[..j] {
      earlier.first != later.first or earlier.second != later.second
    }
  }

  // The harm: nobody comes to set up and finds the room taken or blocked, with no warning. That
  // holds for a restriction in either direction.
  claim every i in 0..bookings.size {
    every j in i + 1..bookings.size {
      a = bookings[i].event
      b = bookings[j].event
      is_in_the_way =
        a.room == b.room or rooms[a.room].blocks.has(b.room) or rooms[b.room].blocks.has(a.room)
      is_at_once = a.advertised.start - 60 * a.setup < b.advertised.end + 60 * b.cleanup
        and b.advertised.start - 60 * b.setup < a.advertised.end + 60 * a.cleanup
      if is_in_the_way and is_at_once {
        is_reported_as_clash(result.findings, i, j)
          or result.findings.has(Finding { first: i, second: j, kind: :across_one_way })
      }
    }
  }

  plan = resources.derive(rooms)
  Conversion {
    findings: clashes.find(rooms, plan, bookings),
    one_way: one_way_restrictions(rooms),
    plan,
  }
}

pub fn Conversion.needs_review(self) -> Bool { not (@one_way.is_empty() and @findings.is_empty()) }
