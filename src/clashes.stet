// Finds the pairs of bookings that someone has to look at. It never changes a booking.
import ./bookings { Booking, Span }
import ./resources { Plan, have_in_common }
import ./rooms { Room, is_one_way }

pub type Kind =
  | newly_exposed   // they clash, but only once setup and cleanup are included
  | already_there   // they clash even at their advertised times
  | across_one_way  // they overlap in rooms that share nothing, though one blocks the other

// Two bookings, by their positions in the list. `first` is the lower one.
pub data Finding { first: Size, second: Size, kind: Kind }

pub spec fn have_time_in_common(a: Span, b: Span) -> Bool {
  max(a.start, b.start) < min(a.end, b.end)
}

fn overlap(a: Span, b: Span) -> Bool { a.start < b.end and b.start < a.end }

// Says what each kind means, for claims.
pub spec fn is_of_kind(kind: Kind, rooms: [Room], plan: Plan, a: Booking, b: Booking) -> Bool {
  is_shared = have_in_common(plan, a.event.room, b.event.room)
  was_visible = have_time_in_common(a.event.advertised, b.event.advertised)
  have_time_in_common(a.reserved, b.reserved) and match kind {
    :newly_exposed => is_shared and not was_visible
    :already_there => is_shared and was_visible
    :across_one_way => not is_shared
      and (is_one_way(rooms, a.event.room, b.event.room)
        or is_one_way(rooms, b.event.room, a.event.room))
  }
}

fn classify(rooms: [Room], plan: Plan, a: Booking, b: Booking) -> Kind? {
  claim every kind: Kind { (result == kind) == is_of_kind(kind, rooms, plan, a, b) }

  room_a = a.event.room
  room_b = b.event.room
  if not overlap(a.reserved, b.reserved) {
    none
  } else if plan.shares(room_a, room_b) {
    if overlap(a.event.advertised, b.event.advertised) { :already_there } else { :newly_exposed }
  } else if rooms[room_a].blocks.has(room_b) != rooms[room_b].blocks.has(room_a) {
    :across_one_way
  } else {
    none
  }
}

// Booking `a` has the earlier reserved start, or the earlier row if they start together.
spec fn comes_before(bookings: [Booking], a: Int, b: Int) -> Bool {
  bookings.get(a) is some(x)
    and bookings.get(b) is some(y)
    and (x.reserved.start < y.reserved.start or (x.reserved.start == y.reserved.start and a < b))
}

// Returns the bookings' positions, in the order that their reserved times start.
fn by_start(bookings: [Booking]) -> List<Size> {
  claim every at in 0..bookings.size { result.has(at) }
  claim every at in result { at < bookings.size }
  claim every i in 0..result.size {
    every j in i + 1..result.size { comes_before(bookings, result[i], result[j]) }
  }

  var order: List<Size> = List.filled_by(bookings.size, at => at)
  order.sort_by_int(at => bookings[at].reserved.start)
  order
}

spec fn is_true(finding: Finding, rooms: [Room], plan: Plan, bookings: [Booking]) -> Bool {
  finding.first < finding.second < bookings.size
    and is_of_kind(finding.kind, rooms, plan, bookings[finding.first], bookings[finding.second])
}

spec fn Finding.earlier(self, bookings: [Booking]) -> Size {
  if comes_before(bookings, @first, @second) { @first } else { @second }
}

spec fn Finding.later(self, bookings: [Booking]) -> Size {
  if comes_before(bookings, @first, @second) { @second } else { @first }
}

// Pairs go by their earlier booking, and then by their later one.
spec fn Finding.precedes(self, earlier: Size, later: Size, bookings: [Booking]) -> Bool {
  comes_before(bookings, @earlier(bookings), earlier)
    or (@earlier(bookings) == earlier and comes_before(bookings, @later(bookings), later))
}

pub spec fn are_in_order(findings: [Finding], bookings: [Booking]) -> Bool {
  every j, finding in findings {
    every i in 0..j {
      findings[i].precedes(finding.earlier(bookings), finding.later(bookings), bookings)
    }
  }
}

// Returns every finding once, with the earliest in time first.
pub fn find(rooms: [Room], plan: Plan, bookings: [Booking]) -> List<Finding> {
  claim every finding: Finding {
    result.has(finding) == is_true(finding, rooms, plan, bookings)
  }

  claim are_in_order(result, bookings)

  order = by_start(bookings)
  var findings = List<Finding>()
  for rank, earlier in order {
    invariant every finding in findings {
      every i in rank..order.size { comes_before(bookings, finding.earlier(bookings), order[i]) }
    }

    for next in rank + 1..order.size {
      invariant are_in_order(findings, bookings)
      invariant if next < order.size {
        every finding in findings { finding.precedes(earlier, order[next], bookings) }
      }

      invariant every finding in findings { is_true(finding, rooms, plan, bookings) }
      invariant every i in 0..rank {
        every j in i + 1..order.size {
          is_settled(order[i], order[j], findings, rooms, plan, bookings)
        }
      }

      invariant every j in rank + 1..next {
        is_settled(earlier, order[j], findings, rooms, plan, bookings)
      }

      later = order[next]

      // The rest start later still, so none of them overlaps this one either.
      if bookings[later].reserved.start >= bookings[earlier].reserved.end { break }
      first = min(earlier, later)
      second = max(earlier, later)
      if classify(rooms, plan, bookings[first], bookings[second]) is some(kind) {
        findings.push(Finding { first, second, kind })
      }
    }
  }

  // Every two bookings have met, since each is somewhere in the order.
  prove every finding: Finding {
    if is_true(finding, rooms, plan, bookings) { findings.has(finding) }
  } by {
    prove order.has(finding.first) and order.has(finding.second)
  }

  findings
}

// Whatever there is to say about two bookings is among the findings.
spec fn is_settled(
  a: Size,
  b: Size,
  findings: [Finding],
  rooms: [Room],
  plan: Plan,
  bookings: [Booking],
) -> Bool {
  every finding: Finding {
    is_about_them = finding.first == min(a, b) and finding.second == max(a, b)
    if is_about_them and is_true(finding, rooms, plan, bookings) { findings.has(finding) }
  }
}
