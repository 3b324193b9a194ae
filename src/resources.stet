// Derives shared resources that reproduce the old table's conflicts.
//
// A resource stands for a group of rooms that all block each other. Each pair of rooms that has no
// resource yet starts a group, which then takes in every room that fits. That keeps resources few,
// though not always fewest, which is an NP-hard problem.
import ./rooms { Room, RoomId, block_both_ways, exclude_each_other }

pub type ResourceId = Size

pub data Plan {
  resource_count: Size,
  needs: List<List<ResourceId>>,  // for each room, the resources that it uses
}

// Some resource is used by both rooms. That's the new system's only reason for a clash.
pub spec fn have_in_common(plan: Plan, a: Int, b: Int) -> Bool {
  0 <= a < plan.needs.size
    and 0 <= b < plan.needs.size
    and any resource in plan.needs[a] { plan.needs[b].has(resource) }
}

pub fn Plan.shares(self, a: RoomId, b: RoomId) -> Bool {
  claim result == have_in_common(self, a, b)

  @needs[a].any(resource => @needs[b].has(resource))
}

// Every resource that a room uses has been counted, so the next number is free.
spec fn is_numbered(plan: Plan) -> Bool {
  every needs in plan.needs {
    every resource in needs { resource < plan.resource_count }
  }
}

fn Plan.add_resource(edit self, group: [RoomId]) {
  proved require is_numbered(self)
  claim is_numbered(self) and @needs.size == old @needs.size
  claim every a in 0..@needs.size {
    every b in 0..@needs.size {
      have_in_common(self, a, b)
        == (have_in_common(old self, a, b) or (group.has(a) and group.has(b)))
    }
  }

  for at, room in group {
    invariant every a in 0..@needs.size {
      every resource: ResourceId {
        @needs[a].has(resource)
          == ((old @needs)[a].has(resource) or (resource == @resource_count and group[..at].has(a)))
      }
    }

    @needs[room].push(@resource_count)
  }

  @resource_count += 1
}

// Grows two rooms that block each other into a group that no other room could join.
fn group_around(rooms: [Room], a: RoomId, b: RoomId) -> List<RoomId> {
  proved require exclude_each_other(rooms, a, b)
  claim result.has(a) and result.has(b)
  claim every x in result {
    every y in result { exclude_each_other(rooms, x, y) }
  }

  var group: List<RoomId> = [a, b]
  for candidate in rooms[a].blocks {
    invariant every x in group {
      every y in group { exclude_each_other(rooms, x, y) }
    }

    if group.all(member => member != candidate and block_both_ways(rooms, member, candidate)) {
      group.push(candidate)
    }
  }

  group
}

// No two rooms share a resource unless the table says so.
spec fn is_sound(plan: Plan, rooms: [Room]) -> Bool {
  plan.needs.size == rooms.size and is_numbered(plan) and every a in 0..rooms.size {
    every b in 0..rooms.size {
      if have_in_common(plan, a, b) { exclude_each_other(rooms, a, b) }
    }
  }
}

// Makes room `a` share a resource with each room that it excludes, itself included.
fn Plan.cover(edit self, rooms: [Room], a: RoomId) {
  proved require is_sound(self, rooms)
  claim is_sound(self, rooms)
  claim every b in 0..rooms.size {
    if exclude_each_other(rooms, a, b) { have_in_common(self, a, b) }
  }

  claim every x in 0..rooms.size {
    every y in 0..rooms.size {
      if have_in_common(old self, x, y) { have_in_common(self, x, y) }
    }
  }

  room = rooms[a]
  for b in room.blocks {
    invariant is_sound(self, rooms)
    invariant every y in 0..rooms.size {
      if y != a and exclude_each_other(rooms, a, y) and not _rest.has(y) {
        have_in_common(self, a, y)
      }
    }

    invariant every x in 0..rooms.size {
      every y in 0..rooms.size {
        if have_in_common(old self, x, y) { have_in_common(self, x, y) }
      }
    }

    if a != b and block_both_ways(rooms, a, b) and not @shares(a, b) {
      @add_resource(group_around(rooms, a, b))
    }
  }

  // Without a resource, two bookings of this very room wouldn't clash.
  if not @shares(a, a) { @add_resource([a]) }
}

pub fn derive(rooms: [Room]) -> Plan {
  // Two rooms share a resource exactly when the table says that they block each other both ways.
  claim every a in 0..rooms.size {
    every b in 0..rooms.size {
      have_in_common(result, a, b) == exclude_each_other(rooms, a, b)
    }
  }

  // No room can be double-booked unnoticed.
  claim result.needs.size == rooms.size and every needs in result.needs { not needs.is_empty() }

  var plan = Plan { resource_count: 0, needs: List.filled(rooms.size, List<ResourceId>()) }
  for room in 0..rooms.size { plan.cover(rooms, room) }

  plan
}
