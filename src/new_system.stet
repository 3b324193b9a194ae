// Writes the CSV files that the new system imports.
import ./bookings { Booking }
import ./csv_file { Contents, CsvFile, is_csv_of }
import ./old_events { Schedule }
import ./old_rooms { RoomTable }
import ./resources { Plan, ResourceId, have_in_common }
import ./rooms { Room, RoomId }
import ./wall_clock { WallTime }

// A name made from room names could come out the same for two resources, and so join them.
fn resource_name(resource: ResourceId) -> Text { "R{resource + 1}" }

// Between its semicolons, the cell has the names of the room's resources, and nothing else.
spec fn lists_resources(cell: [u8], plan: Plan, room: Int) -> Bool {
  needs = plan.needs.get(room) else return false
  if needs.is_empty() { return cell.is_empty() }
  names = cell.parts(';')
  names.size == needs.size
    and every at, resource in needs { names[at] == "R" + decimal(resource + 1) }
}

// The new system only sees the names. Two cells have one in common exactly when their rooms share a
// resource in the plan.
pub proof fn cells_share_as_rooms_do(plan: Plan, a: RoomId, b: RoomId, a_cell: Text, b_cell: Text) {
  require lists_resources(a_cell, plan, a), lists_resources(b_cell, plan, b)
  require every needs in plan.needs { not needs.is_empty() }
  claim (any name in a_cell.bytes.parts(';') { b_cell.bytes.parts(';').has(name) })
    == have_in_common(plan, a, b)
}

proof fn joined_names_split(names: [Text]) {
  require names.size > 0, every name in names { not name.bytes.has(';') }
  claim names.join(";").bytes.parts(';').size == names.size
  claim every at, name in names { names.join(";").bytes.parts(';')[at] == name }

  last = names.size - 1
  if last > 0 { joined_names_split(names[..last]) }
}

fn resources_cell(plan: Plan, room: RoomId) -> Text {
  claim lists_resources(result, plan, room)

  names = plan.needs[room].map(resource => resource_name(resource))
  if not names.is_empty() {
    proof joined_names_split(names)
  }

  names.join(";")
}

pub fn resources_file(rooms: [Room], plan: Plan) -> Text {
  var users = List.filled(plan.resource_count, List<Str>())
  for id, room in rooms {
    for resource in plan.needs[id] { users[resource].push(room.name) }
  }

  var file = CsvFile(["resource", "rooms"])
  for resource, names in users { file.add([resource_name(resource), names.join(";")]) }
  file.into_text()
}

spec fn describes_room(cells: [Text], room: Room, id: Int, plan: Plan) -> Bool {
  cells is [name, resources, ..]
    and name == room.name
    and lists_resources(resources, plan, id)
    and cells[2..] == room.copied_cells
}

pub fn rooms_file(room_table: RoomTable, plan: Plan) -> Text {
  // It has a header, and then one row for each room, in order.
  claim any written: Contents {
    rows = written.rows
    is_csv_of(result, rows)
      and rows.size == room_table.rooms.size + 1
      and rows[0] is ["room", "resources", ..]
      and rows[0][2..] == room_table.copied_headings
      and every id, room in room_table.rooms { describes_room(rows[id + 1], room, id, plan) }
  }

  columns: List<Text> = ["room", "resources"]
  header = columns + room_table.copied_headings
  var file = CsvFile(header)
  for id, room in room_table.rooms {
    invariant file.rows.size == id + 1 and file.rows[0] == header
    invariant every at in 0..id {
      describes_room(file.rows[at + 1], room_table.rooms[at], at, plan)
    }

    cells: List<Text> = [room.name, resources_cell(plan, id)]
    file.add(cells + room.copied_cells)
  }

  file.into_text()
}

spec fn reads_as(cell: Str, time: WallTime) -> Bool {
  cell.size <= 19 and wall_clock.parse(cell) == time
}

// Whoever reads the row gets the booking back.
spec fn describes_booking(cells: [Text], booking: Booking, rooms: [Room], plan: Plan) -> Bool {
  event = booking.event
  cells is [id, title, room, start, end, reserved_start, reserved_end, resources, ..]
    and id == event.id
    and title == event.title
    and event.room < rooms.size
    and room == rooms[event.room].name
    and reads_as(start, event.advertised.start)
    and reads_as(end, event.advertised.end)
    and reads_as(reserved_start, booking.reserved.start)
    and reads_as(reserved_end, booking.reserved.end)
    and lists_resources(resources, plan, event.room)
    and cells[8..] == event.copied_cells
}

pub fn bookings_file(schedule: Schedule, rooms: [Room], plan: Plan) -> Text {
  // It has a header, and then one row for each booking, in order.
  claim any written: Contents {
    rows = written.rows
    is_csv_of(result, rows)
      and rows.size == schedule.bookings.size + 1
      and rows[0] is [
        "id",
        "title",
        "room",
        "start",
        "end",
        "reserved_start",
        "reserved_end",
        "resources",
        ..,
      ]
      and rows[0][8..] == schedule.copied_headings
      and every at, booking in schedule.bookings {
        describes_booking(rows[at + 1], booking, rooms, plan)
      }
  }

  columns: List<Text> = [
    "id", "title", "room", "start", "end", "reserved_start", "reserved_end", "resources",
  ]
  header = columns + schedule.copied_headings
  var file = CsvFile(header)
  for done, booking in schedule.bookings {
    invariant file.rows.size == done + 1 and file.rows[0] == header
    invariant every at in 0..done {
      describes_booking(file.rows[at + 1], schedule.bookings[at], rooms, plan)
    }

    file.add(booking_cells(booking, rooms, plan) + booking.event.copied_cells)
  }

  file.into_text()
}

fn booking_cells(booking: Booking, rooms: [Room], plan: Plan) -> List<Text> {
  event = booking.event
  [
    event.id,
    event.title,
    rooms[event.room].name,
    wall_clock.format(event.advertised.start),
    wall_clock.format(event.advertised.end),
    wall_clock.format(booking.reserved.start),
    wall_clock.format(booking.reserved.end),
    resources_cell(plan, event.room),
  ]
}
