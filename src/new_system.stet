// Writes the CSV files that the new system imports.
import csv
import ./bookings { Booking }
import ./old_calendar { RoomTable, Schedule }
import ./resources { Plan, ResourceId }
import ./rooms { Room, RoomId }
import ./wall_clock

// A name made from room names could come out the same for two resources, and so join them.
fn resource_name(resource: ResourceId) -> Text { "R{resource + 1}" }

fn resources_cell(plan: Plan, room: RoomId) -> Text {
  plan.needs[room].map(resource => resource_name(resource)).join(";")
}

fn writer_with_header(own_columns: [Str], detail_columns: [Text]) -> csv.Writer {
  var writer = csv.Writer.for_programs(',', line_ending: :lf)
  for column in own_columns { writer.write_cell(column) }
  for column in detail_columns { writer.write_cell(column) }
  writer.end_row()
  writer
}

pub fn resources_file(rooms: [Room], plan: Plan) -> Text {
  var users = List.filled(plan.resource_count, List<Str>())
  for id, room in rooms {
    for resource in plan.needs[id] { users[resource].push(room.name) }
  }

  var writer = writer_with_header(["resource", "rooms"], [])
  for resource, names in users { writer.write_row([resource_name(resource), names.join(";")]) }
  writer.take_text()
}

pub fn rooms_file(room_table: RoomTable, plan: Plan) -> Text {
  var writer = writer_with_header(["room", "resources"], room_table.detail_columns)
  for id, room in room_table.rooms {
    cells: List<Text> = [room.name, resources_cell(plan, id)]
    writer.write_row(cells + room.details)
  }

  writer.take_text()
}

pub fn bookings_file(schedule: Schedule, rooms: [Room], plan: Plan) -> Text {
  var writer = writer_with_header(
    ["id", "title", "room", "start", "end", "reserved_start", "reserved_end", "resources"],
    schedule.detail_columns,
  )
  for booking in schedule.bookings {
    writer.write_row(booking_cells(booking, rooms, plan) + booking.event.details)
  }

  writer.take_text()
}

fn booking_cells(booking: Booking, rooms: [Room], plan: Plan) -> List<Text> {
  event = booking.event
  [
    event.id,
    event.title,
    rooms[event.room].name,
    wall_clock.format(event.advertised.start),
    wall_clock.format(event.advertised.end),
    wall_clock.format(booking.reserved.start),
    wall_clock.format(booking.reserved.end),
    resources_cell(plan, event.room),
  ]
}
