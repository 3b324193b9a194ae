// Reads the old calendar's table of rooms.
import unicode
import ./columns { Column, ColumnNames, Format }
import ./minutes { read_minutes, says_minutes }
import ./mistakes { Mistake, refuse_if_any }
import ./rooms { Room, RoomId }
import ./sheet { Sheet, is_sheet_of, records_in }
import ./stray_quotes { are_single_rows }
import ./wall_clock { Minutes }

const room_format = Format {
  columns: [
    Column { name: "room" },
    Column { name: "blocks", is_guarded: true },
    Column { name: "setup", is_optional: true, is_guarded: true, is_also_copied: true },
    Column { name: "cleanup", is_optional: true, is_guarded: true, is_also_copied: true },
  ],
  reserved: ["resources"],
}

// A row's cells by name, before their values are checked.
data RoomRow { line: Size, name: Str, blocks: Str, setup: Str, cleanup: Str, copied_cells: [Text] }

fn rows_of(file: Sheet) -> List<RoomRow> {
  claim are_rows_of(result, file)

  file.rows.map(row => {
    [name, blocks, setup, cleanup] = row.cells else panic("a row has a cell for each column")
    RoomRow { line: row.line, name, blocks, setup, cleanup, copied_cells: row.copied_cells }
  })
}

// These two are the claims' own account of the columns. They're kept apart from the Format and from
// `rows_of`, so that a slip in either fails a proof.
spec fn room_column_names() -> ColumnNames {
  ColumnNames {
    known: ["room", "blocks", "setup", "cleanup"],
    optional: ["setup", "cleanup"],
    also_copied: ["setup", "cleanup"],
  }
}

spec fn are_rows_of(rows: [RoomRow], file: Sheet) -> Bool {
  rows.size == file.rows.size and every at, row in rows {
    file.rows[at].cells == [row.name, row.blocks, row.setup, row.cleanup]
      and file.rows[at].copied_cells == row.copied_cells
  }
}

pub type RoomTable {
  pub readonly rooms: List<Room>,
  pub readonly copied_headings: List<Text>,
  ids: Map<Text, RoomId>,  // by the key of each room's name
}
  // The index has each room under its name, and nothing else.
  claim every id, room in @rooms { @ids.get(unicode.name_key(room.name)) == id }
  claim every key, id in @ids {
    id < @rooms.size and unicode.name_key(@rooms[id].name) == key
  }

spec fn is_same_name(a: Str, b: Str) -> Bool { unicode.name_key(a) == unicode.name_key(b) }

pub fn RoomTable.find(self, name: Str) -> RoomId? {
  claim every id: RoomId {
    (result == id) == (id < @rooms.size and is_same_name(@rooms[id].name, name))
  }

  @ids.get(unicode.name_key(name))
}

pub fn RoomTable.columns_with_no_effect(self) -> List<Text> {
  room_format.columns_with_no_effect(@copied_headings)
}

// The table has all that the file's records say, and nothing else.
pub spec fn RoomTable.is_read_from(self, records: [List<Text>]) -> Bool {
  any file: Sheet {
    is_sheet_of(file, records, room_column_names())
      and @copied_headings == file.copied_headings
      and any rows: List<RoomRow> {
        are_rows_of(rows, file) and are_from(@rooms, rows) and block_only_known_rooms(rows)
      }
  }
}

pub fn read_rooms(bytes: [u8]) -> RoomTable {
  claim if succeeds {
    records_in(bytes) is some(records) and result.is_read_from(records)
  }

  claim if succeeds {
    records_in(bytes) is some(records) and are_single_rows(records, has_dates: false)
  }

  file = sheet.parse(bytes, room_format)
  room_table_of(rows_of(file), file.copied_headings)
}

// The row's list of blocked rooms has `name` somewhere between its semicolons.
spec fn says_it_blocks(row: RoomRow, name: Str) -> Bool {
  any part in row.blocks.split(';').list() { is_spelling_of(part, name) }
}

spec fn is_spelling_of(part: Str, name: Str) -> Bool {
  unicode.trim(part) != "" and is_same_name(unicode.trim(part), name)
}

// Each row is one room, in order, which has its row's minutes and blocks exactly the rooms that its
// row names.
spec fn are_from(rooms: [Room], rows: [RoomRow]) -> Bool {
  rooms.size == rows.size and every at, room in rooms {
    rows[at].name == room.name
      and rows[at].copied_cells == room.copied_cells
      and says_minutes(rows[at].setup, room.setup, blank: 0)
      and says_minutes(rows[at].cleanup, room.cleanup, blank: 0)
      and every other: RoomId {
        room.blocks.has(other)
          == (other < rooms.size and says_it_blocks(rows[at], rooms[other].name))
      }
  }
}

// Each room has a name of its own, which a list of blocked rooms could spell.
spec fn have_good_names(rows: [RoomRow]) -> Bool {
  every at, row in rows {
    row.name != ""
      and not row.name.has(';')
      and every earlier in 0..at { not is_same_name(rows[earlier].name, row.name) }
  }
}

// Every room that's said to be blocked has a row of its own.
spec fn block_only_known_rooms(rows: [RoomRow]) -> Bool {
  every row in rows {
    every part in row.blocks.split(';').list() {
      unicode.trim(part) == "" or any other in rows { is_spelling_of(part, other.name) }
    }
  }
}

spec fn has_good_minutes(row: RoomRow) -> Bool {
  (any minutes: Minutes { says_minutes(row.setup, minutes, blank: 0) })
    and any minutes: Minutes { says_minutes(row.cleanup, minutes, blank: 0) }
}

fn room_table_of(rows: [RoomRow], copied_headings: [Text]) -> RoomTable {
  claim if succeeds {
    are_from(result.rooms, rows) and result.copied_headings == copied_headings
  }

  claim succeeds
    == (have_good_names(rows)
      and block_only_known_rooms(rows)
      and every row in rows { has_good_minutes(row) })

  var rooms = List<Room>(), mistakes = List<Mistake>()
  rooms.reserve(rows.size)

  // A room can block one that's further down, so all of the names come first.
  ids = number_rooms(rows, edit mistakes)
  for done, row in rows {
    invariant rooms.size == done
    invariant every at, room in rooms {
      room.name == rows[at].name
        and room.copied_cells == rows[at].copied_cells
        and are_looked_up(room.blocks, rows[at].blocks, ids)
    }

    invariant if mistakes.is_empty() {
      every at, room in rooms {
        says_minutes(rows[at].setup, room.setup, blank: 0)
          and says_minutes(rows[at].cleanup, room.cleanup, blank: 0)
      }
    }

    invariant mistakes.is_empty()
      == (have_good_names(rows) and every at in 0..done {
        are_known(rows[at].blocks, ids) and has_good_minutes(rows[at])
      })

    blocks = blocked_rooms(row, ids, edit mistakes)
    setup = room_minutes(row.line, "setup", row.setup, edit mistakes)
    cleanup = room_minutes(row.line, "cleanup", row.cleanup, edit mistakes)
    rooms.push(Room { name: row.name, blocks, setup, cleanup, copied_cells: row.copied_cells })
  }

  refuse_if_any(mistakes)
  RoomTable { rooms, ids, copied_headings }
}

fn number_rooms(rows: [RoomRow], edit mistakes: List<Mistake>) -> Map<Text, RoomId> {
  claim mistakes.is_empty() == (old mistakes.is_empty() and have_good_names(rows))
  claim every key, id in result { id < rows.size and unicode.name_key(rows[id].name) == key }

  claim if mistakes.is_empty() {
    every id, row in rows { result.get(unicode.name_key(row.name)) == id }
  }

  var ids = Map<Text, RoomId>()
  for id, row in rows {
    invariant every key, at in ids { at < id and unicode.name_key(rows[at].name) == key }
    invariant if mistakes.is_empty() {
      every at in 0..id { ids.get(unicode.name_key(rows[at].name)) == at }
    }

    name = row.name
    key = unicode.name_key(name)
    if name.is_empty() {
      mistakes.push(Mistake(row.line, "the room has no name"))
    } else if name.has(';') {
      mistakes.push(Mistake(row.line, "\"{name}\" has a semicolon, which is for separating names"))
    } else if ids.get(key) is some(earlier) {
      mistakes.push(Mistake(row.line, "\"{name}\" is already on line {rows[earlier].line}"))
    } else {
      ids[key] = id
    }
  }

  ids
}

// These four speak of a list of blocked rooms in terms of the index, for the proof above.
spec fn is_key_of(part: Str, id: RoomId, ids: Map<Text, RoomId>) -> Bool {
  unicode.trim(part) != "" and ids.get(unicode.name_key(unicode.trim(part))) == id
}

spec fn are_looked_up(blocks: Set<RoomId>, cell: Str, ids: Map<Text, RoomId>) -> Bool {
  every id: RoomId {
    blocks.has(id) == any part in cell.split(';').list() { is_key_of(part, id, ids) }
  }
}

spec fn is_known(part: Str, ids: Map<Text, RoomId>) -> Bool {
  unicode.trim(part) == "" or ids.has(unicode.name_key(unicode.trim(part)))
}

spec fn are_known(cell: Str, ids: Map<Text, RoomId>) -> Bool {
  every part in cell.split(';').list() { is_known(part, ids) }
}

fn blocked_rooms(
  row: RoomRow,
  ids: Map<Text, RoomId>,
  edit mistakes: List<Mistake>,
) -> Set<RoomId> {
  claim are_looked_up(result, row.blocks, ids)
  claim mistakes.is_empty() == (old mistakes.is_empty() and are_known(row.blocks, ids))

  parts = row.blocks.split(';').list()
  var blocks = Set<RoomId>()
  for done, part in parts {
    invariant every id: RoomId {
      blocks.has(id) == any at in 0..done { is_key_of(parts[at], id, ids) }
    }

    name = unicode.trim(part)
    if name.is_empty() { continue }
    if ids.get(unicode.name_key(name)) is some(id) {
      blocks.add(id)
    } else {
      mistakes.push(Mistake(row.line, "it blocks \"{name}\", which has no row of its own"))
    }
  }

  blocks
}

fn room_minutes(line: Size, column: Str, cell: Str, edit mistakes: List<Mistake>) -> Minutes {
  read_minutes(line, column, cell, blank: 0) catch e {
    mistakes.push(e)
    0  // The table will be refused.
  }
}
