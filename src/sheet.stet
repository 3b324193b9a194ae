// Reads a CSV file that people keep by hand, and collects the mistakes in it.
import csv
import unicode
import ./columns { ColumnNames, Format, copied_columns, find_columns }
import ./mistakes { Mistake, Mistakes, refuse_if_any }
import ./stray_quotes { are_single_rows, is_run_together }

pub data Row {
  line: Size,
  cells: List<Text>,  // one for each of the Format's columns, in order, without spaces around it
  copied_cells: List<Text>,  // one for each other column, as it was written
}

pub data Sheet { copied_headings: List<Text>, rows: List<Row> }

// A header or a row as CSV sees it, with the line that it starts on.
data Record { line: Size, cells: List<Text> }

fn one_mistake(line: Size, message: Str) -> Mistakes {
  Mistakes { list: [Mistake { line, message }] }
}

// This is the claims' own test, which is kept apart from `is_blank` so that it can check that.
fn is_filled(cells: [Text]) -> Bool { cells.any(cell => unicode.trim(cell) != "") }

spec fn are_copies(copies: [Text], cells: [Text], header: [Text], names: ColumnNames) -> Bool {
  places = copied_columns(header, names)
  copies.size == places.size and every at, column in places { cells.get(column) == copies[at] }
}

spec fn has_column(header: [Text], name: Str) -> Bool {
  any heading in header { unicode.name_key(heading) == name }
}

// Each of `cells` is in the row, where its heading says, unless it's blank and has no heading. A
// column that's missing is blank.
spec fn is_row_of(row: Row, cells: [Text], header: [Text], names: ColumnNames) -> Bool {
  cells.size == header.size
    and row.cells.size == names.known.size
    and are_copies(row.copied_cells, cells, header, names)
    and (every at, name in names.known { has_column(header, name) or row.cells[at] == "" })
    and every column, heading in header {
      name = unicode.name_key(heading)
      cell = unicode.trim(cells[column])
      (name != "" or cell == "") and every at in 0..names.known.size {
        if names.known[at] == name { row.cells[at] == cell }
      }
    }
}

// The first of `records` is a header with each required column, and each of the rest is one row.
pub spec fn is_sheet_of(sheet: Sheet, records: [List<Text>], names: ColumnNames) -> Bool {
  records.first() is some(header)
    and (every name in names.known { has_column(header, name) or names.optional.has(name) })
    and are_copies(sheet.copied_headings, header, header, names)
    and sheet.rows.size == records.size - 1
    and every at, row in sheet.rows { is_row_of(row, records[at + 1], header, names) }
}

// What the CSV library finds in a file, apart from its blank rows. Only claims call this.
pub fn records_in(bytes: [u8]) -> List<List<Text>>? {
  records = csv.rows(try bytes.utf8(), ',') catch _ { return none }
  records.filter(cells => is_filled(cells))
}

pub fn parse(bytes: [u8], format: Format) -> Sheet {
  proved require not format.names().optional.has("")
  claim if succeeds {
    records_in(bytes) is some(records) and is_sheet_of(result, records, format.names())
  }

  claim if succeeds {
    records_in(bytes) is some(records) and are_single_rows(records, format.has_dates)
  }

  var mistakes = List<Mistake>()
  var unread = read_checked_records(decode(bytes), format.has_dates, edit mistakes)
  spec found = unread
  prove records_in(bytes) == found.map(record => record.cells)
  if unread.is_empty() { fail one_mistake(1, "the file has no header row") }
  Record { line: header_line, cells: header } = unread.remove(0)

  // Mistakes in the header are listed alone, since it says how to read the rows.
  var header_mistakes = List<Mistake>()
  stray_quotes.check_header(header_line, header, edit header_mistakes)
  layout = find_columns(header_line, header, format, edit header_mistakes)
  refuse_if_any(header_mistakes)

  // The layout shows where each known heading is, which spares the prover a long search.
  spec names = format.names()
  prove every at, name in names.known {
    if layout.known[at] is some(column) {
      unicode.name_key(header[column]) == name
    } else {
      names.optional.has(name)
    }
  }

  // Taking the records frees each as its row is made, so that the file isn't held twice.
  var rows = List<Row>()
  for done, record in take unread {
    invariant if mistakes.is_empty() {
      rows.size == done
        and every at, row in rows { is_row_of(row, found[at + 1].cells, header, names) }
    }

    Record { line, cells } = record
    if cells.size != header.size {
      message =
        "the row has {cells.size.with_noun("cell", "cells")}, but the header has {header.size}"
      mistakes.push(Mistake { line, message })
    } else if layout.unnamed.first_where(at => not is_blank(cells[at])) is some(at) {
      // This may be a blocked room that followed a comma, and it mustn't be lost.
      mistakes.push(Mistake { line, message: "\"{cells[at]}\" is in a column that has no name" })
    } else {
      rows.push(Row {
        line,
        cells: layout.known.map(place => place.map(at => copy unicode.trim(cells[at])) else ""),
        copied_cells: layout.copied.map(at => cells[at]),
      })
    }
  }

  refuse_if_any(mistakes)
  Sheet { copied_headings: layout.copied.map(at => header[at]), rows }
}

fn is_blank(cell: Str) -> Bool { unicode.trim(cell).is_empty() }

fn decode(bytes: [u8]) -> Str {
  if bytes.utf8() is some(text) { return text }
  at = bytes.split('\n').list().find_where(line => line.utf8() is none)
    else panic("lines that are each UTF-8 would be UTF-8 together")
  fail one_mistake(at + 1, "the text isn't UTF-8; save the file as \"CSV UTF-8\"")
}

// Returns each record that isn't blank, and checks those under the header for stray quotes. That's
// done as they're read, since blank ones have to be checked too.
fn read_checked_records(text: Str, has_dates: Bool, edit mistakes: List<Mistake>) -> List<Record> {
  claim if succeeds {
    result.map(record => record.cells) == csv.rows(text, ',').filter(cells => is_filled(cells))
  }

  claim if succeeds and mistakes.is_empty() {
    are_single_rows(result.map(record => record.cells), has_dates)
  }

  var reader = csv.reader(text, ','), rows = List<Record>()

  // The records that have been seen, and those that the reader has left, make up the whole text.
  spec var seen = List<List<Text>>()
  spec whole = reader.remaining()
  spec records = csv.table_of(whole, ',')
  loop {
    invariant rows.map(record => record.cells) == seen.filter(cells => is_filled(cells))
    invariant seen.size <= records.size and csv.has_same_cells(seen, records[..seen.size])
    invariant records[seen.size..] == csv.table_of(reader.remaining(), ',')
    invariant csv.is_table(whole, ',', reader.max_cells)
      == csv.is_table(reader.remaining(), ',', reader.max_cells)
    invariant if mistakes.is_empty() {
      every at in 1..rows.size {
        not is_run_together(rows[at].cells, rows[0].cells, has_dates)
      }
    }

    has_row = reader.next() catch e { fail one_mistake(e.line, "{e.kind.message()}") }
    if not has_row {
      prove csv.rows(text, ',') == seen
      return rows
    }

    if rows.first() is some(header) {
      stray_quotes.check_row(reader.line, reader.row, header.cells, has_dates, edit mistakes)
    }

    spec seen += [reader.row]
    if not reader.row.all(cell => is_blank(cell)) {
      rows.push(Record { line: reader.line, cells: reader.row })
    }
  }
}
