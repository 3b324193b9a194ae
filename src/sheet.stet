// Reads a CSV file that people keep by hand, and collects the mistakes in it.
import csv
import unicode

pub data Mistake { line: Size, message: Text }

// All that was found wrong with one file, in order of line.
pub data Mistakes { list: List<Mistake> }

pub data Row {
  line: Size,
  cells: List<Text>,    // one for each required column, in that order, without spaces at either end
  details: List<Text>,  // one for each other column, as it was written
}

pub data Sheet { detail_columns: List<Text>, rows: List<Row> }

// Where each column is in the file.
data Layout { required: List<Size>, details: List<Size>, unnamed: List<Size> }

pub fn refuse_if_any(mistakes: [Mistake]) {
  claim fails == not mistakes.is_empty()

  if not mistakes.is_empty() {
    fail Mistakes { list: mistakes.sorted_by(each => each.line) }
  }
}

fn one_mistake(line: Size, message: Str) -> Mistakes {
  Mistakes { list: [Mistake { line, message }] }
}

// The header has to have each of `required`, and none of `reserved`, which the output adds.
pub fn parse(bytes: [u8], required: [Str], reserved: [Str]) -> Sheet {
  lines = filled_rows(decode(bytes))
  (header_line, header) = lines.first() else fail one_mistake(1, "the file has no header row")
  layout = find_columns(header_line, header, required, reserved)
  var rows = List<Row>(), mistakes = List<Mistake>()
  for (line, cells) in lines[1..] {
    if cells.size != header.size {
      message =
        "the row has {cells.size.with_noun("cell", "cells")}, but the header has {header.size}"
      mistakes.push(Mistake { line, message })
    } else if layout.unnamed.first_where(at => not is_blank(cells[at])) is some(at) {
      // This may be a blocked room that followed a comma, and it mustn't be lost.
      mistakes.push(Mistake { line, message: "\"{cells[at]}\" is in a column that has no name" })
    } else {
      rows.push(Row {
        line,
        cells: layout.required.map(at => copy unicode.trim(cells[at])),
        details: layout.details.map(at => cells[at]),
      })
    }
  }

  refuse_if_any(mistakes)
  Sheet { detail_columns: layout.details.map(at => header[at]), rows }
}

fn is_blank(cell: Str) -> Bool { unicode.trim(cell).is_empty() }

fn decode(bytes: [u8]) -> Str {
  if bytes.utf8() is some(text) { return text }
  at = bytes.split('\n').list().find_where(line => line.utf8() is none)
    else panic("lines that are each UTF-8 would be UTF-8 together")
  fail one_mistake(at + 1, "the text isn't UTF-8; save the file as \"CSV UTF-8\"")
}

// Returns each row that has anything in it, with the line that it starts on.
fn filled_rows(text: Str) -> List<(Size, List<Text>)> {
  var reader = csv.reader(text, ','), rows = List<(Size, List<Text>)>()
  loop {
    has_row = reader.next() catch e { fail one_mistake(e.line, "{e.kind.message()}") }
    if not has_row { return rows }
    if not reader.row.all(cell => is_blank(cell)) { rows.push((reader.line, reader.row)) }
  }
}

fn find_columns(line: Size, header: [Text], required: [Str], reserved: [Str]) -> Layout {
  var layout = Layout { required: [], details: [], unnamed: [] }
  var positions = Map<Text, Size>(), mistakes = List<Mistake>()
  for at, heading in header {
    name = unicode.name_key(heading)
    if name.is_empty() {
      layout.unnamed.push(at)
    } else if positions.has(name) {
      mistakes.push(Mistake { line, message: "two columns are called \"{name}\"" })
    } else if reserved.has(name) {
      mistakes.push(Mistake {
        line,
        message: "rename the column \"{name}\", since the output has its own",
      })
    } else {
      positions[name] = at
      if not required.has(name) { layout.details.push(at) }
    }
  }

  for name in required {
    if positions.get(name) is some(at) {
      layout.required.push(at)
    } else {
      mistakes.push(Mistake { line, message: "there's no column called \"{name}\"" })
    }
  }

  refuse_if_any(mistakes)
  layout
}
