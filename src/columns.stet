// Describes a file's columns, and finds them in its header.
import unicode
import ./mistakes { Mistake }

// A column that the program reads.
pub data Column {
  name: Text,                    // its heading, in lower case
  is_optional: Bool = false,     // a file may leave it out, and its cells are then blank
  is_guarded: Bool = false,      // a heading that only resembles it is a mistake
  is_also_copied: Bool = false,  // it goes to the output too, as it was written
}

// One kind of file. Any column that it doesn't list is only copied to the output.
pub data Format {
  columns: List<Column>,
  reserved: List<Text> = [],  // the headings that the output adds, which the file can't have
  has_dates: Bool = false,    // whether every row has a date, for the rule on stray quotes
}

fn Format.reads(self, name: Str) -> Bool {
  claim result == @names().known.has(name)

  @columns.any(column => column.name == name)
}

fn Format.also_copies(self, name: Str) -> Bool {
  claim result == @names().also_copied.has(name)

  @columns.any(column => column.is_also_copied and column.name == name)
}

fn Format.guards(self, name: Str) -> Bool {
  @columns.any(column => column.is_guarded and column.name == name)
}

// Those of a file's copied columns that aren't read too.
pub fn Format.columns_with_no_effect(self, copied_headings: [Text]) -> List<Text> {
  copied_headings.filter(heading => not @reads(unicode.name_key(heading)))
}

// How claims speak of a file's columns. Each file's claims write these out, apart from its Format,
// so that they check the Format too.
pub spec data ColumnNames { known: List<Text>, optional: List<Text>, also_copied: List<Text> }

pub spec fn Format.names(self) -> ColumnNames {
  ColumnNames {
    known: @columns.map(column => column.name),
    optional: @columns.filter(column => column.is_optional).map(column => column.name),
    also_copied: @columns.filter(column => column.is_also_copied).map(column => column.name),
  }
}

// The positions of the columns whose cells go to the output as they were written.
pub spec fn copied_columns(header: [Text], names: ColumnNames) -> [Int] {
  range_list(0, header.size).filter(at => is_copied(header[at], names))
}

spec fn is_copied(heading: Str, names: ColumnNames) -> Bool {
  key = unicode.name_key(heading)
  key != "" and (not names.known.has(key) or names.also_copied.has(key))
}

// Where each column is in the file.
pub data Layout {
  known: List<Size?>,  // in the Format's order, with none for an optional one that's missing
  copied: List<Size>,
  unnamed: List<Size>,
}

spec fn is_layout_of(layout: Layout, header: [Text], names: ColumnNames) -> Bool {
  layout.copied.map(at => Int(at)) == copied_columns(header, names)
    and layout.known.size == names.known.size
    and (every at, place in layout.known {
      if place is some(column) { column < header.size } else { names.optional.has(names.known[at]) }
    })
    and every column, heading in header {
      name = unicode.name_key(heading)
      (name != "" or layout.unnamed.has(column)) and every at in 0..names.known.size {
        (names.known[at] == name) == (layout.known[at] == column)
      }
    }
}

// Adds a mistake for each heading that the file can't have, and for each that it lacks.
pub fn find_columns(
  line: Size,
  header: [Text],
  format: Format,
  edit mistakes: List<Mistake>,
) -> Layout {
  proved require not format.names().optional.has("")
  claim if mistakes.is_empty() { is_layout_of(result, header, format.names()) }

  var layout = Layout { known: [], copied: [], unnamed: [] }
  var positions = Map<Text, Size>()
  for at, heading in header {
    invariant every key, column in positions {
      column < at and unicode.name_key(header[column]) == key and key != ""
    }

    invariant if mistakes.is_empty() {
      layout.copied.map(column => Int(column))
        == range_list(0, at).filter(column => is_copied(header[column], format.names()))
    }

    invariant if mistakes.is_empty() {
      every column in 0..at {
        key = unicode.name_key(header[column])
        if key == "" { layout.unnamed.has(column) } else { positions.get(key) == column }
      }
    }

    name = unicode.name_key(heading)
    if name.is_empty() {
      layout.unnamed.push(at)
    } else if positions.has(name) {
      mistakes.push(Mistake { line, message: "two columns are called \"{name}\"" })
    } else if format.reserved.has(name) {
      mistakes.push(Mistake {
        line,
        message: "rename the column \"{name}\", since the output has its own",
      })
    } else if format.resembled_column(name) is some(meant) {
      mistakes.push(Mistake {
        line,
        message: "the column \"{heading}\" resembles \"{meant}\", but wouldn't be read as it;"
          + " merge or rename it",
      })
    } else {
      positions[name] = at
      if not format.reads(name) or format.also_copies(name) { layout.copied.push(at) }
    }
  }

  spec was_clean = mistakes.is_empty()
  for done, column in format.columns {
    invariant if mistakes.is_empty() {
      was_clean and layout.known.size == done and every at in 0..done {
        positions.get(format.columns[at].name) == layout.known[at]
          and (positions.has(format.columns[at].name) or format.columns[at].is_optional)
      }
    }

    if positions.has(column.name) or column.is_optional {
      layout.known.push(positions.get(column.name))
    } else {
      mistakes.push(Mistake { line, message: "there's no column called \"{column.name}\"" })
    }
  }

  layout
}

// The guarded column that a heading's key isn't, but would be without its spaces, hyphens,
// underscores and digits.
fn Format.resembled_column(self, key: Str) -> Text? {
  var bare = ""
  for char in key.chars {
    is_hyphen = char is '-' | '\u{2010}' | '\u{2011}'
    if not (char.is_space() or is_hyphen or char is '_' | '0'..='9') { bare.push_char(char) }
  }

  if bare != key and @guards(bare) { bare } else { none }
}
