// Writes a CSV file a row at a time, and lets a proof see which rows it has.
import csv

// The text reads back as exactly these rows.
pub spec fn is_csv_of(text: [u8], rows: [List<Text>]) -> Bool {
  csv.is_written_table(text, rows, ',', false)
}

// Lets a claim say that there are some rows, with no limit on their size.
pub spec data Contents { rows: List<List<Text>> }

pub type CsvFile { writer: csv.Writer, pub readonly rows: ProofOnly<List<List<Text>>> }
  claim @writer.separator_byte() == ',' and not @writer.escapes_formulas()
  claim is_csv_of(@writer.pending_text(), @rows)

pub fn CsvFile.new(header: [Text]) -> CsvFile {
  proved require not header.is_empty()
  claim result.rows == [header]

  var file = CsvFile {
    writer: csv.Writer.for_programs(',', line_ending: :lf),
    rows: proof_only([]),
  }

  file.add(header)
  file
}

pub fn CsvFile.add(edit self, cells: [Text]) {
  proved require not cells.is_empty()
  claim @rows == old @rows + [cells]

  spec before = @writer.pending_text()
  @writer.write_row(cells)
  @rows = proof_only(@rows + [cells])
  proof csv.written_table_grows(@writer.pending_text(), before, @rows, @rows.size - 1, @writer)
}

pub fn CsvFile.into_text(take self) -> Text {
  claim is_csv_of(result, old @rows)

  var writer = take @writer
  writer.take_text()
}
