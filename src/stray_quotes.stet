// Stray quotes can make valid CSV, in which the rows from one quote to the next are run together.
// Nobody can always tell that from a note of several lines, so this goes by a simple rule.
import ./mistakes { Mistake }

const message =
  "a quoted cell runs over what looks like another row; check for a stray quote or a ditto mark"
    + "; if the cell is meant, take out its line breaks"

// A stray quote can take rows into the header, which then doesn't show how wide a row is.
pub fn check_header(line: Size, header: [Text], edit mistakes: List<Mistake>) {
  if header.any(heading => heading.has('\n') and heading.has(',')) {
    mistakes.push(Mistake { line, message })
  }
}

pub spec fn is_run_together(cells: [Text], header: [Text], has_dates: Bool) -> Bool {
  commas = Size.of(header.size - 1) else return false
  cells.any(cell => cell.has('\n'))
    and can_be_cut(cells.join(","), RowShape { commas, has_date: has_dates })
}

// None of the records after the header could be two rows.
pub spec fn are_single_rows(records: [List<Text>], has_dates: Bool) -> Bool {
  every at in 1..records.size { not is_run_together(records[at], records[0], has_dates) }
}

// Adds a mistake if a row under the header could be two. `has_dates` says that every row should
// have a date, which helps to tell stray quotes from a long note.
pub fn check_row(
  line: Size,
  cells: [Text],
  header: [Text],
  has_dates: Bool,
  edit mistakes: List<Mistake>,
) {
  claim mistakes.is_empty()
    == (old mistakes.is_empty() and not is_run_together(cells, header, has_dates))

  if not cells.any(cell => cell.has('\n')) { return }

  // Joining the cells gives the row's commas, line breaks and dates as they were typed.
  shape = RowShape { commas: header.size - 1, has_date: has_dates }
  if could_be_two_rows(cells.join(","), shape) { mistakes.push(Mistake { line, message }) }
}

// The least that any row of a file has.
data RowShape { commas: Size, has_date: Bool }

spec fn shows_date(text: [u8], start: Int) -> Bool {
  0 <= start <= text.size - 10 and every at, model in "0000-00-00".bytes {
    if model == '0' { '0' <= text[start + at] <= '9' } else { text[start + at] == model }
  }
}

spec fn could_be_row(text: [u8], from: Int, to: Int, shape: RowShape) -> Bool {
  0 <= from <= to <= text.size
    and text[from..to].count(byte => byte == ',') >= shape.commas
    and (not shape.has_date or any start in from..to - 9 { shows_date(text, start) })
}

// At one of its line breaks, the text can be cut into two parts that could each be a row.
spec fn can_be_cut(text: [u8], shape: RowShape) -> Bool {
  opaque

  any at in 0..text.size {
    text[at] == '\n'
      and could_be_row(text, 0, at, shape)
      and could_be_row(text, at + 1, text.size, shape)
  }
}

// A stray quote can put a whole file in one row, so this doesn't count again for each cut.
fn could_be_two_rows(text: [u8], shape: RowShape) -> Bool {
  claim result == can_be_cut(text, shape)

  // Each part needs a date, so the cut has to come between the starts of the first and last dates.
  // With fewer than two, these meet and leave no room for a cut. If rows have no dates, they stay
  // at the text's ends, and allow any cut.
  var first_date_at = 0, last_date_at = text.size
  if shape.has_date {
    while first_date_at < last_date_at and not is_date_at(text, first_date_at) {
      invariant every start in 0..first_date_at { not shows_date(text, start) }

      first_date_at += 1
    }

    while first_date_at < last_date_at and not is_date_at(text, last_date_at) {
      invariant every start in last_date_at + 1..text.size { not shows_date(text, start) }

      last_date_at -= 1
    }
  }

  commas = text.count(byte => byte == ',')
  var commas_before = 0
  for at, byte in text {
    invariant commas_before == text[..at].count(each => each == ',')
    invariant every cut in 0..at {
      not (text[cut] == '\n'
        and could_be_row(text, 0, cut, shape)
        and could_be_row(text, cut + 1, text.size, shape))
    }

    if byte == ',' { commas_before += 1 }
    if byte == '\n' and first_date_at <= at < last_date_at {
      if min(commas_before, commas - commas_before) >= shape.commas { return true }
    }
  }

  false
}

// Any digits will do, so that a mistyped date still gives its row away.
fn is_date_at(text: [u8], start: Size) -> Bool {
  claim result == shows_date(text, start)

  start + 10 <= text.size and every at in 0..10 {
    if at is 4 | 7 { text[start + at] == '-' } else { text[start + at].is_digit() }
  }
}
