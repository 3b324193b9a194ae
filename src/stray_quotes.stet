// Stray quotes can make valid CSV, in which the rows from one quote to the next are run together.
// Nobody can always tell that from a note of several lines, so this goes by a simple rule.

// The least that any row of a file has.
pub data RowShape { commas: Size, has_date: Bool }

// Whether the text can be cut, at one of its line breaks, into two parts that each have that much.
pub fn could_be_two_rows(text: [u8], shape: RowShape) -> Bool {
  // The cut has to come between two dates, if rows have them.
  var from = 0, to = text.size
  if shape.has_date {
    while from < to and not is_date_at(text, from) { from += 1 }
    while from < to and not is_date_at(text, to) { to -= 1 }
  }

  commas = text.count(byte => byte == ',')
  var before = 0
  for at, byte in text {
    if byte == ',' { before += 1 }
    if byte == '\n' and from <= at < to and min(before, commas - before) >= shape.commas {
      return true
    }
  }

  false
}

// Any digits will do, so that a mistyped date still gives its row away.
fn is_date_at(text: [u8], start: Size) -> Bool {
  start + 10 <= text.size and every at in 0..10 {
    if at is 4 | 7 { text[start + at] == '-' } else { text[start + at].is_digit() }
  }
}
