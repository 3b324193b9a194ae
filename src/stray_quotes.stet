// Stray quotes can make valid CSV, in which the rows from one quote to the next are run together.
// Nobody can always tell that from a note of several lines, so this goes by a simple rule.

// The least that any row of a file has.
pub data RowShape { commas: Size, has_date: Bool }

spec fn shows_date(text: [u8], start: Int) -> Bool {
  0 <= start <= text.size - 10 and every at, model in "0000-00-00".bytes {
    if model == '0' { '0' <= text[start + at] <= '9' } else { text[start + at] == model }
  }
}

spec fn could_be_row(text: [u8], from: Int, to: Int, shape: RowShape) -> Bool {
  0 <= from <= to <= text.size
    and text[from..to].count(byte => byte == ',') >= shape.commas
    and (not shape.has_date or any start in from..to - 9 { shows_date(text, start) })
}

// At one of its line breaks, the text can be cut into two parts that could each be a row.
pub spec fn can_be_cut(text: [u8], shape: RowShape) -> Bool {
  opaque

  any at in 0..text.size {
    text[at] == '\n'
      and could_be_row(text, 0, at, shape)
      and could_be_row(text, at + 1, text.size, shape)
  }
}

// A stray quote can put a whole file in one row, so this doesn't count again for each cut.
pub fn could_be_two_rows(text: [u8], shape: RowShape) -> Bool {
  claim result == can_be_cut(text, shape)

  // The cut has to come between two dates, if rows have them.
  var from = 0, to = text.size
  if shape.has_date {
    while from < to and not is_date_at(text, from) {
      invariant every start in 0..from { not shows_date(text, start) }

      from += 1
    }

    while from < to and not is_date_at(text, to) {
      invariant every start in to + 1..text.size { not shows_date(text, start) }

      to -= 1
    }
  }

  commas = text.count(byte => byte == ',')
  var before = 0
  for at, byte in text {
    invariant before == text[..at].count(each => each == ',')
    invariant every cut in 0..at {
      not (text[cut] == '\n'
        and could_be_row(text, 0, cut, shape)
        and could_be_row(text, cut + 1, text.size, shape))
    }

    if byte == ',' { before += 1 }
    if byte == '\n' and from <= at < to and min(before, commas - before) >= shape.commas {
      return true
    }
  }

  false
}

// Any digits will do, so that a mistyped date still gives its row away.
fn is_date_at(text: [u8], start: Size) -> Bool {
  claim result == shows_date(text, start)

  start + 10 <= text.size and every at in 0..10 {
    if at is 4 | 7 { text[start + at] == '-' } else { text[start + at].is_digit() }
  }
}
