// What can be wrong with a file. A file with any mistake is refused whole, since a skipped row
// would be a lost conflict or a lost event.

pub data Mistake { line: Size, message: Text }

pub fn Mistake.new(line: Size, take message: Text) -> Mistake { Mistake { line, message } }

// All that was found wrong with one file, in order of line.
pub data Mistakes { list: List<Mistake> }

pub fn refuse_if_any(mistakes: [Mistake]) {
  claim fails == not mistakes.is_empty()

  if not mistakes.is_empty() {
    fail Mistakes { list: mistakes.sorted_by(each => each.line) }
  }
}
