// Reads a setup or cleanup cell, which has the same form in both files.
import ./mistakes { Mistake }
import ./wall_clock { Minutes }

// The cell is nothing but digits, which spell this number. An empty one stands for `blank`.
pub spec fn says_minutes(cell: Str, minutes: Int, blank: Int) -> Bool {
  if cell == "" { return minutes == blank }
  cell.bytes.all(byte => '0' <= byte <= '9') and minutes == value_of_digits(cell, 10)
}

pub fn read_minutes(line: Size, column: Str, cell: Str, blank: Minutes) -> Minutes {
  if cell.is_empty() { return blank }
  if cell.parse_digits(10) is some(number) and Minutes.of(number) is some(minutes) {
    return minutes
  }

  fail Mistake(line, "{column} \"{cell}\" isn't a number of minutes such as 15")
}
