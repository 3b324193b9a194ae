// The days when the library is closed, as `--closed` lists them.
import time { Date, DayNumber }
import unicode

// It includes both of its ends.
data Closure { first: DayNumber, last: DayNumber } where first <= last

// One range can have millions of days, so they aren't kept one by one.
pub type ClosedDays { closures: List<Closure> }

pub data BadEntries { messages: List<Text> }

// The entry is one date, which is both of its ends, or two with `..` between them.
spec fn ends_of(entry: [u8]) -> (Int, Int)? {
  is_range = entry.size == 22 and entry[10] == '.' and entry[11] == '.'
  first = try time.parsed_date(if is_range { entry[..10] } else { entry })
  last = try time.parsed_date(if is_range { entry[12..] } else { entry })
  (time.epoch_day(first), time.epoch_day(last))
}

spec fn is_valid(part: Str) -> Bool {
  ends_of(unicode.trim(part)) is some((first, last)) and first <= last
}

spec fn covers(part: Str, day: Int) -> Bool {
  ends_of(unicode.trim(part)) is some((first, last)) and first <= day <= last
}

pub spec fn is_listed(day: Int, lists: [Text]) -> Bool {
  any list in lists {
    any part in list.split(',').list() { covers(part, day) }
  }
}

// Each list is what one use of the option was given.
pub fn parse(lists: [Text]) -> ClosedDays {
  claim succeeds == every list in lists {
    every part in list.split(',').list() { is_valid(part) }
  }

  claim if succeeds {
    every day: DayNumber { result.include(day) == is_listed(day, lists) }
  }

  var closures = List<Closure>(), messages = List<Text>()
  for done, list in lists {
    parts = list.split(',').list()
    for at, part in parts {
      invariant every day: DayNumber {
        (any closure in closures { closure.first <= day <= closure.last })
          == (is_listed(day, lists[..done]) or any i in 0..at { covers(parts[i], day) })
      }

      entry = unicode.trim(part)
      match read_ends(entry) {
        some((first, last)) if first <= last => closures.push(Closure { first, last })
        some(_) => messages.push("\"{entry}\" ends before it starts")
        none if entry.is_empty() => messages.push("the entry \"{part}\" is blank")
        none => messages.push("\"{entry}\" isn't a date, or a range such as 2027-12-24..2027-12-31")
      }
    }
  }

  if not messages.is_empty() { fail BadEntries { messages } }
  ClosedDays { closures }
}

// A date by itself is both ends.
fn read_ends(entry: Str) -> (DayNumber, DayNumber)? {
  claim result == ends_of(entry)

  (before, after) = entry.cut_text("..")
  first = try Date.parse(before)
  last = try Date.parse(after else before)
  (first.day_number(), last.day_number())
}

pub fn always_open() -> ClosedDays { ClosedDays { closures: [] } }

pub fn ClosedDays.is_empty(self) -> Bool { @closures.is_empty() }

pub spec fn ClosedDays.include(self, day: Int) -> Bool {
  any closure in @closures { closure.first <= day <= closure.last }
}

pub fn ClosedDays.has(self, day: DayNumber) -> Bool {
  claim result == @include(day)

  @closures.any(closure => closure.first <= day <= closure.last)
}
