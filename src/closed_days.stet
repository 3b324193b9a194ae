// The days when the library is closed, as `--closed` lists them.
import time { Date, DayNumber }
import unicode

// It includes both of its ends.
data Closure { first: DayNumber, last: DayNumber } where first <= last

// One range can have millions of days, so they aren't kept one by one.
pub type ClosedDays { closures: List<Closure> }

pub data BadEntries { messages: List<Text> }

// Each list is what one use of the option was given.
pub fn parse(lists: [Text]) -> ClosedDays {
  var closures = List<Closure>(), messages = List<Text>()
  for list in lists {
    for part in list.split(',').list() {
      entry = unicode.trim(part)
      match read_ends(entry) {
        some((first, last)) if first <= last => closures.push(Closure { first, last })
        some(_) => messages.push("\"{entry}\" ends before it starts")
        none if entry.is_empty() => messages.push("the entry \"{part}\" is blank")
        none => messages.push("\"{entry}\" isn't a date, or a range such as 2027-12-24..2027-12-31")
      }
    }
  }

  if not messages.is_empty() { fail BadEntries { messages } }
  ClosedDays { closures }
}

// A date by itself is both ends.
fn read_ends(entry: Str) -> (DayNumber, DayNumber)? {
  (before, after) = entry.cut_text("..")
  first = try Date.parse(before)
  last = try Date.parse(after else before)
  (first.day_number(), last.day_number())
}

pub fn always_open() -> ClosedDays { ClosedDays { closures: [] } }

pub fn ClosedDays.is_empty(self) -> Bool { @closures.is_empty() }

pub spec fn ClosedDays.include(self, day: Int) -> Bool {
  any closure in @closures { closure.first <= day <= closure.last }
}

pub fn ClosedDays.has(self, day: DayNumber) -> Bool {
  claim result == @include(day)

  @closures.any(closure => closure.first <= day <= closure.last)
}
