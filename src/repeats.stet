// The ways that an event can repeat, and the dates that each one gives.
import time { Date, DayNumber }

pub const max_dates = 2000

pub type Weeks = Int where 1 <= it <= 52
pub type Ordinal = first | second | third | fourth | last
pub type Weekday = monday | tuesday | wednesday | thursday | friday | saturday | sunday

pub type Repeat =
  | daily
  | every_weeks(Weeks)
  | monthly                       // on the same day of the month as the first date
  | monthly_on(Ordinal, Weekday)  // such as on the last Friday

pub fn parse(text: Str) -> Repeat? {
  lower = text.lower_ascii()
  match lower.split(' ').list() {
    ["daily"] => :daily
    ["weekly"] => :every_weeks(1)
    ["every", digits, "weeks"] => :every_weeks(try Weeks.of(try digits.parse_digits(10)))
    ["monthly"] => :monthly
    [ordinal, weekday] =>
      :monthly_on(try Ordinal.from_name(ordinal), try Weekday.from_name(weekday))
    else => none
  }
}

// Says which days each kind of repeat means, for claims.
pub spec fn is_due(repeat: Repeat, first: Int, day: Int) -> Bool {
  date = time.date_of_epoch_day(day)
  match repeat {
    :daily => true
    :every_weeks(weeks) => (day - first) % (7 * weeks) == 0
    :monthly => date.day == time.date_of_epoch_day(first).day
    :monthly_on(ordinal, weekday) => time.weekday_of(date) == Int(weekday) + 1 and match ordinal {
      :first => 1 <= date.day <= 7
      :second => 8 <= date.day <= 14
      :third => 15 <= date.day <= 21
      :fourth => 22 <= date.day <= 28
      :last => time.month_length(date.year, date.month) - date.day <= 6
    }
  }
}

pub fn Repeat.falls_on(self, first: DayNumber, day: DayNumber) -> Bool {
  claim result == is_due(self, first, day)

  match self {
    :daily => true
    :every_weeks(weeks) => (day - first) % (7 * weeks) == 0
    :monthly => Date.from_day_number(day).day == Date.from_day_number(first).day
    :monthly_on(ordinal, weekday) => {
      date = Date.from_day_number(day)
      is_right_week = if ordinal is :last {
        date.day + 7 > time.days_in_month(date.year, date.month)
      } else {
        (date.day - 1) / 7 == Int(ordinal)
      }

      is_right_week and date.weekday() == Int(weekday) + 1
    }
  }
}

pub spec fn count_due(repeat: Repeat, first: Int, until: Int) -> Int {
  range_list(first, until + 1).count(day => is_due(repeat, first, day))
}

pub spec fn are_rising(days: [DayNumber]) -> Bool {
  every j in 0..days.size {
    every i in 0..j { days[i] < days[j] }
  }
}

// The dates from `first` to `until`, including both. Returns none as soon as there are too many.
pub fn Repeat.dates(self, first: DayNumber, until: DayNumber) -> List<DayNumber>? {
  require first <= until
  claim (result is none) == (count_due(self, first, until) > 2000)
  claim if result is some(days) {
    are_rising(days) and every day: DayNumber {
      days.has(day) == (first <= day <= until and is_due(self, first, day))
    }
  }

  var days = List<DayNumber>()
  for day in first..until + 1 {
    invariant days.size == count_due(self, first, day - 1) and days.size <= max_dates

    if not @falls_on(first, day) { continue }
    if days.size == max_dates { return none }
    days.push(day)
  }

  days
}
