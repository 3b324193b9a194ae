// Times as the library's clock shows them, with no time zone.
import time

// Seconds since 1970-01-01 00:00. The range is the years that four digits can write.
pub type WallTime = Int where -62_167_219_200 <= it <= 253_402_300_799

pub type Minutes = Int where it >= 0

// The two digits at `at` spell the number.
spec fn shows_number(text: [u8], at: Int, number: Int) -> Bool {
  0 <= at < text.size - 1 and text[at] == 48 + number / 10 and text[at + 1] == 48 + number % 10
}

// The text is HH:MM:SS, or HH:MM on the minute.
spec fn shows_time(text: [u8], clock: time.TimeOfDay) -> Bool {
  clock.ms == 0
    and shows_number(text, 0, clock.hour)
    and text.get(2) == ':'
    and shows_number(text, 3, clock.minute)
    and if text.size == 5 {
      clock.second == 0
    } else {
      text.size == 8 and text[5] == ':' and shows_number(text, 6, clock.second)
    }
}

spec fn shows(text: [u8], date: time.Date, clock: time.TimeOfDay) -> Bool {
  text.size > 10
    and text[..10] == time.date_text(date)
    and text[10] is ' ' | 'T'
    and shows_time(text[11..], clock)
}

spec fn seconds_until(date: time.Date, clock: time.TimeOfDay) -> Int {
  86_400 * time.epoch_day(date) + 3600 * clock.hour + 60 * clock.minute + clock.second
}

// Reads YYYY-MM-DD HH:MM, which may have seconds, or a T in place of the space.
pub fn parse(text: Str) -> WallTime? {
  // It reads exactly the texts that show a real date and time, each as the time that it shows.
  claim if result is some(wall_time) {
    any day: time.Date {
      any clock: time.TimeOfDay {
        shows(text, day, clock) and wall_time == seconds_until(day, clock)
      }
    }
  }

  claim every day: time.Date {
    every clock: time.TimeOfDay {
      if shows(text, day, clock) { result == seconds_until(day, clock) }
    }
  }

  bytes = text.bytes
  prove every day: time.Date { time.parsed_date(time.date_text(day)) == day } by {
    time.date_text_round_trip(day, "")
  }

  prove every clock: time.TimeOfDay {
    if bytes.size > 10 and shows_time(bytes[11..], clock) {
      time.TimeOfDay.parse(bytes[11..]) == clock
    }
  } by {
    time_reads_back(bytes[11..], clock)
  }

  // The sizes rule out a fraction of a second, which would be lost.
  if bytes.size is not 16 | 19 or bytes[10] is not ' ' | 'T' { return none }
  date = try time.Date.parse(bytes[..10])
  time_of_day = try time.TimeOfDay.parse(bytes[11..])
  prove shows_time(bytes[11..], time_of_day)
  prove shows(text, date, time_of_day)
  date.at(time_of_day).seconds()
}

// Writes YYYY-MM-DD HH:MM, and the seconds if there are any.
pub fn format(wall_time: WallTime) -> Text {
  claim parse(result) == wall_time

  moment = Moment.from_seconds(wall_time)
  clock = time.time_of_day(moment)
  text = "{time.date(moment)} {clock.hour.zero_pad(2)}:{clock.minute.zero_pad(2)}"
  written = if clock.second == 0 { text } else { "{text}:{clock.second.zero_pad(2)}" }
  spec date = time.date(moment)
  proof time.date_text_round_trip(date, "")
  proof two_digits(clock.hour)
  proof two_digits(clock.minute)
  proof two_digits(clock.second)
  prove shows(written, date, clock)
  written
}

proof fn two_digits(number: Int) {
  require 0 <= number < 100
  claim zero_padded(number, 2).size == 2
  claim zero_padded(number, 2)[0] == 48 + number / 10
    and zero_padded(number, 2)[1] == 48 + number % 10
}

proof fn time_reads_back(text: [u8], clock: time.TimeOfDay) {
  require shows_time(text, clock)
  claim time.TimeOfDay.parse(text) == clock
}
