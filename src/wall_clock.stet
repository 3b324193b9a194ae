// Times as the library's clock shows them, with no time zone.
import time

// Seconds since 1970-01-01 00:00. The range is the years that four digits can write.
pub type WallTime = Int where -62_167_219_200 <= it <= 253_402_300_799

// Reads YYYY-MM-DD HH:MM, which may have seconds, or a T in place of the space.
pub fn parse(text: Str) -> WallTime? {
  bytes = text.bytes

  // The sizes rule out a fraction of a second, which would be lost.
  if bytes.size is not 16 | 19 or bytes[10] is not ' ' | 'T' { return none }
  date = try time.Date.parse(bytes[..10])
  time_of_day = try time.TimeOfDay.parse(bytes[11..])
  date.at(time_of_day).seconds()
}

// Writes YYYY-MM-DD HH:MM, and the seconds if there are any.
pub fn format(wall_time: WallTime) -> Text {
  moment = Moment.from_seconds(wall_time)
  clock = time.time_of_day(moment)
  text = "{time.date(moment)} {clock.hour.zero_pad(2)}:{clock.minute.zero_pad(2)}"
  if clock.second == 0 { text } else { "{text}:{clock.second.zero_pad(2)}" }
}
