// How a log's times are read.
import time
import zone

// Milliseconds since 1970 began in UTC, up to the end of the year 9999.
pub type Millis = Int where 0 <= it <= time.max_millis

// As seconds this would be in the year 5138, and as milliseconds it's in 1973.
const least_unix_millis = 1e11

// Anything larger is in some other unit, or is a date's digits run together.
const most_unix_millis = 1e13

// Reads ISO 8601, which is in UTC unless it has an offset, or Unix seconds or milliseconds.
pub fn read(text: Str) -> Millis? {
  if text.to_float() is some(number) {
    if number > most_unix_millis { return none }
    millis = if number < least_unix_millis { number * 1000.0 } else { number }
    return Millis.of(try millis.round().to_int())
  }

  parsed = try zone.parse_iso8601(text)
  clock = parsed.local_time()
  moment = parsed.moment() else clock.date.at(clock.time)
  Millis.of(moment.ms())
}
