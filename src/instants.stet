// Points in time, exact to the nanosecond. Rounding two times to the same instant could let an
// event see a feature from just after it, so a time that can't be held exactly is refused.
import time { Timestamp }

// Nanoseconds since 1970, in the years 0 to 9999. Unlike a Timestamp, it can be passed to Python.
pub type Instant = i128 where -62_167_219_200_000_000_000 <= it < 253_402_300_800_000_000_000

const nanos_per_second = 1_000_000_000
const digits = ascii_set("0123456789")

// True if the text is an RFC 3339 time, with any offset, that stands for this instant.
pub spec fn means(text: [u8], instant: Int) -> Bool {
  time.parsed_timestamp(text) is some((seconds, nanos, _))
    and instant == seconds * 1_000_000_000 + nanos
}

// Reads an RFC 3339 time, such as 2026-03-01T09:30:00.25+01:00.
pub fn parse(text: Str) -> Instant? {
  claim if result is some(instant) { means(text, instant) }

  timestamp = Timestamp.parse(text) catch _ { return none }
  if is_leap_second(text) or is_finer_than_nanoseconds(text) { return none }

  (seconds, nanos) = timestamp.to_parts()
  i128(seconds) * nanos_per_second + nanos
}

// Timestamp would move a leap second forward, onto the second after it.
fn is_leap_second(timestamp: Str) -> Bool {
  timestamp.split(':').get(2)?.starts_with("60") else false
}

fn is_finer_than_nanoseconds(timestamp: Str) -> Bool {
  (_, some(fraction)) = timestamp.cut('.') else return false
  fraction.skip(0, digits) > 9
}

// Writes an RFC 3339 time in UTC.
pub fn format_utc(instant: Instant) -> Text {
  claim means(result, instant)

  parts = (Int(instant.floor_div(nanos_per_second)), Int(instant.floor_mod(nanos_per_second)))
  timestamp = Timestamp.from_stand_in(parts) else panic("an Instant has a Timestamp's range")
  text = timestamp.text()
  prove Timestamp.parse(text) == timestamp
  text
}
