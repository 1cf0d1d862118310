// Lengths of time, as the command line gives them.

// In nanoseconds, like an Instant. The longest is 999999d, which is more than an Int can hold.
pub type Span = i128 where 0 <= it <= 86_399_913_600_000_000_000

table seconds_in(unit: u8) -> Int? {
  's'  => 1
  'm'  => 60
  'h'  => 3600
  'd'  => 86_400
  else => none
}

// True if the text is one to six digits and then a unit, and stands for this many nanoseconds.
pub spec fn means(text: [u8], nanos: Int) -> Bool {
  2 <= text.size <= 7
    and (every digit in text[..text.size - 1] { '0' <= digit <= '9' })
    and parsed_int(text[..text.size - 1]) is some(count)
    and match text[text.size - 1] {
      's' => nanos == count * 1_000_000_000
      'm' => nanos == count * 1_000_000_000 * 60
      'h' => nanos == count * 1_000_000_000 * 60 * 60
      'd' => nanos == count * 1_000_000_000 * 60 * 60 * 24
      else => false
    }
}

// Reads a span such as 90m or 7d.
pub fn parse(text: [u8]) -> Span? {
  claim if result is some(span) { means(text, span) }

  seconds = try seconds_in(try text.last())
  digits = text[..text.size - 1]
  if digits.size > 6 or not digits.all(digit => digit.is_digit()) { return none }
  i128(try digits.to_int()) * seconds * 1_000_000_000
}
