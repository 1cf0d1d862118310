test "a time keeps every nanosecond" {
  expect parse("1970-01-01T00:00:00Z") == 0
  expect parse("1970-01-01T00:00:01.000000001Z") == 1_000_000_001
  expect parse("1969-12-31T23:59:59.999999999Z") == -1
}

test "one instant has many spellings" {
  text = each(
    "1970-01-01T00:01:00Z",
    "1970-01-01 00:01:00.000z",
    "1970-01-01T01:01:00+01:00",
    "1970-01-01T01:01:00+01",
    "1969-12-31T18:31:00-0530",
  )

  expect parse(text) == 60_000_000_000
}

test "a time that would have to be guessed or rounded is refused" {
  text = each(
    "",
    "2026-03-01",
    "2026-03-01T09:30:00",
    "2026-02-30T09:30:00Z",
    "2026-03-01T09:30:00.0000000001Z",
    "2016-12-31T23:59:60Z",
    "2017-01-01T00:59:60.5+01:00",
  )

  expect parse(text) is none
}

test "the first and last instants can be written" {
  text = each("0000-01-01T00:00:00Z", "9999-12-31T23:59:59.999999999Z")
  expect parse(text).map(instant => format_utc(instant)) == text
}

test "what's written reads back" (instant: Instant) { expect parse(format_utc(instant)) == instant }
