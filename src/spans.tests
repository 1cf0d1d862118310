const second: Span = 1_000_000_000

test "a span is one to six digits and then a unit" {
  expect parse("0s") == 0
  expect parse("000007s") == 7 * second
  expect parse("90m") == 5_400 * second
  expect parse("6h") == 21_600 * second
  expect parse("1d") == parse("24h")
  expect parse("999999d") == 86_399_913_600 * second
}

test "nothing else is a span" {
  expect parse(each("", "s", "6", "1000000s", "0000001s", "6H", "6w", "6ms", "1h30m")) is none
  expect parse(each("+6h", "-6h", "-0s", "1.5h", "1_0s", " 6h", "6 h", "6h ", "\u{663}h")) is none
}
