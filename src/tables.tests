test "a name has only ASCII letters, digits, _ and -" {
  expect is_name(each("orders", "-", "_", "Az-09_"))
  expect not is_name(each("", ".", "..", "../private", "a/b", "a.b", "a b", "a=b", "a\n", "é"))
}

test "the tables are in the order given, and with none, the folder is the table" {
  expect choose(["b", "a", "B"], [], []).map(table => table.name) == ["b", "a", "B"]
  expect choose([], [], []) == [Table {}]
}

test "a table can't be given twice" {
  expect choose(["a", "b", "a"], [], []) fails BadOptions { message: "--table a was given twice" }
}

fn delays_of(names: [Name], delays: [Text]) -> List<Span> {
  choose(names, delays, []).map(table => table.delay / 1_000_000_000)
}

test "a table's own delay wins over the one for all, whichever comes first" {
  expect delays_of([], ["2m"]) == [120]
  expect delays_of(["a", "b"], ["b=5s"]) == [0, 5]
  expect delays_of(["a", "b"], ["a=0s", "2m"]) == [0, 120]
  expect delays_of(["a", "b"], ["2m", "a=0s"]) == [0, 120]
}

test "a table can be named like a span" { expect delays_of(["1s", "b"], ["1s=2s", "1s"]) == [2, 1] }

test "a maximum age can't be less than the delay of a table that it applies to" {
  expect choose([], ["1h"], ["3599s"]) fails BadOptions { .. }
  expect choose(["a", "b"], ["b=1h"], ["3599s"]) fails BadOptions { .. }
  expect choose(["a", "b"], ["1h"], ["b=3599s"]) fails BadOptions { .. }
  expect choose([], ["1h"], ["3600s"]).size == 1
  expect choose(["a", "b"], ["a=1h"], ["b=1s"]).size == 2
  expect choose(["a", "b"], ["1h", "a=0s"], ["1s", "b=1h"]).size == 2
}
