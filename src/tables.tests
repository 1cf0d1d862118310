test "a name has only ASCII letters, digits, _ and -" {
  expect is_name(each("orders", "-", "_", "Az-09_"))
  expect not is_name(each("", ".", "..", "../private", "a/b", "a.b", "a b", "a=b", "a\n", "é"))
}

test "the tables are in the order given, and with none, the folder is the table" {
  expect choose(["b", "a", "B"]).map(table => table.name) == ["b", "a", "B"]
  expect choose([]) == [Table {}]
}

test "a table can't be given twice" {
  expect choose(["a", "b", "a"]) fails BadOptions { message: "--table a was given twice" }
}
