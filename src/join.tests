import ./fakes { label, row }
import ./instants { Instant }

fn feature_for(entity: Str, time: Instant) -> Row? {
  rows = [row("ann", 10), row("ann", 20), row("cy", 5)]
  point_in_time([label(entity, time)], rows)[0]
}

test "a label gets the latest row at or before its time" {
  expect feature_for("ann", 10) == row("ann", 10)
  expect feature_for("ann", 19) == row("ann", 10)
  expect feature_for("ann", 20) == row("ann", 20)
  expect feature_for("ann", 1_000_000_000_000_000_000) == row("ann", 20)
}

test "a label doesn't get a later row, or a neighbor's" {
  expect feature_for("ann", 9) is none
  expect feature_for("cy", 4) is none
  expect feature_for(each("al", "bob", "dee"), 99) is none
}

test "labels keep their order and their repeats, even with no rows" {
  events = [label("bob", 2), label("ann", 1), label("bob", 2)]
  expect point_in_time(events, []) == [none, none, none]
  expect point_in_time(events, [row("ann", 0), row("bob", 0)])
    == [row("bob", 0), row("ann", 0), row("bob", 0)]
}
