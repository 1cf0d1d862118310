import ./fakes { label, row }
import ./instants { Instant }
import ./spans { Span }

fn feature_for(entity: Str, time: Instant, table: Table = Table {}) -> Feature {
  rows = [row("ann", 10), row("ann", 20), row("cy", 5)]
  point_in_time([label(entity, time)], rows, table)[0]
}

test "a label gets the latest row at or before its time" {
  expect feature_for("ann", 10) == :found(row("ann", 10))
  expect feature_for("ann", 19) == :found(row("ann", 10))
  expect feature_for("ann", 20) == :found(row("ann", 20))
  expect feature_for("ann", 1_000_000_000_000_000_000) == :found(row("ann", 20))
}

test "a label doesn't get a later row, or a neighbor's" {
  expect feature_for("ann", 9) is :missing
  expect feature_for("cy", 4) is :missing
  expect feature_for(each("al", "bob", "dee"), 99) is :missing
}

test "labels keep their order and their repeats, even with no rows" {
  events = [label("bob", 2), label("ann", 1), label("bob", 2)]
  expect point_in_time(events, [], Table {}) == [:missing, :missing, :missing]
  expect point_in_time(events, [row("ann", 0), row("bob", 0)], Table {})
    == [:found(row("bob", 0)), :found(row("ann", 0)), :found(row("bob", 0))]
}

test "a row is known from its stamp plus the delay" {
  table = Table { delay: 3 }
  expect feature_for("ann", 12, table) is :missing
  expect feature_for("ann", each(13, 22), table) == :found(row("ann", 10))
  expect feature_for("ann", 23, table) == :found(row("ann", 20))
  expect feature_for("cy", 7, table) is :missing
}

test "the longest delay can reach back past the first instant" {
  first = instants.parse("0000-01-01T00:00:00Z") else panic("that's a time")
  table = Table { delay: spans.parse("999999d") else panic("that's a span") }
  events = [label("ann", first), label("ann", first + table.delay)]
  expect point_in_time(events, [row("ann", first)], table) == [:missing, :found(row("ann", first))]
}

test "a row expires by its stamp, even if a newer one is on its way" {
  table = Table { delay: 3, max_age: 5 }
  expect feature_for("ann", 15, table) == :found(row("ann", 10))
  expect feature_for("ann", each(16, 22), table) == :expired(10)
  expect feature_for("ann", 23, table) == :found(row("ann", 20))
}

test "a maximum age that equals the delay leaves one instant" {
  span: Span = each(0, 3)
  table = Table { delay: span, max_age: span }
  expect feature_for("cy", 4 + span, table) == :missing
  expect feature_for("cy", 5 + span, table) == :found(row("cy", 5))
  expect feature_for("cy", 6 + span, table) == :expired(5)
}
