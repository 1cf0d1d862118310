import ./fakes { label, row }
import ./features { Row }

fn sample() -> LabelFile {
  events = [label("bob", 1), label("a,\"n\"", 7), label("c\ny", 0)]
  LabelFile { columns: ["entity", "time"], labels: events, ends_in_line_feed: true }
}

// A table that has one row, for the sample's second label.
fn part(name: Text?, feature_names: [Text]) -> Joined {
  features = join.point_in_time(sample().labels, [row("a,\"n\"", 5)], Table {})
  Joined { table: Table { name }, feature_names, features, snapshots: [] }
}

// A table that has one row, for the sample's first label.
fn visits() -> Joined {
  features =
    join.point_in_time(sample().labels, [Row { entity: "bob", time: 0, values: ["9"] }], Table {})
  Joined { table: Table { name: "visits" }, feature_names: ["x"], features, snapshots: [] }
}

test "every label is written, and one with no feature is marked" {
  expect to_csv(sample(), [part(none, ["x", "y"])]) == """
    entity,time,feature_status,feature_time,x,y
    bob,1,missing,,,
    "a,""n""\",7,found,1970-01-01T00:00:00.000000005Z,"a,""n""@5",
    "c
    y",0,missing,,,

    """
}

test "the report has one line for each label with no feature" {
  expect report(sample().labels, [part(none, ["x", "y"])], []) == """
    line 2: no feature for bob at or before 1970-01-01T00:00:00.000000001Z
    line 2: no feature for c\u{fffd}y at or before 1970-01-01T00:00:00Z
    3 labels: 1 found, 2 missing

    """

  expect report([], [Joined { ..part(none, []), features: [] }], [])
    == "0 labels: 0 found, 0 missing\n"
}

test "each table has its own columns, in the order given" {
  expect to_csv(sample(), [visits(), part("a", ["x", "y"])]) == """
    entity,time,visits__feature_status,visits__feature_time,visits__x,a__feature_status,a__feature_time,a__x,a__y
    bob,1,found,1970-01-01T00:00:00Z,9,missing,,,
    "a,""n""\",7,missing,,,found,1970-01-01T00:00:00.000000005Z,"a,""n""@5",
    "c
    y",0,missing,,,missing,,,

    """
}

test "the report goes by label, and then by table" {
  expect report(sample().labels, [visits(), part("a", ["x", "y"])], []) == """
    a: line 2: no feature for bob at or before 1970-01-01T00:00:00.000000001Z
    visits: line 2: no feature for a,"n" at or before 1970-01-01T00:00:00.000000007Z
    visits: line 2: no feature for c\u{fffd}y at or before 1970-01-01T00:00:00Z
    a: line 2: no feature for c\u{fffd}y at or before 1970-01-01T00:00:00Z
    visits: 3 labels: 1 found, 2 missing
    a: 3 labels: 1 found, 2 missing

    """
}

test "the summary has the warnings and the counts, and no line about a label" {
  joined = [visits(), part("warning", ["x", "y"])]
  noticed = [Warning { name: copy "notes.txt".bytes, problem: :not_read }]
  expect summary(joined, noticed) == """
    warning: notes.txt is in the snapshot folder, but wasn't read
    visits: 3 labels: 1 found, 2 missing
    warning: 3 labels: 1 found, 2 missing

    """

  expect report(sample().labels, joined, noticed).ends_with(summary(joined, noticed))
}

test "an expired row has its stamp written and reported, and no values" {
  stale = Joined {
    ..part(none, ["x", "y"]),
    table: Table { max_age: 0 },
    features: [:missing, :missing, :expired(-1)],
  }

  expect to_csv(sample(), [stale]).ends_with("y\",0,expired,1969-12-31T23:59:59.999999999Z,,\n")
  expect report(sample().labels, [stale], []).lines()[2..] == [
    "line 2: expired feature for c\u{fffd}y, stamped 1969-12-31T23:59:59.999999999Z",
    "3 labels: 0 found, 2 missing, 1 expired",
  ]
}

fn header_only(columns: [Text], joined: [Joined]) -> Text {
  file = LabelFile { columns, labels: [], ends_in_line_feed: true }
  to_csv(file, joined.map(whole => Joined { ..whole, features: [] }))
}

test "a column name can't be used twice" {
  expect header_only(["entity", "time", "x"], [part(none, ["x"])]) fails ColumnClash { name: "x" }
  expect header_only(["entity", "time", "feature_time"], [part(none, [])]) fails ColumnClash {
    name: "feature_time",
  }

  expect header_only(["entity", "time"], [part(none, ["feature_status"])]) fails ColumnClash {
    name: "feature_status",
  }
}

test "a table's prefix can make a clash, or avoid one" {
  expect header_only(["time", "a__x"], [part("a", ["x"])]) fails ColumnClash { name: "a__x" }
  expect header_only(["time"], [part("a", ["b__x"]), part("a__b", ["x"])]) fails ColumnClash {
    name: "a__b__x",
  }

  expect header_only(["time", "feature_time", "x"], [part("a", ["x"])])
    == "time,feature_time,x,a__feature_status,a__feature_time,a__x\n"
}

test "a row with too few or too many values is noticed" {
  expect not part(none, ["x"]).has_right_widths()
  expect part(none, ["x", "y"]).has_right_widths()
  expect not part(none, ["x", "y", "z"]).has_right_widths()
}
