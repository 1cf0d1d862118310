import ./fakes { label, row }

fn sample() -> List<Example> {
  join.point_in_time([label("bob", 1), label("a,\"n\"", 7), label("c\ny", 0)], [row("a,\"n\"", 5)])
}

test "every label is written, and one with no feature is marked" {
  expect Layout(["entity", "time"], ["x", "y"]).to_csv(sample()) == """
    entity,time,feature_status,feature_time,x,y
    bob,1,missing,,,
    "a,""n""\",7,found,1970-01-01T00:00:00.000000005Z,"a,""n""@5",
    "c
    y",0,missing,,,

    """
}

test "the report has one line for each label with no feature" {
  expect report(sample(), []) == """
    line 2: no feature for bob at or before 1970-01-01T00:00:00.000000001Z
    line 2: no feature for c\u{fffd}y at or before 1970-01-01T00:00:00Z
    3 labels: 1 found, 2 missing

    """

  expect report([], []) == "0 labels: 0 found, 0 missing\n"
}

test "a column name can't be used twice" {
  expect Layout(["entity", "time", "x"], ["x"]) fails ColumnClash { name: "x" }
  expect Layout(["entity", "time", "feature_time"], []) fails ColumnClash { name: "feature_time" }
  expect Layout(["entity", "time"], ["feature_status"]) fails ColumnClash { name: "feature_status" }
}

test "a row with too few or too many values is refused" {
  expect Layout(["entity", "time"], ["x"]).to_csv(sample()) fails WrongWidth {}
  expect Layout(["entity", "time"], ["x", "y", "z"]).to_csv(sample()) fails WrongWidth {}
}
