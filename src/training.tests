import ./fakes { expired_part, sample_file, sample_part, visits_part }

test "every label is written, and one with no feature is marked" {
  expect to_csv(sample_file(), [sample_part(none, ["x", "y"])]) == """
    entity,time,feature_status,feature_time,x,y
    bob,1,missing,,,
    "a,""n""\",7,found,1970-01-01T00:00:00.000000005Z,"a,""n""@5",
    "c
    y",0,missing,,,

    """
}

test "each table has its own columns, in the order given" {
  expect to_csv(sample_file(), [visits_part(), sample_part("a", ["x", "y"])]) == """
    entity,time,visits__feature_status,visits__feature_time,visits__x,a__feature_status,a__feature_time,a__x,a__y
    bob,1,found,1970-01-01T00:00:00Z,9,missing,,,
    "a,""n""\",7,missing,,,found,1970-01-01T00:00:00.000000005Z,"a,""n""@5",
    "c
    y",0,missing,,,missing,,,

    """
}

test "an expired row has its stamp written, and no values" {
  expect to_csv(sample_file(), [expired_part()])
    .ends_with("y\",0,expired,1969-12-31T23:59:59.999999999Z,,\n")
}

fn header_only(columns: [Text], joined: [Joined]) -> Text {
  file = LabelFile { columns, labels: [], ends_in_line_feed: true }
  to_csv(file, joined.map(whole => Joined { ..whole, features: [] }))
}

test "a column name can't be used twice" {
  expect header_only(["entity", "time", "x"], [sample_part(none, ["x"])]) fails ColumnClash {
    name: "x",
  }

  expect header_only(
    ["entity", "time", "feature_time"],
    [sample_part(none, [])],
  ) fails ColumnClash { name: "feature_time" }

  expect header_only(
    ["entity", "time"],
    [sample_part(none, ["feature_status"])],
  ) fails ColumnClash { name: "feature_status" }
}

test "a table's prefix can make a clash, or avoid one" {
  expect header_only(["time", "a__x"], [sample_part("a", ["x"])]) fails ColumnClash { name: "a__x" }
  expect header_only(
    ["time"],
    [sample_part("a", ["b__x"]), sample_part("a__b", ["x"])],
  ) fails ColumnClash { name: "a__b__x" }

  expect header_only(["time", "feature_time", "x"], [sample_part("a", ["x"])])
    == "time,feature_time,x,a__feature_status,a__feature_time,a__x\n"
}

test "a row with too few or too many values is noticed" {
  expect not sample_part(none, ["x"]).has_right_widths()
  expect sample_part(none, ["x", "y"]).has_right_widths()
  expect not sample_part(none, ["x", "y", "z"]).has_right_widths()
}
