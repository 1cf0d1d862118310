import ./fakes { expired_part, sample_file, sample_part, visits_part }

test "the report has one line for each label with no feature" {
  expect whole(sample_file().labels, [sample_part(none, ["x", "y"])], []) == """
    line 2: no feature for bob at or before 1970-01-01T00:00:00.000000001Z
    line 2: no feature for c\u{fffd}y at or before 1970-01-01T00:00:00Z
    3 labels: 1 found, 2 missing

    """

  expect whole([], [Joined { ..sample_part(none, []), features: [] }], [])
    == "0 labels: 0 found, 0 missing\n"
}

test "the report goes by label, and then by table" {
  expect whole(sample_file().labels, [visits_part(), sample_part("a", ["x", "y"])], []) == """
    a: line 2: no feature for bob at or before 1970-01-01T00:00:00.000000001Z
    visits: line 2: no feature for a,"n" at or before 1970-01-01T00:00:00.000000007Z
    visits: line 2: no feature for c\u{fffd}y at or before 1970-01-01T00:00:00Z
    a: line 2: no feature for c\u{fffd}y at or before 1970-01-01T00:00:00Z
    visits: 3 labels: 1 found, 2 missing
    a: 3 labels: 1 found, 2 missing

    """
}

test "the summary has the warnings and the counts, and no line about a label" {
  joined = [visits_part(), sample_part("warning", ["x", "y"])]
  noticed = [Warning { name: copy "notes.txt".bytes, problem: :not_read }]
  expect summary(joined, noticed) == """
    warning: notes.txt is in the snapshot folder, but wasn't read
    visits: 3 labels: 1 found, 2 missing
    warning: 3 labels: 1 found, 2 missing

    """

  expect whole(sample_file().labels, joined, noticed).ends_with(summary(joined, noticed))
}

test "an expired row has its stamp reported" {
  expect whole(sample_file().labels, [expired_part()], []).lines()[2..] == [
    "line 2: expired feature for c\u{fffd}y, stamped 1969-12-31T23:59:59.999999999Z",
    "3 labels: 0 found, 2 missing, 1 expired",
  ]
}
