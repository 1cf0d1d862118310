#!/usr/bin/env python3
"""Runs the built program on inputs that are large in one way, and checks that none of them is slow."""
import unittest

from support import bridge, read, start_with

HEADER = ["entity", "time", "spend"]
TIME = "2026-03-01T00:00:00Z"

# Each run takes a few seconds at most. Work that grew with the square of the size would take minutes.
SIZE = 200_000
TIME_LIMIT = 45


def nth_time(number):
    return f"2026-03-01T00:00:00.{number:06}1Z"


def as_text(rows):
    return "".join(",".join(row) + "\n" for row in rows)


class Shapes(unittest.TestCase):
    def report_in_time(self, options=""):
        result = bridge(options, timeout=TIME_LIMIT)
        self.assertEqual(result.exit_code, 0, result.errors)
        return result.printed

    def assert_joined(self, snapshots, labels, expected, other_files=()):
        start_with({
            **{f"s/{number}.csv": as_text(rows) for number, rows in enumerate(snapshots)},
            **{f"s/{name}": "" for name in other_files},
            "l.csv": as_text(labels),
        })
        self.assertEqual(self.report_in_time().count("warning: "), len(other_files))
        rows = [line.split(",") for line in read("o.csv").splitlines()]
        self.assertTrue(rows[1:] == expected, "the rows are wrong")  # A diff would be too slow.

    def assert_each_row_is_found(self, snapshots, rows):
        labels = [["entity", "time"], *([entity, time] for entity, time, _ in rows)]
        self.assert_joined(snapshots, labels, [[entity, time, "found", time, spend] for entity, time, spend in rows])

    def test_many_features(self):
        names = [f"f{number:06}" for number in range(SIZE)]
        snapshots = [[["entity", "time", *order], ["ann", TIME, *order]] for order in (names, names[::-1])]
        self.assert_joined(snapshots, [["entity", "time"], ["ann", TIME]], [["ann", TIME, "found", TIME, *names]])

    def test_many_label_columns(self):
        names = [f"c{number:06}" for number in range(SIZE)]
        labels = [[*names, "entity", "time"], [*names, "ann", TIME]]
        self.assert_joined([[HEADER, ["ann", TIME, "1"]]], labels, [[*labels[1], "found", TIME, "1"]])

    def test_many_entities(self):
        rows = [[f"e{number:06}", TIME, str(number)] for number in reversed(range(SIZE))]
        self.assert_each_row_is_found([[HEADER, *rows]], rows)

    def test_one_long_history(self):
        rows = [["ann", nth_time(number), str(number)] for number in reversed(range(SIZE))]
        self.assert_each_row_is_found([[HEADER, *rows]], rows)

    def test_many_snapshots(self):
        rows = [["ann", nth_time(number), str(number)] for number in range(SIZE // 10)]  # Files cost more.
        self.assert_each_row_is_found([[HEADER, row] for row in rows], rows)

    def test_many_files_that_are_not_read(self):
        archives = [f"{number}.csv.gz" for number in range(SIZE // 10)]
        self.assert_joined([[HEADER]] * len(archives), [["entity", "time"]], [], archives)

    def test_many_missing_labels(self):
        labels = [["bob", TIME]] * SIZE
        self.assert_joined([[HEADER]], [["entity", "time"], *labels], [["bob", TIME, "missing", "", ""]] * SIZE)

    def test_many_tables(self):
        names = [f"t{number}" for number in range(SIZE // 40)]  # Each has a folder, and three options.
        snapshots = {f"s/{name}/1.csv": as_text([HEADER, ["ann", TIME, name]]) for name in names}
        start_with({**snapshots, "l.csv": f"entity,time\nann,{TIME}\n"})

        report = self.report_in_time(" ".join(f"--table={name} --delay={name}=0s --max-age={name}=1d" for name in names))
        self.assertTrue(report == "".join(f"{name}: 1 label: 1 found, 0 missing, 0 expired\n" for name in names))
        row = read("o.csv").splitlines()[1]
        self.assertTrue(row == f"ann,{TIME}" + "".join(f",found,{TIME},{name}" for name in names))


unittest.main()
