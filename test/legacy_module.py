#!/usr/bin/env python3
"""Tests the Python module by itself, with no bridge in front of it."""
import itertools
import pathlib
import sys
import tempfile
import unittest

sys.dont_write_bytecode = True
sys.path.insert(0, str(pathlib.Path(__file__).resolve().parent.parent / "legacy"))
from feature_server import FeatureServer, SnapshotError, parse_time

HEADER = "entity,time,spend\n"
T1, T2, T3 = (f"1970-01-01T00:00:00.00000000{n}Z" for n in (1, 2, 3))


def load(files):
    with tempfile.TemporaryDirectory() as folder:
        for name, contents in files.items():
            pathlib.Path(folder, name).write_bytes(contents.encode(errors="surrogateescape"))
        return FeatureServer(folder)


def rows(files, **requests):
    return list(load(files).rows_as_of(requests))


class Times(unittest.TestCase):
    def test_every_nanosecond_is_kept(self):
        self.assertEqual(parse_time("1970-01-01T00:00:01.000000001Z"), 1_000_000_001)
        self.assertEqual(parse_time("1969-12-31T23:59:59.9Z"), -100_000_000)

    def test_one_instant_has_many_spellings(self):
        for text in ["1970-01-01 00:01:00.000z", "1970-01-01T01:01:00+01", "1969-12-31t18:31:00-0530"]:
            self.assertEqual(parse_time(text), 60 * 10**9, text)

    def test_a_time_that_would_have_to_be_guessed_or_rounded_is_refused(self):
        for text in [
            "",
            "2026-03-01",
            "2026-03-01T09:30:00",
            "2026-02-30T09:30:00Z",
            "2026-03-01T24:00:00Z",
            "2026-03-01T09:30:00+24:00",
            "2026-03-01T09:30:00+01:60",
            "2026-03-01T09:30:00.0000000001Z",
            "2016-12-31T23:59:60Z",
        ]:
            self.assertIsNone(parse_time(text), text)


class Serving(unittest.TestCase):
    def test_rows_are_sorted_and_end_at_the_requested_time(self):
        files = {"1.csv": f"{HEADER}b,{T3},b3\nb,{T2},b2\nc,{T1},c1\n", "2.csv": f"{HEADER}b,{T1},b1\na,{T3},a3\n"}
        self.assertEqual(rows(files, b=2, a=3, nobody=3), [("a", 3, ("a3",)), ("b", 1, ("b1",)), ("b", 2, ("b2",))])

    def test_columns_are_found_by_name(self):
        files = {"1.csv": f"entity,time,x,y\na,{T1},x1,y1\n", "2.CSV": f"\ufeffy,time,x,entity\r\n\r\ny2,{T2},x2,a\r\n"}
        self.assertEqual(load(files).feature_names, ["x", "y"])
        self.assertEqual(rows(files, a=2), [("a", 1, ("x1", "y1")), ("a", 2, ("x2", "y2"))])

    def test_a_repeated_row_is_served_once(self):
        snapshot = f"{HEADER}a,{T1},5\n"
        self.assertEqual(rows({"1.csv": snapshot, "2.csv": snapshot}, a=1), [("a", 1, ("5",))])

    def test_other_files_are_ignored(self):
        self.assertEqual(rows({"1.csv": HEADER, ".2.csv": "junk", "notes.txt": "junk"}, a=1), [])

    def test_a_snapshot_that_grows_is_refused_during_the_load_and_judged_by_what_was_read_after_it(self):
        for start, rest, ends_in_line_feed in [(f"a,{T1},12", "0.50\n", False), (f"a,{T1},12\n", "b,19", True)]:

            class Overtaken(FeatureServer):
                def _load_rows(self, rows, rows_by_entity):
                    super()._load_rows(rows, rows_by_entity)
                    path.write_text(HEADER + start + rest)

            with self.subTest(start), tempfile.TemporaryDirectory() as folder:
                path = pathlib.Path(folder, "1.csv")
                path.write_text(HEADER + start)
                server = FeatureServer(folder)
                self.assertRaisesRegex(SnapshotError, "1.csv: it changed", Overtaken, folder)
                self.assertEqual(list(server.rows_as_of({"a": 1})), [("a", 1, ("12",))])
                [snapshot] = server.snapshots
                self.assertEqual((snapshot.name, snapshot.ends_in_line_feed), ("1.csv", ends_in_line_feed))

    def test_a_cell_can_be_long(self):
        cell = "9" * 200_000
        self.assertEqual(rows({"1.csv": f"{HEADER}a,{T1},{cell}\n"}, a=1), [("a", 1, (cell,))])


class Refusals(unittest.TestCase):
    def test_a_bad_snapshot_is_refused_with_its_name_and_line(self):
        for contents, message in [
            ("", "line 1: there's no column named entity"),
            ("entity,spend\n", "line 1: there's no column named time"),
            ("entity,time,spend,spend\n", "line 1: two columns have the same name"),
            ("entity,time,visits\n", "line 1: its features are ['visits'], but earlier snapshots have ['spend']"),
            (f"{HEADER}\na,{T2}\n", "line 3: expected 3 cells, but found 2"),
            (f"{HEADER},{T2},5\n", "line 2: the entity is empty"),
            (f"{HEADER}a,noon,5\n", "line 2: expected a time such as 2026-03-01T09:30:00Z"),
            (f"{HEADER}a,{T1},6\n", f"line 2: 'a' already has different values at {T1}"),
            (f'{HEADER}a,{T2},"5\n', "line 2: unexpected end of data"),
            (f'{HEADER}a,{T2},"5\n' + f"b,{T2},5\n" * 1000, "line 2: unexpected end of data"),
            (f"{HEADER}a,{T2},\udcff\n", "it isn't UTF-8"),
        ]:
            with self.subTest(message), self.assertRaises(SnapshotError) as caught:
                load({"1.csv": f"{HEADER}a,{T1},5\n", "2.csv": contents})
            self.assertEqual(str(caught.exception).partition("2.csv: ")[2], message)

    def test_the_line_is_where_the_bad_row_starts(self):
        neighbors = ["", "\n\n", f"b,{T1},5\n", f'c,{T1},"5\n\n6"\n\n']
        cells = ["5", '"5\n6\n7"']
        starts = [f",{T1},", "a,noon,", f"a,{T1},5,", f"first,{T1},", f'a,{T1},"x"y']
        bad_rows = [start + cell for start in starts for cell in cells] + [f'a,{T1},"5']
        for before, bad_row, after, ending in itertools.product(neighbors, bad_rows, neighbors, ["\n", "\r\n"]):
            good_part = f"{HEADER}first,{T1},1\n{before}"
            contents = f"{good_part}{bad_row}\n{after}".replace("\n", ending)
            line = good_part.count("\n") + 1
            with self.subTest(contents):
                self.assertRaisesRegex(SnapshotError, f"1.csv: line {line}: ", load, {"1.csv": contents})

    def test_a_folder_without_snapshots_is_refused(self):
        self.assertRaisesRegex(SnapshotError, "no .csv files", load, {"notes.txt": ""})
        self.assertRaisesRegex(SnapshotError, "No such file", FeatureServer, "no-such-folder")


unittest.main()
