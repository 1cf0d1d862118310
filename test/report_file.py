#!/usr/bin/env python3
"""Runs the built program with --report, and checks what it saves, what it prints and what it leaves alone.

refused_outputs.py has the paths that it can't be given.
"""
import os
import unittest

from support import BridgeTest, all_files, bridge, read, start_with, write

SNAPSHOT = "entity,time,n\nann,2026-03-01T00:00:00Z,3\nbob,2026-03-04T00:00:00Z,1\n"
LABELS = "entity,time\nann,2026-03-02T00:00:00Z\ncy,2026-03-05T12:00:00Z\n"
MISSING = "line 3: no feature for cy at or before 2026-03-05T12:00:00Z\n"
COUNTS = "2 labels: 1 found, 1 missing\n"


class Case(BridgeTest):
    def setUp(self):
        start_with({"s/a.csv": SNAPSHOT, "l.csv": LABELS})


class Saved(Case):
    def assert_summary(self, options, summary, report="r.txt"):
        """The report file is the only difference on disk from a run without it, and holds what that run prints."""
        self.assertEqual(bridge(f"--report {report} {options}"), (0, summary, ""))
        files = all_files()
        os.remove("o.csv")
        self.assertEqual(bridge(options), (0, read(report), ""))
        self.assertEqual(all_files(), files)

    def test_only_the_warnings_and_counts_are_printed(self):
        write({"s/notes.txt": "x\n"})
        summary = "warning: notes.txt is in the snapshot folder, but wasn't read\n" + COUNTS
        self.assert_summary("", summary)
        self.assertEqual(read("r.txt"), MISSING + summary)

    def test_an_old_report_is_replaced_even_if_nothing_is_missing(self):
        write({
            "l.csv": "entity,time\nbob,2026-03-04T00:00:00Z\n",
            "logs/r.txt": "last night's report, which was longer than this one will be\n",
        })
        self.assert_summary("", "1 label: 1 found, 0 missing\n", "logs/r.txt")

    def test_several_tables_with_a_delay_and_a_maximum_age(self):
        start_with({
            "s/orders/a.csv": "entity,time,n\nann,2026-03-08T00:00:00Z,4\nbob,2026-03-01T00:00:00Z,1\n",
            "s/orders/old.csv.gz": "x",
            "s/visits/a.csv": "entity,time,n\nann,2026-03-09T23:00:00Z,2\nbob,2026-03-09T00:00:00Z,7",
            "l.csv": "entity,time\nann,2026-03-10T00:00:00Z\nbob,2026-03-10T00:00:00Z",
        })
        self.assert_summary(
            "--table orders --table visits --max-age orders=7d --delay visits=6h",
            "warning: the labels file has no final line break, so it may be cut short\n"
            "warning: orders/old.csv.gz is in the snapshot folder, but wasn't read\n"
            "warning: visits/a.csv has no final line break, so it may be cut short\n"
            "orders: 2 labels: 1 found, 0 missing, 1 expired\n"
            "visits: 2 labels: 1 found, 1 missing\n",
        )

    def test_a_table_named_warning_does_not_get_its_labels_printed(self):
        start_with({"s/warning/a.csv": SNAPSHOT, "l.csv": LABELS})
        self.assert_summary("--table warning", f"warning: {COUNTS}")

    def test_no_labels(self):
        write({"l.csv": "entity,time\n"})
        self.assert_summary("--max-age 1d", "0 labels: 0 found, 0 missing, 0 expired\n")

    def test_it_can_be_a_link_or_share_the_training_file_s_name(self):
        os.mkdir("logs")
        os.symlink("logs/new.txt", "link.txt")
        for report in ["link.txt", "logs/o.csv", "o.csv.txt", "logs/./r.txt", os.path.abspath("s.txt")]:
            with self.subTest(report):
                self.assert_summary("", COUNTS, report)
        self.assertEqual(read("logs/new.txt"), MISSING + COUNTS)

    def test_it_can_be_thrown_away(self):
        for out in ["o.csv", os.devnull]:
            self.assertEqual(bridge(f"--report {os.devnull}", out=out), (0, COUNTS, ""))


class Failures(Case):
    def test_a_bad_option_or_input_neither_creates_nor_changes_it(self):
        for old_report in [{}, {"r.txt": "old"}]:
            start_with({"s/a.csv": SNAPSHOT, "l.csv": LABELS, **old_report})
            self.assert_refused("--report r.txt --delay 2h --max-age 1h", 2, "--max-age is less than --delay (see --help)")
            self.assert_refused("--report r.txt --table t", 1, "t: s/t: No such file or directory")
            self.assert_refused("--report r.txt", 1, "nowhere/o.csv: no such file or folder", out="nowhere/o.csv")
            write({"l.csv": "entity,time\nann,yesterday\n"})
            self.assert_refused("--report r.txt", 1, "l.csv: line 2: expected a time such as 2026-03-01T09:30:00Z")

    def test_if_it_cannot_be_saved_nothing_is_printed_and_the_training_file_stays(self):
        os.mkdir("folder")
        os.symlink("folder", "link")
        for report, reason in [
            ("nowhere/report.txt", "no such file or folder"),
            ("folder", "it's a folder"),
            ("link", "it's a folder"),
            ("/dev/full", "the disk is full"),
        ]:
            with self.subTest(report):
                write({"o.csv": "old"})
                self.assertEqual(bridge(f"--report {report}"), (1, "", f"bridge: {report}: {reason}\n"))
                self.assertTrue(read("o.csv").endswith("cy,2026-03-05T12:00:00Z,missing,,\n"))

    def test_it_stays_if_the_summary_cannot_be_printed(self):
        with open("/dev/full", "w") as full:
            self.assertEqual(bridge("--report r.txt", stdout=full).exit_code, 1)
        self.assertEqual(read("r.txt"), MISSING + COUNTS)


unittest.main()
