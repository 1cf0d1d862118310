#!/usr/bin/env python3
"""Runs the built program on a snapshot folder that has several tables, and checks all that it writes."""
import os
import unittest

from support import BridgeTest, bridge, read, start_with, write

ORDERS = "entity,time,n\nann,2026-03-01T00:00:00Z,3\nann,2026-03-08T00:00:00Z,4\nbob,2026-03-01T00:00:00Z,1\n"
VISITS = "entity,time,n\nann,2026-03-09T23:00:00Z,2\nbob,2026-03-09T00:00:00Z,7\nbob,2026-03-10T00:00:00Z,8\n"
LABELS = "entity,time\nann,2026-03-10T00:00:00Z\nbob,2026-03-10T00:00:00Z\n"


class Case(BridgeTest):
    def setUp(self):
        start_with({"s/orders/a.csv": ORDERS, "s/visits/a.csv": VISITS, "l.csv": LABELS})

    def assert_report(self, options, *lines):
        self.assertEqual(bridge(options), (0, "".join(f"{line}\n" for line in lines), ""))

    def assert_saved(self, *lines):
        self.assertEqual(read("o.csv"), "".join(f"{line}\n" for line in lines))


class Tables(Case):
    def test_the_folders_warnings_go_together(self):
        write({
            "s/orders/old.csv.gz": "compressed",
            "s/orders/.tmp.csv": "half a",
            "s/orders/parts/p.csv": ORDERS,
            "s/orders-2025/a.csv": ORDERS,
            "s/top.csv": "not read",
            "s/.git/x": "",
            "s/visits/a.csv": VISITS.rstrip(),
            "l.csv": "entity,time\nann,2026-03-10T00:00:00Z",
        })
        self.assert_report(
            "--table visits --table orders",
            "warning: the labels file has no final line break, so it may be cut short",
            "warning: orders-2025 is in the snapshot folder, but wasn't read",
            "warning: orders/old.csv.gz is in the snapshot folder, but wasn't read",
            "warning: orders/parts is in the snapshot folder, but wasn't read",
            "warning: top.csv is in the snapshot folder, but wasn't read",
            "warning: visits/a.csv has no final line break, so it may be cut short",
            "visits: 1 label: 1 found, 0 missing",
            "orders: 1 label: 1 found, 0 missing",
        )
        self.assert_saved(
            "entity,time,visits__feature_status,visits__feature_time,visits__n,orders__feature_status,orders__feature_time,orders__n",
            "ann,2026-03-10T00:00:00Z,found,2026-03-09T23:00:00Z,2,found,2026-03-08T00:00:00Z,4",
        )

    def test_a_second_run_can_add_a_table_to_the_first_one_s_output(self):
        self.assertEqual(bridge("--table orders", out="first.csv").exit_code, 0)
        self.assertEqual(bridge("--table visits", labels="first.csv", out="second.csv").exit_code, 0)
        self.assertEqual(bridge("--table orders --table visits").exit_code, 0)
        self.assert_saved(*read("second.csv").splitlines())

    def test_a_table_can_be_a_link_inside_the_snapshot_folder(self):
        os.symlink("orders", "s/-near")
        os.symlink(os.path.realpath("s/visits"), "s/far")
        write({"s/visits/notes.txt": ""})
        self.assert_report(
            "--table=-near --table far",
            "warning: far/notes.txt is in the snapshot folder, but wasn't read",
            "warning: orders is in the snapshot folder, but wasn't read",
            "warning: visits is in the snapshot folder, but wasn't read",
            "-near: 2 labels: 2 found, 0 missing",
            "far: 2 labels: 2 found, 0 missing",
        )


class Schedules(Case):
    def test_a_delay_holds_back_only_its_own_table(self):
        self.assert_report(
            "--table orders --table visits --delay visits=6h",
            "visits: line 2: no feature for ann at or before 2026-03-10T00:00:00Z",
            "orders: 2 labels: 2 found, 0 missing",
            "visits: 2 labels: 1 found, 1 missing",
        )
        self.assert_saved(
            "entity,time,orders__feature_status,orders__feature_time,orders__n,visits__feature_status,visits__feature_time,visits__n",
            "ann,2026-03-10T00:00:00Z,found,2026-03-08T00:00:00Z,4,missing,,",
            "bob,2026-03-10T00:00:00Z,found,2026-03-01T00:00:00Z,1,found,2026-03-09T00:00:00Z,7",
        )

    def test_one_table_has_a_maximum_age_and_the_other_a_delay(self):
        self.assert_report(
            "--table orders --table visits --max-age orders=7d --delay visits=6h",
            "visits: line 2: no feature for ann at or before 2026-03-10T00:00:00Z",
            "orders: line 3: expired feature for bob, stamped 2026-03-01T00:00:00Z",
            "orders: 2 labels: 1 found, 0 missing, 1 expired",
            "visits: 2 labels: 1 found, 1 missing",
        )
        self.assert_saved(
            "entity,time,orders__feature_status,orders__feature_time,orders__n,visits__feature_status,visits__feature_time,visits__n",
            "ann,2026-03-10T00:00:00Z,found,2026-03-08T00:00:00Z,4,missing,,",
            "bob,2026-03-10T00:00:00Z,expired,2026-03-01T00:00:00Z,,found,2026-03-09T00:00:00Z,7",
        )

    def test_with_no_table_both_apply_to_the_folder_to_the_nanosecond(self):
        rows = [
            ("ann,2026-03-01T05:59:59.999999999Z", "missing,,"),
            ("ann,2026-03-01T07:00:00+01:00", "found,2026-03-01T00:00:00Z,3"),
            ("ann,2026-03-03T00:00:00Z", "found,2026-03-01T00:00:00Z,3"),
            ("ann,2026-03-03T00:00:00.000000001Z", "expired,2026-03-01T00:00:00Z,"),
            ("ann,2026-03-08T05:00:00Z", "expired,2026-03-01T00:00:00Z,"),
            ("ann,2026-03-08T06:00:00Z", "found,2026-03-08T00:00:00Z,4"),
        ]
        start_with({
            "s/a.csv": "entity,time,n\nann,2026-03-01T00:00:00Z,3\nann,2026-03-08T00:00:00Z,4\n",
            "l.csv": "entity,time\n" + "".join(f"{label}\n" for label, _ in rows),
        })
        self.assert_report(
            "--delay 6h --max-age 2d",
            "line 2: no feature for ann at or before 2026-03-01T05:59:59.999999999Z",
            "line 5: expired feature for ann, stamped 2026-03-01T00:00:00Z",
            "line 6: expired feature for ann, stamped 2026-03-01T00:00:00Z",
            "6 labels: 3 found, 1 missing, 2 expired",
        )
        self.assert_saved("entity,time,feature_status,feature_time,n", *map(",".join, rows))

    def test_a_table_s_own_spans_win_over_those_for_all(self):
        write({
            "s/visits/a.csv": "time,pages,entity,mins\n2026-03-09T23:00:00Z,2,ann,5\n2026-03-03T00:00:00+02:00,7,bob,9\n",
            "l.csv": "churned,entity,time\nno,ann,2026-03-10T00:00:00Z\nyes,cy,2026-03-10T00:00:00Z\nno,bob,2026-03-03T00:00:00Z\n",
        })
        self.assert_report(
            "--delay visits=0s --table visits --max-age 90m --table orders --delay 3d --max-age orders=30d",
            "visits: line 3: no feature for cy at or before 2026-03-10T00:00:00Z",
            "orders: line 3: no feature for cy at or before 2026-03-10T00:00:00Z",
            "visits: line 4: expired feature for bob, stamped 2026-03-02T22:00:00Z",
            "orders: line 4: no feature for bob at or before 2026-03-03T00:00:00Z",
            "visits: 3 labels: 1 found, 1 missing, 1 expired",
            "orders: 3 labels: 1 found, 2 missing, 0 expired",
        )
        self.assert_saved(
            "churned,entity,time,visits__feature_status,visits__feature_time,visits__pages,visits__mins,orders__feature_status,orders__feature_time,orders__n",
            "no,ann,2026-03-10T00:00:00Z,found,2026-03-09T23:00:00Z,2,5,found,2026-03-01T00:00:00Z,3",
            "yes,cy,2026-03-10T00:00:00Z,missing,,,,missing,,",
            "no,bob,2026-03-03T00:00:00Z,expired,2026-03-02T22:00:00Z,,,missing,,",
        )


class BadSchedules(Case):
    def test_a_bad_value_names_its_option(self):
        for option in ["--delay", "--max-age"]:
            form = "takes SPAN or NAME=SPAN, where NAME is a table and SPAN is one to six digits and then s, m, h or d"
            for value in ["", "6", "-6h", "1000000s", "orders", "orders=", "=6h", "a/b=6h", "orders=orders=6h"]:
                self.assert_refused(f"--table orders {option}={value}", 2, f"{option} {form} (see --help)")

            for options, problem in [
                (f"{option} 1h {option} 1h", "was given twice for all tables"),
                (f"--table orders {option} orders=1h {option} 1h {option} orders=2h", "was given twice for orders"),
                (f"{option} orders=1h", "names orders, which no --table gives"),
                (f"--table orders {option} Orders=1h", "names Orders, which no --table gives"),
            ]:
                self.assert_refused(options, 2, f"{option} {problem} (see --help)")

    def test_a_maximum_age_below_the_delay(self):
        message = "--max-age is less than --delay (see --help)"
        self.assert_refused("--table orders --table visits --delay 6h --max-age visits=359m", 2, f"visits: {message}")
        self.assert_refused("--delay 6h --max-age 359m", 2, message)


class BadTables(Case):
    def test_a_bad_name_or_a_repeat(self):
        write({"private/a.csv": ORDERS})
        for option in ["--table ../private", "--table=", "--table .", "--table orders/", "--table é"]:
            self.assert_refused(option, 2, "--table: a name has only ASCII letters, digits, _ and - (see --help)")
        self.assert_refused("--table a --table orders --table a", 2, "--table a was given twice (see --help)")

    def test_a_table_that_cannot_be_read_is_named(self):
        write({"s/file": ORDERS, "s/empty/.a.csv": ORDERS, "s/bad/a.csv": "entity,time\nann\n"})
        os.mkfifo("s/pipe")
        os.symlink("nothing", "s/broken")
        os.symlink("loop", "s/loop")
        for table, message in [
            ("refunds", "s/refunds: No such file or directory"),
            ("broken", "s/broken: No such file or directory"),
            ("loop", "s/loop: Too many levels of symbolic links"),
            ("file", "s/file: Not a directory"),
            ("pipe", "s/pipe: Not a directory"),
            ("empty", "s/empty: there are no .csv files in it"),
            ("bad", "s/bad/a.csv: line 2: expected 2 cells, but found 1"),
        ]:
            self.assert_refused(f"--table orders --table {table}", 1, f"{table}: {message}")

    def test_two_rows_that_disagree_about_one_instant(self):
        write({
            "s/t/a.csv": "entity,time,n\nann,2026-03-01T00:00:00Z,3\n",
            "s/t/b.csv": "entity,time,n\nann,2026-03-01T01:00:00+01:00,4\n",
        })
        message = "t: s/t/b.csv: line 2: 'ann' already has different values at 2026-03-01T01:00:00+01:00"
        self.assert_refused("--table t", 1, message)

    def test_a_table_with_only_hidden_and_compressed_files(self):
        write({"s/u/.a.csv": ORDERS, "s/u/b.csv.gz": "x"})
        self.assert_refused("--table orders --table u", 1, "u: s/u: there are no .csv files in it")

    def test_a_link_that_leads_out_of_the_snapshot_folder(self):
        write({"s2/a.csv": ORDERS})

        # The sandbox lets the module read /usr, so it wouldn't stop the last one.
        for target in ["../s2", os.path.abspath("s2"), "..", "../nothing", "/usr"]:
            os.symlink(target, "s/out")
            self.assert_refused("--table orders --table out", 1, "out: s/out: it's a link that leads out of the folder")
            os.remove("s/out")

    def test_a_link_that_leaves_the_snapshot_folder_and_comes_back(self):
        os.symlink("../s/orders", "s/back")
        exit_code, report, errors = bridge("--table back")
        self.assertEqual((exit_code, report, os.path.exists("o.csv")), (1, "", False))
        self.assertIn("bridge: s/back: access is denied\n", errors)  # The runtime says why on another line.

    def test_a_snapshot_that_is_a_link_to_another_table(self):
        os.symlink("../visits/a.csv", "s/orders/b.csv")
        self.assert_refused("--table orders", 1, "orders: s/orders/b.csv: it's a link that leads out of the folder")

    def test_two_columns_with_one_name(self):
        write({"s/a/1.csv": "entity,time,b__n\n", "s/a__b/1.csv": "entity,time,n\n"})
        self.assert_refused("--table a --table a__b", 1, "the training file would have two columns named a__b__n")

        write({"l.csv": "entity,time,visits__n\nann,2026-03-10T00:00:00Z,1\n"})
        self.assert_refused("--table orders --table visits", 1, "the training file would have two columns named visits__n")


unittest.main()
