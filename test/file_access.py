#!/usr/bin/env python3
"""Runs the built program among real links and subfolders, and checks what it reads and writes."""
import os
import shutil
import subprocess
import unittest

from support import BridgeTest, bridge, read, start_with, write

HEADER = "entity,time,spend\n"
SNAPSHOT = f"{HEADER}ann,2026-03-01T00:00:00Z,1\n"
NEWER = f"{HEADER}ann,2026-03-02T00:00:00Z,2\n"
LABELS = "entity,time\nann,2026-03-09T00:00:00Z\n"


class Case(BridgeTest):
    def setUp(self):
        start_with({"s/1.csv": SNAPSHOT, "l.csv": LABELS})

    def assert_spend(self, spend, snapshots="s"):
        result = bridge(snapshots=snapshots)
        self.assertEqual((result.exit_code, result.errors), (0, ""))
        self.assertEqual(read("o.csv").rpartition(",")[2], f"{spend}\n")


class Snapshots(Case):
    def test_subfolders_are_ignored_whatever_their_names(self):
        write({"s/old/2.csv": NEWER, "s/export.csv/2.csv": NEWER})
        os.symlink("old", "s/linked.csv")
        self.assert_spend(1)

    def test_a_folder_with_only_subfolders_has_no_snapshots(self):
        write({"nested/export.csv/1.csv": SNAPSHOT})
        self.assert_refused("", 1, "nested: there are no .csv files in it", snapshots="nested")

    def test_a_link_inside_the_folder_is_followed(self):
        write({"s/old/2.csv": NEWER})
        os.symlink("old/2.csv", "s/2.csv")
        self.assert_spend(2)

    def test_the_folder_itself_can_be_a_link(self):
        os.symlink("s", "current")
        self.assert_spend(1, snapshots="current")

    def test_a_link_that_leads_out_is_refused(self):
        write({"private.csv": NEWER, "s.old/2.csv": NEWER})
        os.symlink("..", "s/up")
        targets = ["../private.csv", os.path.abspath("private.csv"), "up/private.csv", "../s.old/2.csv"]

        # The sandbox lets the module read the system's programs, so it wouldn't stop the last one.
        for target in [*targets, "../s.old", "../missing.csv", shutil.which("sh")]:
            os.symlink(target, "s/2.csv")
            with self.subTest(target):
                self.assert_refused("", 1, "s/2.csv: it's a link that leads out of the folder")
            os.remove("s/2.csv")

    def test_a_broken_link_is_not_skipped(self):
        os.symlink("missing", "s/2.csv")
        self.assert_refused("", 1, "s/2.csv: No such file or directory")

    def test_a_named_pipe_is_refused_and_not_waited_for(self):
        os.mkfifo("s/2.csv")
        self.assert_refused("", 1, "s/2.csv: it isn't a regular file")

    @unittest.skipUnless(os.path.isdir("/dev/shm"), "there's no /dev/shm")
    def test_the_folder_cannot_be_in_shared_memory(self):
        result = bridge(snapshots="/dev/shm")
        self.assertEqual((result.exit_code, result.printed, os.path.exists("o.csv")), (2, "", False))
        self.assertIn("which is in /dev, /proc or /sys", result.errors)


class FolderNames(Case):
    REFUSAL = "the snapshot folder's name has a line break in it, so the feature server can't be given it"

    def test_a_name_that_is_not_utf_8_works(self):
        os.rename("s", b"caf\xe9")
        self.assert_spend(1, snapshots=b"caf\xe9")

    def test_a_line_break_is_refused_for_what_it_is_but_can_be_behind_a_link(self):
        os.rename("s", "a\nb")
        self.assert_refused("", 1, self.REFUSAL, snapshots="a\nb")
        os.symlink("a\nb", "link")
        self.assert_spend(1, snapshots="link")

    def test_any_name_gives_that_folder_s_rows_or_the_true_reason(self):
        # Every byte, and then characters that Stet or Python could take for the stand-in for a bad one.
        parts = [bytes([byte]) for byte in range(1, 256) if byte != ord("/")]
        parts += [char.encode(errors="surrogatepass") for char in "é\u2028\ufffd\udce9\U0010fe41\U0010fee9\U0010feff"]
        folders = [b"a" + part for part in parts] + [b"b" + part + b"/s" for part in [b"\n", b"\xe9"]]
        for number, folder in enumerate(folders):
            write({f"{os.fsdecode(folder)}/1.csv": f"{HEADER}ann,2026-03-01T00:00:00Z,{number}\n"})

        for number, folder in enumerate(folders):
            with self.subTest(folder):
                if b"\n" in folder:
                    self.assert_refused("", 1, self.REFUSAL, snapshots=folder)
                else:
                    self.assert_spend(number, snapshots=folder)


class Labels(Case):
    REFUSAL = "--labels is one of the snapshots, so each label would be joined to itself"
    ANSWERS = "entity,time,churned\nann,2026-03-02T00:00:00Z,yes\n"

    def test_they_cannot_be_in_a_table(self):
        write({
            "s/orders/a.csv": SNAPSHOT,
            "s/t/feb.csv": "entity,time,churned\nann,2026-02-01T00:00:00Z,no\n",
            "s/t/l.csv": self.ANSWERS,
        })
        self.assert_refused("--table orders --table t --report r.txt", 1, f"t: {self.REFUSAL}", labels="s/t/l.csv")

    def test_they_cannot_be_in_the_snapshot_folder(self):
        write({"s/1.csv": "entity,time\nann,2026-03-01T00:00:00Z\n", "s/L.CSV": LABELS})
        self.assert_refused("", 1, self.REFUSAL, labels="./s/../s/L.CSV")

    def test_they_cannot_be_a_snapshot_by_way_of_a_link(self):
        write({"s/t/.kept": self.ANSWERS})
        os.symlink(".kept", "s/t/l.csv")
        os.symlink("t", "s/u")
        os.symlink("s/t/l.csv", "soft")
        os.link("s/t/.kept", "hard")
        for labels in ["s/t/.kept", "s/u/l.csv", "soft", "hard", "/dev/stdin"]:
            for folder, options, prefix in [("s/t", "", ""), ("s", "--table u", "u: ")]:
                with open("hard") as stdin:
                    self.assert_refused(options, 1, prefix + self.REFUSAL, snapshots=folder, labels=labels, stdin=stdin)

    def test_they_can_be_beside_the_snapshots_or_have_the_name_of_one(self):
        os.renames("s/1.csv", "s/t/l.csv")
        for name in ["l.csv", "t/l.txt"]:
            write({f"s/{name}": self.ANSWERS})
            report = f"warning: {name} is in the snapshot folder, but wasn't read\nt: 1 label: 1 found, 0 missing\n"
            self.assertEqual(bridge("--table t", labels=f"s/{name}"), (0, report, ""))
            os.remove(f"s/{name}")


class Output(Case):
    """refused_outputs.py has the paths that it can't be."""

    def test_it_can_be_thrown_away_with_or_without_the_report(self):
        self.assertEqual(bridge(out=os.devnull).printed, "1 label: 1 found, 0 missing\n")
        result = bridge(out=os.devnull, stdout=subprocess.DEVNULL)
        self.assertEqual((result.exit_code, result.errors), (0, ""))

    def test_it_can_lead_somewhere_else(self):
        os.mkdir("s.out")
        os.symlink("s.out/new.csv", "o.csv")
        self.assert_spend(1)
        self.assertTrue(os.path.isfile("s.out/new.csv"))

    def test_a_hard_link_to_a_snapshot_is_replaced_and_not_written_through(self):
        os.link("s/1.csv", "o.csv")
        self.assertEqual(bridge().exit_code, 0)  # The runtime warns that the file had another name.
        self.assertIn(",found,", read("o.csv"))
        self.assertEqual(read("s/1.csv"), SNAPSHOT)

    def test_it_stays_if_the_report_cannot_be_printed(self):
        reader, writer = os.pipe()
        os.close(reader)
        with open(writer, "w") as closed_pipe:
            self.assertEqual(bridge(stdout=closed_pipe).exit_code, 1)
        self.assertTrue(read("o.csv").endswith(",found,2026-03-01T00:00:00Z,1\n"))


unittest.main()
