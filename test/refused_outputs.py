#!/usr/bin/env python3
"""Runs the built program with each kind of path that --out and --report refuse."""
import concurrent.futures
import os
import unittest

from support import BridgeTest, all_files, bridge, read, start_with, write

SNAPSHOT = "entity,time,n\nann,2026-03-01T00:00:00Z,3\n"
LABELS = "entity,time\nann,2026-03-10T00:00:00Z\n"


def change_while_labels_are_read(change, options):
    """Calls `change` while the bridge is reading its labels, which come through a pipe to hold it there."""
    os.rename("l.csv", "l.kept")
    os.mkfifo("l.csv")
    with concurrent.futures.ThreadPoolExecutor() as pool:
        run = pool.submit(bridge, options)
        with open("l.csv", "w") as pipe:
            os.rename("l.kept", "l.csv")
            change()
            pipe.write(LABELS)
        return run.result()


class Case(BridgeTest):
    def setUp(self):
        start_with({"s/a.csv": SNAPSHOT, "l.csv": LABELS})

    def assert_both_refuse(self, path, reason, options="", **arguments):
        self.assert_refused(options, 1, f"--out {reason}", out=path, **arguments)
        self.assert_refused(f"{options} --report {path}", 1, f"--report {reason}", **arguments)


class Inputs(Case):
    def test_neither_can_be_the_labels(self):
        os.symlink("l.csv", "soft")
        os.link("l.csv", "hard")
        for path in ["l.csv", "./l.csv", "soft", "hard"]:
            self.assert_both_refuse(path, "would overwrite the labels")

    def test_neither_can_lead_into_the_snapshot_folder(self):
        os.symlink("s", "folder")
        os.symlink("s/a.csv", "to_old")
        os.symlink("s/b.csv", "to_new")
        os.symlink("to_new", "to_link")
        for path in ["s/a.csv", "s/r.txt", "folder/b.csv", "folder/r.txt", "to_old", "to_new", "to_link"]:
            self.assert_both_refuse(path, "is inside the snapshot folder")
        self.assert_both_refuse("s/b.csv", "is inside the snapshot folder", snapshots="folder")

    def test_neither_can_be_in_a_table(self):
        start_with({"s/t/a.csv": SNAPSHOT, "l.csv": LABELS})
        for path in ["s/t/a.csv", "s/t/r.txt"]:
            self.assert_both_refuse(path, "is inside the snapshot folder", "--table t")


class EachOther(Case):
    def test_they_cannot_be_one_file_even_before_that_exists(self):
        message = "--report would overwrite the training file"
        self.assert_refused("--report ./o.csv", 1, message)

        os.mkdir("out")
        os.symlink("out", "folder")
        os.symlink("o.csv", "out/link")
        os.symlink("folder/link", "chain")
        for old_file in [{}, {"out/o.csv": "old"}]:
            write(old_file)
            for other in ["out/o.csv", "out/../out/o.csv", os.path.abspath("out/o.csv"), "folder/o.csv", "out/link", "chain"]:
                for out, report in [("out/o.csv", other), (other, "out/o.csv")]:
                    self.assert_refused(f"--report {report}", 1, message, out=out)


class StandardOutput(Case):
    def test_the_training_file_cannot_be_where_the_report_goes(self):
        errors = "bridge: --out is standard output, where the report goes\n"
        os.symlink("/dev/stdout", "link.csv")
        for out in ["/dev/stdout", "/dev/fd/1", "link.csv"]:
            with self.subTest(f"{out}, piped"):
                self.assertEqual(bridge(out=out), (1, "", errors))

        for out in ["/dev/stdout", "/dev/fd/1", "link.csv", "printed.csv"]:
            with self.subTest(f"{out}, redirected"), open("printed.csv", "w") as file:
                self.assertEqual(bridge(out=out, stdout=file), (1, None, errors))
                self.assertEqual(read("printed.csv"), "")

    def test_the_report_file_cannot_be_where_the_summary_goes(self):
        message = "--report is standard output, where the summary goes"
        self.assert_refused("--report /dev/stdout", 1, message)
        write({"log.txt": "earlier steps\n"})
        with open("log.txt", "a") as log:
            self.assertEqual(bridge("--report log.txt", stdout=log), (1, None, f"bridge: {message}\n"))
        self.assertEqual(read("log.txt"), "earlier steps\n")


class Pipes(Case):
    def test_neither_can_be_a_named_pipe(self):
        os.mkfifo("pipe")
        message = "pipe: it's a pipe, a socket or a device that can't be used here"
        self.assert_refused("", 1, message, out="pipe")
        self.assert_refused("--report pipe", 1, message, out=os.devnull)  # It's only found after the first save.


class DuringTheRun(Case):
    def test_neither_can_become_a_link_to_a_file_that_is_in_use(self):
        for link, target, options, message in [
            ("o.csv", "l.csv", "", "--out would overwrite the labels"),
            ("o.csv", "s/a.csv", "", "--out is inside the snapshot folder"),
            ("o.csv", "s/b.csv", "", "--out is inside the snapshot folder"),
            ("r.txt", "l.csv", "--report r.txt", "--report would overwrite the labels"),
            ("r.txt", "s/a.csv", "--report r.txt", "--report is inside the snapshot folder"),
            ("r.txt", "o.csv", "--report r.txt", "--report would overwrite the training file"),
        ]:
            with self.subTest(link=link, target=target):
                self.setUp()
                before = all_files()
                result = change_while_labels_are_read(lambda: os.symlink(target, link), options)
                self.assertEqual(result, (1, "", f"bridge: {message}\n"))
                os.remove(link)
                self.assertEqual(all_files(), before)


class NoPath(Case):
    def test_the_report_option_needs_a_value(self):
        self.assert_refused("--report", 2, "--report needs a value after it: FILE (see --help)")
        self.assert_refused("--report=", 2, "--report: the path is empty (see --help)")


unittest.main()
