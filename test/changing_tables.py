#!/usr/bin/env python3
"""Changes a table while the built program is reading it, and checks what the run then does."""
import os
import shutil
import subprocess
import unittest

from support import command, patched_program, read, start_with, switch_link, write

HEADER = "entity,time,n\n"
OLD, NEW = "ann,2026-03-01T00:00:00Z,1\n", "ann,2026-03-08T00:00:00Z,2\n"

# A label of March 10, and the outputs of an earlier run.
OTHER_FILES = {"l.csv": "entity,time\nann,2026-03-10T00:00:00Z\n", "o.csv": "old", "r.txt": "old"}

# In this copy of the program, the server waits at its first row for as long as a file named hold exists.
PROGRAM = patched_program("""
from time import sleep
real_parse_time = parse_time
def parse_time(text):
    if os.path.exists("hold"):
        os.write(2, b"[held]\\n")
    while os.path.exists("hold"):
        sleep(0.01)
    return real_parse_time(text)
""")


def change_while_rows_are_read(change, options=""):
    """Calls `change` once the server has begun to read rows. Returns the exit code and all that was written."""
    write({"hold": ""})
    arguments = command(f"--report r.txt {options}", program=PROGRAM)
    with subprocess.Popen(arguments, stdout=subprocess.PIPE, stderr=subprocess.PIPE, text=True) as run:
        try:
            first_line = run.stderr.readline()
            assert first_line == "src/features: [held]\n", first_line
            change()
        finally:
            os.remove("hold")
        printed, errors = run.communicate(timeout=60)
    return run.returncode, printed, errors, read("o.csv"), read("r.txt")


class Changes(unittest.TestCase):
    def assert_stopped(self, change, name, options=""):
        message = f"bridge: {name}: it changed while the table was being read\n"
        self.assertEqual(change_while_rows_are_read(change, options), (1, "", message, "old", "old"))

    def start_with_two_exports(self, first, second):
        """Both hold the same rows, split differently between their files."""
        start_with({
            **OTHER_FILES,
            f"{first}/a.csv": HEADER + OLD,
            f"{first}/b.csv": HEADER + NEW,
            f"{second}/a.csv": HEADER + NEW,
            f"{second}/b.csv": HEADER + OLD,
        })

    def test_a_snapshot_is_overwritten_with_later_values_at_the_same_size(self):
        # The last row is too long to be read in one piece, so its stamp is read before the change.
        def export(day, digit):
            return f"{HEADER}bob,2026-03-{day}T00:00:00Z,0\nann,2026-03-{day}T00:00:00Z,{digit * 2_000_000}\n"

        start_with({**OTHER_FILES, "s/latest.csv": export("01", "1"), "l.csv": "entity,time\nann,2026-03-02T00:00:00Z\n"})
        self.assert_stopped(lambda: write({"s/latest.csv": export("08", "9")}), "s/latest.csv")

    def test_the_table_s_link_is_switched(self):
        self.start_with_two_exports("s/.v1", "s/.v2")
        os.symlink(".v1", "s/t")
        self.assert_stopped(lambda: switch_link("s/t", ".v2"), "t: s/t", "--table t")

    def test_the_table_s_folder_is_switched(self):
        self.start_with_two_exports("s/t", "s/.v2")
        self.assert_stopped(lambda: (os.rename("s/t", "s/.v1"), os.rename("s/.v2", "s/t")), "t: s/t", "--table t")

    def test_the_snapshot_folder_s_link_is_switched(self):
        self.start_with_two_exports("v1", "v2")
        os.symlink("v1", "s")
        self.assert_stopped(lambda: switch_link("s", "v2"), "s")

    def test_a_snapshot_is_removed_or_gives_way_to_something_else(self):
        for name in ["s/a.csv", "s/b.csv"]:
            for make in [lambda _: None, os.mkfifo, os.mkdir, lambda path: os.symlink("../l.csv", path)]:
                with self.subTest(name, make=make):
                    start_with({**OTHER_FILES, "s/a.csv": HEADER + OLD, "s/b.csv": HEADER + NEW})
                    self.assert_stopped(lambda: (os.remove(name), make(name)), name)

    def test_a_hidden_upload_and_a_late_snapshot_do_not_stop_the_run(self):
        start_with({**OTHER_FILES, "s/a.csv": HEADER + OLD, "s/.upload.csv": HEADER})
        result = change_while_rows_are_read(lambda: write({"s/.upload.csv": HEADER + NEW, "s/b.csv": HEADER + NEW}))
        report = "warning: b.csv is in the snapshot folder, but wasn't read\n1 label: 1 found, 0 missing\n"
        training = "entity,time,feature_status,feature_time,n\nann,2026-03-10T00:00:00Z,found,2026-03-01T00:00:00Z,1\n"
        self.assertEqual(result, (0, report, "", training, report))

    def test_the_labels_cannot_become_a_snapshot_of_a_later_table(self):
        message = "bridge: u: --labels is one of the snapshots, so each label would be joined to itself\n"
        for change in [
            lambda: os.rename("l.csv", "s/u/l.csv"),
            lambda: (shutil.copy("l.csv", "s/u/l.csv"), switch_link("l.csv", "s/u/l.csv")),
        ]:
            start_with({**OTHER_FILES, "s/t/a.csv": HEADER + OLD, "s/u/a.csv": "entity,time\n"})
            self.assertEqual(change_while_rows_are_read(change, "--table t --table u"), (1, "", message, "old", "old"))


unittest.main()
