#!/usr/bin/env python3
"""Runs the built program on real folders, and checks the warnings in its report."""
import os
import pathlib
import subprocess
import tempfile
import unittest

PROGRAM, HOME = os.environ["PROGRAM"], os.getcwd()
HEADER = "entity,time,spend\n"
SNAPSHOT = f"{HEADER}ann,2026-03-01T00:00:00Z,10.00\n"
LABELS = "entity,time\nann,2026-03-10T00:00:00Z\n"
FOUND = "1 label: 1 found, 0 missing\n"


def unread(name):
    return f"warning: {name} is in the snapshot folder, but wasn't read\n"


def start_with(files):
    """Moves to a new folder that holds just these files."""
    os.chdir(tempfile.mkdtemp(dir=HOME))
    for path, text in files.items():
        write(path, text)


def write(path, text):
    pathlib.Path(path).parent.mkdir(parents=True, exist_ok=True)
    pathlib.Path(path).write_bytes(text.encode())


def bridge():
    command = [PROGRAM, "--snapshots", "s", "--labels", "l.csv", "--out", "o.csv"]
    result = subprocess.run(command, capture_output=True, timeout=60)
    return result.returncode, result.stdout.decode(), result.stderr.decode()


def saved_rows():
    return pathlib.Path("o.csv").read_text().splitlines()[1:]


class Examples(unittest.TestCase):
    def test_newer_exports_that_are_passed_over_are_named(self):
        start_with({
            "s/2026-03-01.csv": SNAPSHOT,
            "s/2026-03-08.csv.gz": "compressed",
            "s/2026-03-09.csv/part-0000.csv": f"{HEADER}ann,2026-03-09T00:00:00Z,130.50\n",
            "s/2026-03-09.csv/_SUCCESS": "",
            "l.csv": LABELS,
        })
        self.assertEqual(bridge(), (0, unread("2026-03-08.csv.gz") + unread("2026-03-09.csv") + FOUND, ""))
        self.assertEqual(saved_rows(), ["ann,2026-03-10T00:00:00Z,found,2026-03-01T00:00:00Z,10.00"])

    def test_hidden_entries_and_whole_files_get_no_line(self):
        start_with({
            "s/a.CSV": SNAPSHOT.replace("\n", "\r\n"),
            "s/.b.csv": "half a",
            "s/.archive/c.csv.gz": "compressed",
            "l.csv": f"{LABELS}\n",
        })
        self.assertEqual(bridge(), (0, FOUND, ""))

    def test_a_control_character_in_a_name_is_replaced(self):
        start_with({"s/a.csv": SNAPSHOT, "s/new\texport.parquet": "PAR1", "l.csv": LABELS})
        self.assertEqual(bridge(), (0, unread("new\ufffdexport.parquet") + FOUND, ""))

    def test_a_refused_run_has_no_report(self):
        start_with({"s/a.csv": f"{SNAPSHOT}ann,2026-03-08T00:0", "s/notes.txt": "about", "l.csv": LABELS})
        self.assertEqual(bridge(), (1, "", "bridge: s/a.csv: line 3: expected 3 cells, but found 2\n"))


unittest.main()
