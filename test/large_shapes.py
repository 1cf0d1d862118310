#!/usr/bin/env python3
"""Runs the built program on inputs that are large in one way, and checks that none of them is slow."""
import os
import pathlib
import subprocess
import tempfile
import unittest

PROGRAM, HOME = os.environ["PROGRAM"], os.getcwd()
TIME = "2026-03-01T00:00:00Z"

# Each run takes a few seconds at most. Work that grew with the square of the size would take minutes.
SIZE = 200_000
TIME_LIMIT = 45


def write_csv(path, rows):
    pathlib.Path(path).write_text("".join(",".join(row) + "\n" for row in rows))


class Shapes(unittest.TestCase):
    def assert_joined(self, snapshots, labels, expected):
        os.chdir(tempfile.mkdtemp(dir=HOME))
        os.mkdir("snapshots")
        for number, rows in enumerate(snapshots):
            write_csv(f"snapshots/{number}.csv", rows)
        write_csv("labels.csv", labels)

        command = [PROGRAM, "--snapshots", "snapshots", "--labels", "labels.csv", "--out", "training.csv"]
        subprocess.run(command, check=True, stdout=subprocess.DEVNULL, timeout=TIME_LIMIT)
        rows = [line.split(",") for line in pathlib.Path("training.csv").read_text().splitlines()]
        self.assertTrue(rows[1:] == expected, "the rows are wrong")  # A diff would be too slow.

    def test_many_features(self):
        names = [f"f{number:06}" for number in range(SIZE)]
        snapshots = [[["entity", "time", *order], ["ann", TIME, *order]] for order in (names, names[::-1])]
        self.assert_joined(snapshots, [["entity", "time"], ["ann", TIME]], [["ann", TIME, "found", TIME, *names]])


unittest.main()
