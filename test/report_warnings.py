#!/usr/bin/env python3
"""Runs the built program on real folders, and checks the warnings in its report."""
import os
import pathlib
import random
import unittest

from support import bridge, read, start_with, write

HEADER = "entity,time,spend\n"
SNAPSHOT = f"{HEADER}ann,2026-03-01T00:00:00Z,10.00\n"
LABELS = "entity,time\nann,2026-03-10T00:00:00Z\n"
FOUND = "1 label: 1 found, 0 missing\n"


def unread(name):
    return f"warning: {name} is in the snapshot folder, but wasn't read\n"


def cut_short(name):
    return f"warning: {name} has no final line break, so it may be cut short\n"


def saved_rows():
    return read("o.csv").splitlines()[1:]


class Examples(unittest.TestCase):
    def test_newer_exports_that_are_passed_over_are_named(self):
        start_with({
            "s/2026-03-01.csv": SNAPSHOT,
            "s/2026-03-08.csv.gz": "compressed",
            "s/2026-03-09.csv/part-0000.csv": f"{HEADER}ann,2026-03-09T00:00:00Z,130.50\n",
            "s/2026-03-09.csv/_SUCCESS": "",
            "l.csv": LABELS,
        })
        self.assertEqual(bridge(), (0, unread("2026-03-08.csv.gz") + unread("2026-03-09.csv") + FOUND, ""))
        self.assertEqual(saved_rows(), ["ann,2026-03-10T00:00:00Z,found,2026-03-01T00:00:00Z,10.00"])

    def test_hidden_entries_and_whole_files_get_no_line(self):
        start_with({
            "s/a.CSV": SNAPSHOT.replace("\n", "\r\n"),
            "s/.b.csv": "half a",
            "s/.archive/c.csv.gz": "compressed",
            "l.csv": f"{LABELS}\n",
        })
        self.assertEqual(bridge(), (0, FOUND, ""))

    def test_a_control_character_in_a_name_is_replaced(self):
        start_with({"s/a.csv": SNAPSHOT, "s/new\texport.parquet": "PAR1", "l.csv": LABELS})
        self.assertEqual(bridge(), (0, unread("new\ufffdexport.parquet") + FOUND, ""))

    def test_a_snapshot_that_is_cut_in_its_last_cell_is_named(self):
        cut = f"{HEADER}ann,2026-03-08T00:00:00Z,12"
        start_with({"s/2026-03-01.csv": SNAPSHOT, "s/2026-03-08.csv": cut, "l.csv": LABELS})
        self.assertEqual(bridge(), (0, cut_short("2026-03-08.csv") + FOUND, ""))
        self.assertEqual(saved_rows(), ["ann,2026-03-10T00:00:00Z,found,2026-03-08T00:00:00Z,12"])

    def test_labels_that_are_cut_in_an_offset_are_named(self):
        cut = "entity,time\nann,2026-03-08T12:00:00+05"
        start_with({"s/a.csv": f"{HEADER}ann,2026-03-08T06:45:00Z,9\n", "l.csv": cut})
        self.assertEqual(bridge(), (0, cut_short("the labels file") + FOUND, ""))
        self.assertEqual(saved_rows(), ["ann,2026-03-08T12:00:00+05,found,2026-03-08T06:45:00Z,9"])

    def test_labels_from_a_pipe_are_judged_by_what_came_through_it(self):
        start_with({"s/a.csv": SNAPSHOT})
        for labels, report in [(LABELS.rstrip(), cut_short("the labels file") + FOUND), (LABELS, FOUND)]:
            self.assertEqual(bridge(labels="/dev/stdin", input=labels.encode()), (0, report, ""))

    def test_warnings_come_in_order_between_the_missing_labels_and_the_counts(self):
        start_with({
            "s/README": "about",
            "s/a.csv": SNAPSHOT.rstrip(),
            "s/a.csv.bak": SNAPSHOT,
            "s/b.csv": SNAPSHOT,
            "s/c.csv": HEADER.rstrip(),
            "s/d/e.csv": SNAPSHOT,
            "l.csv": "entity,time\ncy,2026-03-05T12:00:00Z\nann,2026-03-10T00:00:00Z\nann,2026-02-28T00:00:00Z",
        })
        report = [
            "line 2: no feature for cy at or before 2026-03-05T12:00:00Z\n",
            "line 4: no feature for ann at or before 2026-02-28T00:00:00Z\n",
            cut_short("the labels file"),
            unread("README"),
            cut_short("a.csv"),
            unread("a.csv.bak"),
            cut_short("c.csv"),
            unread("d"),
            "3 labels: 1 found, 2 missing\n",
        ]
        self.assertEqual(bridge(), (0, "".join(report), ""))

    def test_a_refused_run_has_no_report(self):
        start_with({"s/a.csv": f"{SNAPSHOT}ann,2026-03-08T00:0", "s/notes.txt": "about", "l.csv": LABELS})
        self.assertEqual(bridge(), (1, "", "bridge: s/a.csv: line 3: expected 3 cells, but found 2\n"))


# Parts of a name, and how the report shows them. Among these, the order of the bytes isn't that of
# the characters, of what's shown, or of the stand-ins that Python and Stet have for a bad byte.
NAME_PARTS = {
    **{text.encode(): text for text in ["a", "B", " ", ".", ".csv", "é", "\uff5e", "\U0001f600", "\ufffd"]},
    **{text.encode(): "\ufffd" for text in ["\n", "\r", "\x1b", "\x7f", "\x85", "\u2028", "\u202e"]},
    b"\xff": "\ufffd",
    b"\xc0": "\ufffd",
    b"\xe2\x82": "\ufffd",
}
SUFFIXES = ["", ".csv", ".csv", ".CSV", ".csv.gz", ".parquet"]
ENDINGS = ["\n", "\r\n", "\n\n", "", "\r", "\n\r"]


def make_entry(rng, name, contents):
    """Puts something in the snapshot folder. If it can hold data, it holds `contents`."""
    path, elsewhere = f"s/{name}", f".kept/{name}"
    kinds = ["file", "file", "folder", "link to a file", "link to a folder"]
    if not name.lower().endswith(".csv"):  # Under a snapshot's name, these are refused.
        kinds += ["pipe", "broken link", "looping link", "link that leads out"]

    match rng.choice(kinds):
        case "file":
            write({path: contents})
        case "folder":
            write({f"{path}/part.csv": contents})
        case "link to a file":
            write({f"s/{elsewhere}": contents})
            os.symlink(elsewhere, path)
        case "link to a folder":
            write({f"s/{elsewhere}/part.csv": contents})
            os.symlink(elsewhere, path)
        case "pipe":
            os.mkfifo(path)
        case "broken link":
            os.symlink("missing", path)
        case "looping link":
            os.symlink(name, path)
        case "link that leads out":
            write({elsewhere: contents})
            os.symlink(f"../{elsewhere}", path)


class DrawnFolders(unittest.TestCase):
    """Each entry has an entity of its own, so the training file shows which entries were read."""

    def check_folder(self, rng):
        shown_names = {b"first.csv": "first.csv"}
        for _ in range(rng.randrange(40)):
            parts, suffix = rng.choices(list(NAME_PARTS), k=rng.randint(1, 3)), rng.choice(SUFFIXES)
            name = b"".join(parts) + suffix.encode()
            if name not in (b".", b".."):
                shown_names[name] = "".join(NAME_PARTS[part] for part in parts) + suffix

        names = sorted(shown_names)
        labels = "entity,time" + "".join(f"\n{name.hex()},2026-03-10T00:00:00Z" for name in names)
        labels += rng.choice(["\n", "\r\n", "\n\n", ""])
        endings = {name: rng.choice(ENDINGS) for name in names}
        start_with({"l.csv": labels})
        os.mkdir("s")
        for name in names:
            contents = SNAPSHOT.replace("ann", name.hex()).rstrip() + endings[name]
            if name == b"first.csv":
                write({"s/first.csv": contents})
            else:
                make_entry(rng, os.fsdecode(name), contents)

        exit_code, report, errors = bridge()
        self.assertEqual((exit_code, errors), (0, ""))

        missing, warnings = [], [] if labels.endswith("\n") else [cut_short("the labels file")]
        for line, (name, row) in enumerate(zip(names, saved_rows(), strict=True), start=2):
            if ",missing," in row:
                missing.append(f"line {line}: no feature for {name.hex()} at or before 2026-03-10T00:00:00Z\n")
                if not name.startswith(b"."):
                    warnings.append(unread(shown_names[name]))
            elif not endings[name].endswith("\n"):
                warnings.append(cut_short(shown_names[name]))

        total = "1 label" if len(names) == 1 else f"{len(names)} labels"
        counts = f"{total}: {len(names) - len(missing)} found, {len(missing)} missing\n"
        self.assertEqual(report, "".join([*missing, *warnings, counts]))

    def test_the_report_accounts_for_every_entry(self):
        for seed in range(100):
            with self.subTest(seed):
                self.check_folder(random.Random(seed))


class EveryCut(unittest.TestCase):
    """Wherever a file is cut, the run is refused or warns of it, unless the cut is between two rows."""

    FILES = {
        "s/a.csv": '\ufeffentity,time,spend\r\nann,2026-03-01T00:00:00Z,120.50\r\n\nbob,2026-03-01T00:00:00Z,"1\n""é"""\n',
        "l.csv": '\ufeffentity,time\r\nann,2026-03-08T12:00:00+05:30\r\n\n"b\né","2026-03-08T12:00:00Z"\n',
    }

    def check_cuts(self, path, name):
        start_with(self.FILES)
        whole = pathlib.Path(path).read_bytes()
        for size in range(len(whole) + 1):
            kept = whole[:size]
            is_between_rows = kept.endswith(b"\n") and kept.count(b'"') % 2 == 0
            pathlib.Path(path).write_bytes(kept)
            exit_code, report, _ = bridge()
            with self.subTest(kept):
                if exit_code == 0:
                    warnings = [line for line in report.splitlines(keepends=True) if line.startswith("warning")]
                    self.assertEqual(warnings, [] if is_between_rows else [cut_short(name)])
                else:
                    self.assertEqual((exit_code, report, is_between_rows), (1, "", False))

    def test_a_snapshot(self):
        self.check_cuts("s/a.csv", "a.csv")

    def test_the_labels(self):
        self.check_cuts("l.csv", "the labels file")


unittest.main()
