#!/usr/bin/env python3
"""Changes a table between any two lines of the Python module. It has to serve one version of it, or say why not."""
import contextlib
import itertools
import mmap
import os
import pathlib
import random
import shutil
import sys
import tempfile
import unittest

sys.dont_write_bytecode = True
sys.path.insert(0, str(pathlib.Path(__file__).resolve().parent.parent / "legacy"))
import feature_server
from support import switch_link

# The snapshots of a table's first version, and of its second.
LAYOUTS = [("ab", "ab"), ("a", "ab"), ("ab", "a"), ("ab", "bc")]
CHANGED = r"^s/t(/[abc]\.csv)?: it changed while the table was being read$"


def rows_of(name, version):
    """A file takes more than one read, and no mix of two versions is a bad file, which would give it away."""
    return [(f"{name}{number}", version + 1, (str(version) * 5_000,)) for number in range(2)]


def contents_of(name, version):
    lines = [f"{entity},1970-01-01T00:00:00.{time:09}Z,{value}\n" for entity, time, (value,) in rows_of(name, version)]
    return "".join(["entity,time,n\n", *lines]).encode()


def wait_for_a_tick():
    """On some disks, two writes within a few milliseconds get the same time."""
    clock = pathlib.Path("clock")
    clock.touch()
    start = clock.stat().st_ctime_ns
    while clock.stat().st_ctime_ns == start:
        clock.touch()


class Table:
    """The table s/t, at its first version. Each subclass has its own way to publish a version."""

    layouts = LAYOUTS

    def __init__(self, layout):
        self.layout = layout
        for version, names in enumerate(layout):
            os.makedirs(f"s/.v{version}")
            for name in names:
                pathlib.Path(f"s/.v{version}/{name}.csv").write_bytes(contents_of(name, version))
        self.start()

    def start(self):
        shutil.copytree("s/.v0", "s/t")

    def publish(self, version):
        wait_for_a_tick()
        for name in self.layout[version]:
            self.put(f"s/t/{name}.csv", name, version)
        for name in set(self.layout[1 - version]) - set(self.layout[version]):
            os.remove(f"s/t/{name}.csv")

    def rows(self, version):
        return [row for name in self.layout[version] for row in rows_of(name, version)]


class Overwritten(Table):
    def put(self, path, name, version):
        pathlib.Path(path).write_bytes(contents_of(name, version))


class OverwrittenWithItsTimePutBack(Overwritten):
    def start(self):
        os.mkdir("s/t")
        for name in self.layout[0]:
            self.put(f"s/t/{name}.csv", name, 0)

    def put(self, path, name, version):
        super().put(path, name, version)
        os.utime(path, ns=(0, 0))


class WrittenThroughAMapping(Table):
    """Once a mapped page has been written to, later writes change none of the file's times."""

    layouts = LAYOUTS[:1]

    def start(self):
        super().start()
        self.mappings = {}
        for name in self.layout[0]:
            with open(f"s/t/{name}.csv", "r+b") as file:
                self.mappings[name] = mmap.mmap(file.fileno(), 0)
        self.publish(0)

    def put(self, _path, name, version):
        self.mappings[name][:] = contents_of(name, version)


class Replaced(Table):
    def put(self, path, name, version):
        shutil.copy2(f"s/.v{version}/{name}.csv", "s/t/.upload")
        os.replace("s/t/.upload", path)


class LinkedSnapshots(Table):
    def start(self):
        os.mkdir("s/t")
        for version in (0, 1):
            os.rename(f"s/.v{version}", f"s/t/.v{version}")
        for name in self.layout[0]:
            self.put(f"s/t/{name}.csv", name, 0)

    def put(self, path, name, version):
        switch_link(path, f".v{version}/{name}.csv")


class SwitchedLink(Table):
    def start(self):
        self.publish(0)

    def publish(self, version):
        switch_link("s/t", f".v{version}")


class SwitchedLinkWithTheOldFolderRemoved(SwitchedLink):
    def publish(self, version):
        super().publish(version)
        if version == 1:
            shutil.rmtree("s/.v0")


class SwitchedFolder(Table):
    def start(self):
        os.rename("s/.v0", "s/t")

    def publish(self, version):
        os.rename("s/t", f"s/.v{1 - version}")
        os.rename(f"s/.v{version}", "s/t")


KINDS = [Overwritten, OverwrittenWithItsTimePutBack, Replaced, LinkedSnapshots, SwitchedLink, SwitchedFolder]


def load(before_line):
    """Loads s/t, and calls `before_line` with a count from 0 before each line that the module runs."""
    counter = itertools.count()

    def trace(frame, event, _):
        if frame.f_code.co_filename != feature_server.__file__:
            return None
        if event == "line":
            before_line(next(counter))
        return trace

    feature_server.parse_time.cache_clear()  # So that each load runs the same lines.
    sys.settrace(trace)
    try:
        server = feature_server.FeatureServer("s/t")
    finally:
        sys.settrace(None)
    return list(server.rows_as_of({f"{name}{number}": 9 for name in "abc" for number in range(2)}))


@contextlib.contextmanager
def new_table(kind, layout):
    with tempfile.TemporaryDirectory(dir=os.getcwd()) as folder, contextlib.chdir(folder):
        yield kind(layout)


def lines_of_a_load(kind, layout):
    lines = []
    with new_table(kind, layout):
        load(lines.append)
    return lines


class OneVersion(unittest.TestCase):
    def check(self, kind, layout, lines):
        """Publishes the table's other version before each of these lines."""
        versions = itertools.cycle([1, 0])
        with self.subTest(kind.__name__, layout=layout, lines=lines), new_table(kind, layout) as table:
            try:
                rows = load(lambda line: line in lines and table.publish(next(versions)))
            except feature_server.SnapshotError as error:
                self.assertRegex(str(error), CHANGED)
            else:
                self.assertTrue(rows in (table.rows(0), table.rows(1)), "two versions were mixed")

    def check_drawn(self, kinds, draw):
        rng = random.Random(1)
        for kind in kinds:
            for layout in kind.layouts:
                lines = lines_of_a_load(kind, layout)
                for _ in range(60):
                    self.check(kind, layout, draw(rng, lines))

    def test_a_change_at_any_moment(self):
        for kind in [*KINDS, WrittenThroughAMapping, SwitchedLinkWithTheOldFolderRemoved]:
            for layout in kind.layouts:
                for line in lines_of_a_load(kind, layout):
                    self.check(kind, layout, {line})

    def test_a_change_that_is_undone(self):
        # A write through a mapping leaves no trace once it's undone, as README.md says.
        self.check_drawn(KINDS, lambda rng, lines: set(rng.sample(lines, 2)))

    def test_a_table_that_is_switched_again_and_again(self):
        self.check_drawn([SwitchedLink, SwitchedFolder], lambda rng, lines: set(rng.sample(lines, len(lines) // 4)))

    def test_other_changes_do_not_stop_it(self):
        def change_all_but_the_snapshots():
            for path in ["s/t/.upload.csv", "s/t/notes.txt", "s/t/parts.csv/1.csv", "s/other.csv"]:
                pathlib.Path(path).write_text("new")
            os.remove("s/t/old.txt")
            os.link("s/t/a.csv", "s/t/.backup")
            os.chmod("s/t/b.csv", 0o400)

        for moment in lines_of_a_load(Table, LAYOUTS[0]):
            with self.subTest(moment), new_table(Table, LAYOUTS[0]) as table:
                os.mkdir("s/t/parts.csv")
                for path in ["s/t/.upload.csv", "s/t/old.txt"]:
                    pathlib.Path(path).touch()
                self.assertTrue(load(lambda line: line == moment and change_all_but_the_snapshots()) == table.rows(0))

    def test_a_new_snapshot_does_not_stop_it(self):
        for moment in lines_of_a_load(Table, LAYOUTS[0]):
            with self.subTest(moment), new_table(Table, LAYOUTS[0]) as table:
                rows = load(lambda line: line == moment and pathlib.Path("s/t/c.csv").write_bytes(contents_of("c", 0)))
                self.assertTrue(rows in (table.rows(0), table.rows(0) + rows_of("c", 0)))


unittest.main()
