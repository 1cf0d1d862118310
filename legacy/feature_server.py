"""Serves feature rows from a folder of snapshot files, using only the standard library.

A snapshot is a CSV file with the columns `entity` and `time`, and one for each feature. Times are
whole nanoseconds since 1970 once they have been read.
"""
import bisect
import collections
import contextlib
import csv
import datetime
import functools
import operator
import os
import re
import stat
import zlib

KEY_COLUMNS = ("entity", "time")

EPOCH = datetime.datetime(1970, 1, 1, tzinfo=datetime.timezone.utc)
SECOND = datetime.timedelta(seconds=1)
TIME_PATTERN = re.compile(
    r"(\d{4}-\d\d-\d\d)[Tt ]((?:[01]\d|2[0-3]):\d\d:\d\d)(?:\.(\d{1,9}))?([Zz]|[+-]\d\d(?::?[0-5]\d)?)",
    re.ASCII,
)

# By default the csv module refuses a cell of over 128 KB, such as a long embedding.
csv.field_size_limit(2**31 - 1)

# A file that rows were taken from. Its stat says which file that was, whatever its name leads to later.
Snapshot = collections.namedtuple("Snapshot", ["name", "ends_in_line_feed", "stat"])


class SnapshotError(Exception):
    """The folder can't be served. The message says where and why."""


class TableChanged(SnapshotError):
    def __init__(self, path):
        super().__init__(f"{path}: it changed while the table was being read")


@functools.lru_cache(maxsize=4096)  # The rows of one snapshot often share a time.
def parse_time(text):
    """Returns an RFC 3339 time as nanoseconds since 1970, or None if it isn't one."""
    match = TIME_PATTERN.fullmatch(text)
    if not match:
        return None

    # The fraction is added separately, because datetime would drop its last three digits.
    date, clock, fraction, offset = match.groups(default="")
    try:
        moment = datetime.datetime.fromisoformat(f"{date}T{clock}{offset.upper()}")
    except ValueError:
        return None
    return (moment - EPOCH) // SECOND * 10**9 + int(fraction.ljust(9, "0"))


@contextlib.contextmanager
def blaming(path):
    try:
        yield
    except OSError as error:
        raise SnapshotError(f"{path}: {error.strerror}") from error


def refuse_link_out(folder, name):
    """Raises SnapshotError if this entry of the folder is a link that leads out of it."""
    top = os.path.realpath(folder)
    if os.path.commonpath([top, os.path.realpath(os.path.join(top, name))]) != top:
        raise SnapshotError(f"{os.path.join(folder, name)}: it's a link that leads out of the folder")


def path_inside(folder, name):
    """Returns the path of an entry in the folder. A link can't lead out of the folder."""
    refuse_link_out(folder, name)
    return os.path.join(folder, name)


def stat_or_none(path, **options):
    try:
        return os.stat(path, **options)
    except OSError:
        return None


def is_untouched(before, after):
    """Returns whether two stats are of one file, with no sign of a write between them. Either may be None."""
    if before is None or after is None:
        return False

    contents = operator.attrgetter("st_dev", "st_ino", "st_size", "st_mtime_ns")
    if contents(after) != contents(before):
        return False

    # A writer can put mtime back, but not ctime. That also moves for a new hard link, mode or owner.
    access = operator.attrgetter("st_nlink", "st_mode", "st_uid", "st_gid")
    return after.st_ctime_ns == before.st_ctime_ns or access(after) != access(before)


class TableVersion:
    """A table's snapshots, as they were at one moment. Leaving its `with` block raises TableChanged
    if they've changed since, even if the block failed, since a change can make a good file look bad.

    The folder is held open, so a link that's switched and switched back can't mix two folders.
    """

    def __init__(self, folder):
        self.folder = folder
        self._stats = {}
        self._checksums = {}  # For writes that no stat shows: through a mapping, or within a clock tick.
        with blaming(folder):
            self._descriptor = os.open(folder, os.O_RDONLY | os.O_DIRECTORY)

    def __enter__(self):
        return self

    def __exit__(self, *_):
        try:
            self._check_unchanged()
        finally:
            os.close(self._descriptor)

    def find_snapshots(self):
        """Returns the name and the stat of each, in the order of their names."""
        # An export could add one file and rewrite another between the listing and the stats, so the
        # folder is listed until it has nothing new.
        seen = set()
        while names := self._csv_names() - seen:
            seen |= names
            for name in sorted(names):
                self._add_if_snapshot(name)

        if not self._stats:
            raise SnapshotError(f"{self.folder}: there are no .csv files in it")
        self._checksums = {name: self._checksum(name) for name in sorted(self._stats)}
        return sorted(self._stats.items())

    def path(self, name):
        return os.path.join(self.folder, name)

    @contextlib.contextmanager
    def open(self, name, **options):
        """Opens a snapshot, unless its stat has changed."""

        def opener(name, flags):  # A pipe that has taken the snapshot's place mustn't be waited for.
            return os.open(name, flags | os.O_NONBLOCK, dir_fd=self._descriptor)

        with blaming(self.path(name)):
            try:
                with open(name, opener=opener, **options) as file:
                    self._check_stat(name, os.fstat(file.fileno()))
                    yield file
            except FileNotFoundError as error:
                raise TableChanged(self.path(name)) from error
            except OSError:  # Something that can't be opened may have taken its place.
                self._check_stat(name, stat_or_none(name, dir_fd=self._descriptor))
                raise

    def _csv_names(self):
        with blaming(self.folder):
            names = os.listdir(self._descriptor)
        return {name for name in names if not name.startswith(".") and name.lower().endswith(".csv")}

    def _add_if_snapshot(self, name):
        """Only a subfolder is ignored. Anything else that can't be served is refused, since skipping
        it could leave a label with a stale feature."""
        with blaming(self.path(name)):
            status = self._stat_of_target(name)

        if stat.S_ISREG(status.st_mode):
            self._stats[name] = status
        elif not stat.S_ISDIR(status.st_mode):
            raise SnapshotError(f"{self.path(name)}: it isn't a regular file")

    def _stat_of_target(self, name):
        """Returns the stat of an entry, or if it's a link, of what that leads to inside the folder."""
        entry = self._stat_of_entry(name)

        # An entry that has gone since the listing could be back, as a link, by the time that it's followed.
        may_be_link = entry is None or stat.S_ISLNK(entry.st_mode)
        if may_be_link:
            refuse_link_out(self.folder, name)

        try:
            return os.stat(name, dir_fd=self._descriptor)
        except FileNotFoundError as error:
            is_broken_link = is_untouched(entry, self._stat_of_entry(name))
            if is_broken_link:
                raise
            raise TableChanged(self.path(name)) from error

    def _stat_of_entry(self, name):
        return stat_or_none(name, dir_fd=self._descriptor, follow_symlinks=False)

    def _checksum(self, name):
        checksum = 0
        with self.open(name, mode="rb", buffering=0) as file:
            while piece := file.read(2**16):
                checksum = zlib.crc32(piece, checksum)
        return checksum

    def _check_stat(self, name, status_now):
        if not is_untouched(self._stats[name], status_now):
            raise TableChanged(self.path(name))

    def _check_unchanged(self):
        folder_now = stat_or_none(self.folder)
        if folder_now is None or not os.path.samestat(folder_now, os.fstat(self._descriptor)):
            raise TableChanged(self.folder)
        for name, before in self._checksums.items():
            if self._checksum(name) != before:
                raise TableChanged(self.path(name))


class RowReader:
    """Reads a CSV file's rows, and keeps track of how far it has got."""

    def __init__(self, file):
        self._file = file
        self.row_start = 1  # The number of the current row's first line. The csv module only knows its last.
        self.last_line = ""

    def rows(self):
        """Yields the cells of each row, and skips blank lines."""
        parser = csv.reader(self._lines(), strict=True)
        for cells in parser:
            if cells:
                yield cells
            self.row_start = parser.line_num + 1

    def _lines(self):
        for line in self._file:
            self.last_line = line
            yield line


class FeatureServer:
    """Loads one version of every snapshot. Nothing changes after that, so threads can share a server."""

    def __init__(self, folder):
        self.feature_names = None
        self.snapshots = []
        rows_by_entity = {}  # For each entity, a dict from time to values.
        with TableVersion(folder) as version:
            for name, status in version.find_snapshots():
                with version.open(name, encoding="utf-8-sig", newline="") as file:
                    ends_in_line_feed = self._load_file(version.path(name), file, rows_by_entity)
                self.snapshots.append(Snapshot(name, ends_in_line_feed, status))

        # For each entity, its (time, values) pairs from oldest to newest.
        self._histories = {entity: sorted(rows.items()) for entity, rows in rows_by_entity.items()}

    def rows_as_of(self, requests):
        """Takes a dict from entity to time, and yields each entity's rows up to and including that time.

        The rows are (entity, time, values), in entity-then-time order.
        """
        for entity in sorted(requests):
            history = self._histories.get(entity, [])
            end = bisect.bisect_right(history, requests[entity], key=lambda row: row[0])
            for time, values in history[:end]:
                yield entity, time, values

    def _load_file(self, path, file, rows_by_entity):
        """Returns whether what it read ended in a line feed."""
        reader = RowReader(file)
        try:
            self._load_rows(reader.rows(), rows_by_entity)
        except UnicodeDecodeError as error:
            raise SnapshotError(f"{path}: it isn't UTF-8") from error
        except (csv.Error, SnapshotError) as error:
            raise SnapshotError(f"{path}: line {reader.row_start}: {error}") from error
        return reader.last_line.endswith("\n")

    def _load_rows(self, rows, rows_by_entity):
        header = next(rows, [])
        entity_column, time_column, *feature_columns = self._find_columns(header)
        for cells in rows:
            if len(cells) != len(header):
                raise SnapshotError(f"expected {len(header)} cells, but found {len(cells)}")

            entity, time = cells[entity_column], parse_time(cells[time_column])
            if not entity:
                raise SnapshotError("the entity is empty")
            if time is None:
                raise SnapshotError("expected a time such as 2026-03-01T09:30:00Z")

            values = tuple([cells[column] for column in feature_columns])
            if rows_by_entity.setdefault(entity, {}).setdefault(time, values) != values:
                raise SnapshotError(f"{entity!r} already has different values at {cells[time_column]}")

    def _find_columns(self, header):
        """Returns the positions of the entity, the time and each feature. The first file names the features."""
        positions = {name: position for position, name in enumerate(header)}
        for name in KEY_COLUMNS:
            if name not in positions:
                raise SnapshotError(f"there's no column named {name}")
        if len(positions) != len(header):
            raise SnapshotError("two columns have the same name")

        names = [name for name in header if name not in KEY_COLUMNS]
        if self.feature_names is None:
            self.feature_names = names
        elif set(names) != set(self.feature_names):
            raise SnapshotError(f"its features are {names}, but earlier snapshots have {self.feature_names}")
        return [positions[name] for name in (*KEY_COLUMNS, *self.feature_names)]
