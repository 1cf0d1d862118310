"""Serves feature rows from a folder of snapshot files, using only the standard library.

A snapshot is a CSV file with the columns `entity` and `time`, and one for each feature. Times are
whole nanoseconds since 1970 once they have been read.
"""
import bisect
import csv
import datetime
import functools
import os
import re
import stat

KEY_COLUMNS = ("entity", "time")

EPOCH = datetime.datetime(1970, 1, 1, tzinfo=datetime.timezone.utc)
SECOND = datetime.timedelta(seconds=1)
TIME_PATTERN = re.compile(
    r"(\d{4}-\d\d-\d\d)[Tt ]((?:[01]\d|2[0-3]):\d\d:\d\d)(?:\.(\d{1,9}))?([Zz]|[+-]\d\d(?::?[0-5]\d)?)",
    re.ASCII,
)

# By default the csv module refuses a cell of over 128 KB, such as a long embedding.
csv.field_size_limit(2**31 - 1)


class SnapshotError(Exception):
    """The folder can't be served. The message says where and why."""


@functools.lru_cache(maxsize=4096)  # The rows of one snapshot often share a time.
def parse_time(text):
    """Returns an RFC 3339 time as nanoseconds since 1970, or None if it isn't one."""
    match = TIME_PATTERN.fullmatch(text)
    if not match:
        return None

    # The fraction is added separately, because datetime would drop its last three digits.
    date, clock, fraction, offset = match.groups(default="")
    try:
        moment = datetime.datetime.fromisoformat(f"{date}T{clock}{offset.upper()}")
    except ValueError:
        return None
    return (moment - EPOCH) // SECOND * 10**9 + int(fraction.ljust(9, "0"))


def path_inside(folder, name):
    """Returns the path of an entry in the folder. A link can't lead out of the folder."""
    path, top = os.path.join(folder, name), os.path.realpath(folder)
    if os.path.commonpath([top, os.path.realpath(path)]) != top:
        raise SnapshotError(f"{path}: it's a link that leads out of the folder")
    return path


def is_snapshot(folder, name):
    """Returns False for what's ignored. Anything else that can't be served is refused, since
    skipping it could leave a label with a stale feature."""
    if name.startswith(".") or not name.lower().endswith(".csv"):
        return False

    path = path_inside(folder, name)
    try:
        mode = os.stat(path).st_mode
    except OSError as error:
        raise SnapshotError(f"{path}: {error.strerror}") from error
    if not stat.S_ISREG(mode) and not stat.S_ISDIR(mode):
        raise SnapshotError(f"{path}: it isn't a regular file")
    return stat.S_ISREG(mode)


def snapshot_names(folder):
    try:
        names = os.listdir(folder)
    except OSError as error:
        raise SnapshotError(f"{folder}: {error.strerror}") from error

    snapshots = [name for name in sorted(names) if is_snapshot(folder, name)]
    if not snapshots:
        raise SnapshotError(f"{folder}: there are no .csv files in it")
    return snapshots


class FeatureServer:
    """Loads every snapshot once. Nothing changes after that, so threads can share a server."""

    def __init__(self, folder):
        self.feature_names = None
        self.snapshots = []  # The name of each file that was read, and whether it ended in a line feed.
        tables = {}
        for name in snapshot_names(folder):
            ends_in_line_feed = self._load_file(os.path.join(folder, name), tables)
            self.snapshots.append((name, ends_in_line_feed))

        # For each entity, its (time, values) pairs from oldest to newest.
        self._histories = {entity: sorted(table.items()) for entity, table in tables.items()}

    def rows_as_of(self, requests):
        """Takes a dict from entity to time, and yields each entity's rows up to and including that time.

        The rows are (entity, time, values), in entity-then-time order.
        """
        for entity in sorted(requests):
            history = self._histories.get(entity, [])
            end = bisect.bisect_right(history, requests[entity], key=lambda row: row[0])
            for time, values in history[:end]:
                yield entity, time, values

    def _load_file(self, path, tables):
        """Returns whether what it read ended in a line feed. The file may have changed since."""
        line = 1  # Where the current row starts. The reader only knows where it ends.
        last_text = ""

        def lines_of(file):
            nonlocal last_text
            for last_text in file:
                yield last_text

        def rows_of(reader):
            nonlocal line
            for cells in reader:
                if cells:
                    yield cells
                line = reader.line_num + 1

        try:
            with open(path, encoding="utf-8-sig", newline="") as file:
                self._load_rows(rows_of(csv.reader(lines_of(file), strict=True)), tables)
        except OSError as error:
            raise SnapshotError(f"{path}: {error.strerror}") from error
        except UnicodeDecodeError as error:
            raise SnapshotError(f"{path}: it isn't UTF-8") from error
        except (csv.Error, SnapshotError) as error:
            raise SnapshotError(f"{path}: line {line}: {error}") from error
        return last_text.endswith("\n")

    def _load_rows(self, rows, tables):
        header = next(rows, [])
        entity_column, time_column, *feature_columns = self._find_columns(header)
        for cells in rows:
            if len(cells) != len(header):
                raise SnapshotError(f"expected {len(header)} cells, but found {len(cells)}")

            entity, time = cells[entity_column], parse_time(cells[time_column])
            if not entity:
                raise SnapshotError("the entity is empty")
            if time is None:
                raise SnapshotError("expected a time such as 2026-03-01T09:30:00Z")

            values = tuple([cells[column] for column in feature_columns])
            if tables.setdefault(entity, {}).setdefault(time, values) != values:
                raise SnapshotError(f"{entity!r} already has different values at {cells[time_column]}")

    def _find_columns(self, header):
        """Returns the positions of the entity, the time and each feature. The first file names the features."""
        positions = {name: position for position, name in enumerate(header)}
        for name in KEY_COLUMNS:
            if name not in positions:
                raise SnapshotError(f"there's no column named {name}")
        if len(positions) != len(header):
            raise SnapshotError("two columns have the same name")

        names = [name for name in header if name not in KEY_COLUMNS]
        if self.feature_names is None:
            self.feature_names = names
        elif set(names) != set(self.feature_names):
            raise SnapshotError(f"its features are {names}, but earlier snapshots have {self.feature_names}")
        return [positions[name] for name in (*KEY_COLUMNS, *self.feature_names)]
