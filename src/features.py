"""Answers the port in features.stet, by calling the older module."""
import os

from feature_server import FeatureServer, SnapshotError, path_inside
from stet import BadSnapshots, Row, Snapshot


# For each byte of a path that isn't UTF-8, Stet's stand-in and Python's.
STAND_INS = {0x10FE00 + byte: 0xDC00 + byte for byte in range(0x80, 0x100)}


def as_path(text):
    return os.fsdecode(text.translate(STAND_INS).encode(errors="surrogateescape"))


def as_int(number):
    """Some disks use all 64 bits of a device or inode number, and Stet's Int is signed."""
    return number - 2**64 if number >= 2**63 else number


class Server:
    def __init__(self, folder):
        self._server = FeatureServer(folder)

    @staticmethod
    def load(snapshots, table):
        folder = as_path(snapshots)
        try:
            return Server(folder if table is None else path_inside(folder, table))
        except SnapshotError as error:
            # The message has a file's name in it, which might not be UTF-8.
            raise BadSnapshots(str(error).encode(errors="backslashreplace").decode()) from error

    def feature_names(self):
        return self._server.feature_names

    def snapshots(self):
        return [
            Snapshot(os.fsencode(name), ends_in_line_feed, as_int(stat.st_dev), as_int(stat.st_ino))
            for name, ends_in_line_feed, stat in self._server.snapshots
        ]

    def rows_as_of(self, requests):
        return [Row(entity, time, list(values)) for entity, time, values in self._server.rows_as_of(requests)]
