"""Answers the port in features.stet, by calling the older module."""
import os

from feature_server import FeatureServer, SnapshotError, path_inside
from stet import BadSnapshots, Row, Snapshot


class Server:
    def __init__(self, folder):
        self._server = FeatureServer(folder)

    @staticmethod
    def load(snapshots, table):
        try:
            return Server(snapshots if table is None else path_inside(snapshots, table))
        except SnapshotError as error:
            # The message has a file's name in it, which might not be UTF-8.
            raise BadSnapshots(str(error).encode(errors="backslashreplace").decode()) from error

    def feature_names(self):
        return self._server.feature_names

    def snapshots(self):
        return [Snapshot(os.fsencode(name), ends_in_line_feed) for name, ends_in_line_feed in self._server.snapshots]

    def rows_as_of(self, requests):
        return [Row(entity, time, list(values)) for entity, time, values in self._server.rows_as_of(requests)]
