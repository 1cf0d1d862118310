"""Answers the port in features.stet, by calling the older module."""
from feature_server import FeatureServer
from stet import Row


class Server:
    def __init__(self, snapshots):
        self._server = FeatureServer(snapshots)

    @staticmethod
    def load(snapshots):
        return Server(snapshots)

    def feature_names(self):
        return self._server.feature_names

    def rows_as_of(self, requests):
        return [Row(entity, time, list(values)) for entity, time, values in self._server.rows_as_of(requests)]
