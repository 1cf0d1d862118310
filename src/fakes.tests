// Helpers that several modules' tests share.
import grants
import ./features { Features, Row, Server }
import ./instants { Instant }
import ./labels { Label }

pub fn row(entity: Str, time: Instant) -> Row {
  Row { entity, time, values: ["{entity}@{time}", ""] }
}

// The real Python server, with the snapshots in testdata.
pub fn load_sample() -> Server {
  :ok(server) =
    Server.load(grants.readable("testdata/snapshots"), none) else panic("the sample loads")
  server
}

// Stands in front of the Python server, and answers every request with the same rows.
pub data CannedServer { rows: List<Row> }

pub CannedServer is Features {
  forward load, feature_names, snapshots

  fn rows_as_of(self, _server: Server, _requests: features.Requests) -> Features.rows_as_of {
    :ok(@rows)
  }
}

pub fn label(entity: Str, time: Instant) -> Label {
  Label { line: 2, entity, time, cells: [entity, "{time}"] }
}
