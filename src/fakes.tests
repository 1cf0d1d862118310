// Helpers that several modules' tests share.
import grants
import ./features { Features, Row, Server }
import ./instants { Instant }
import ./join { Joined }
import ./labels { Label, LabelFile }
import ./tables { Table }

pub fn row(entity: Str, time: Instant) -> Row {
  Row { entity, time, values: ["{entity}@{time}", ""] }
}

// The real Python server, with the snapshots in testdata.
pub fn load_sample() -> Server {
  :ok(server) =
    Server.load(grants.readable("testdata/snapshots"), none) else panic("the sample loads")
  server
}

// Stands in front of the Python server, and answers every request with the same rows.
pub data CannedServer { rows: List<Row> }

pub CannedServer is Features {
  forward load, feature_names, snapshots

  fn rows_as_of(self, _server: Server, _requests: features.Requests) -> Features.rows_as_of {
    :ok(@rows)
  }
}

pub fn label(entity: Str, time: Instant) -> Label {
  Label { line: 2, entity, time, cells: [entity, "{time}"] }
}

pub fn sample_file() -> LabelFile {
  events = [label("bob", 1), label("a,\"n\"", 7), label("c\ny", 0)]
  LabelFile { columns: ["entity", "time"], labels: events, ends_in_line_feed: true }
}

// A table that has one row, for the sample's second label.
pub fn sample_part(name: Text?, feature_names: [Text]) -> Joined {
  features = join.point_in_time(sample_file().labels, [row("a,\"n\"", 5)], Table {})
  Joined { table: Table { name }, feature_names, features, snapshots: [] }
}

// A table that has one row, for the sample's first label.
pub fn visits_part() -> Joined {
  features = join.point_in_time(
    sample_file().labels,
    [Row { entity: "bob", time: 0, values: ["9"] }],
    Table {},
  )
  Joined { table: Table { name: "visits" }, feature_names: ["x"], features, snapshots: [] }
}

// A table whose row for the sample's last label has expired.
pub fn expired_part() -> Joined {
  Joined {
    ..sample_part(none, ["x", "y"]),
    table: Table { max_age: 0 },
    features: [:missing, :missing, :expired(-1)],
  }
}
