// The port to the Python feature server, and the rules that each of its responses has to meet.
// features.py answers it.
import grants
import ./instants { Instant }

// What was known about an entity from this time on. There's one value for each feature.
pub data Row { entity: Text, time: Instant, values: List<Text> }

// For each entity, the last time that its rows may be stamped with.
pub type Requests = Map<Text, Instant>

// A file that the server took rows from. Its name in the folder might not be UTF-8. `device` and
// `inode` say which file it is, whatever path or link leads to it.
pub data Snapshot { name: List<u8>, ends_in_line_feed: Bool, device: Int, inode: Int }

pub data BadSnapshots { message: Text }

// One feature table, which stays loaded in Python until this is dropped.
pub foreign type Server

// How long these take depends on the size of the snapshots, so they have no time limit.
pub port Features {
  // Loads the subfolder that `table` names, or with none, the snapshot folder itself.
  Server.load(snapshots: grants.Readable, table: Text?) within forever
    -> ok(Server) | failed(BadSnapshots)

  Server.feature_names(self) readonly -> List<Text>
  Server.snapshots(self) readonly -> List<Snapshot>

  // Returns each requested entity's rows, up to and including its requested time.
  Server.rows_as_of(self, requests: Requests) readonly within forever -> List<Row>
    guarded claim if result is :ok(rows) { rows.all(row => row.was_requested(requests)) }
    guarded claim if result is :ok(rows) { is_in_order(rows) }
}

pub fn Row.was_requested(self, requests: Requests) -> Bool {
  requests.get(@entity) is some(requested_time) and @time <= requested_time
}

// Entities are ordered by their UTF-8 bytes. Two rows that tie are out of order, since neither
// would be the latest.
fn Row.precedes(self, other: Row) -> Bool {
  @entity < other.entity or (@entity == other.entity and @time < other.time)
}

pub spec fn ordered(rows: [Row]) -> Bool {
  every later in 0..rows.size {
    every earlier in 0..later {
      rows[earlier].entity <= rows[later].entity
        and if rows[earlier].entity == rows[later].entity { rows[earlier].time < rows[later].time }
    }
  }
}

fn is_in_order(rows: [Row]) -> Bool {
  claim result == ordered(rows)

  for at in 1..rows.size {
    if not rows[at - 1].precedes(rows[at]) { return false }
  }

  true
}
