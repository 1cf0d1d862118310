import sim
import tasks
import ./fakes { CannedServer, load_sample, row }

const march_1 = instants.parse("2026-03-01T00:00:00Z") else panic("that's a time")
const march_8 = instants.parse("2026-03-08T00:00:00Z") else panic("that's a time")

test "the Python server answers one request after another from its loaded tables" {
  server = load_sample()
  expect server.feature_names() == ["orders", "spend"]
  expect server.rows_as_of(Map.of_pairs([("bob", march_8 - 1), ("ann", march_8)])) == :ok([
    Row { entity: "ann", time: march_1, values: ["3", "120.50"] },
    Row { entity: "ann", time: march_8, values: ["4", "180.00"] },
    Row { entity: "bob", time: march_1, values: ["1", "15.00"] },
  ])

  expect server.rows_as_of(Map.of_pairs([("cy", march_1), ("nobody", march_8)])) == :ok([])
}

test "a folder with no snapshots doesn't load" {
  expect Server.load(grants.readable("empty"), none) is :failed(e)
    and e.message.contains("no .csv files")
}

test "a table is served from its own subfolder, and from no other" {
  :ok(server) = Server.load(grants.readable("testdata/tables"), "orders") else panic("it loads")
  expect server.feature_names() == ["n"]
  expect server.rows_as_of(Map.of_pairs([("bob", march_8 * 2)]))
    == :ok([Row { entity: "bob", time: march_1, values: ["1"] }])
}

test "a table that isn't there doesn't load" {
  expect Server.load(grants.readable("testdata/tables"), "refunds") is :failed(e)
    and e.message.ends_with("/refunds: No such file or directory")
}

// Asks for ann up to time 5 and bob up to time 9, from a server that answers with these rows.
// A rejection is a panic, which a test has to allow.
fn is_accepted(rows: [Row]) -> Bool {
  server = load_sample()
  requests: Requests = Map.of_pairs([("ann", 5), ("bob", 9)])
  answer = tasks.isolated(() => {
    with Features = CannedServer { rows } { server.rows_as_of(requests) }
  }) catch _ {
    return false
  }

  answer == :ok(rows)
}

test "ordered rows up to the requested times are accepted" {
  expect is_accepted([])
  expect is_accepted([row("ann", 1), row("ann", 5), row("bob", 0), row("bob", 9)])
}

test "a row stamped after its requested time is rejected" {
  sim.allow_panics(2)
  expect not is_accepted([row("ann", 6)])
  expect not is_accepted([row("ann", 5), row("bob", 9), row("bob", 10)])
}

test "a row for an entity that wasn't requested is rejected" {
  sim.allow_panics(1)
  expect not is_accepted([row("cy", 0)])
}

test "rows out of entity-then-time order are rejected" {
  sim.allow_panics(3)
  expect not is_accepted([row("bob", 1), row("ann", 2)])
  expect not is_accepted([row("ann", 1), row("bob", 3), row("bob", 2)])
  expect not is_accepted([row("ann", 1), row("ann", 1)])
}
