import sim
import tasks
import ./fakes { label, load_sample, row }
import ./instants

test "each entity is requested as of its last label" {
  expect requests_for([label("bob", 7), label("ann", -1), label("bob", 9), label("bob", 8)])
    == Map.of_pairs([("ann", -1), ("bob", 9)])
}

test "the rows are the same whatever the size of a batch" {
  batch_size = each(1..=5)
  time = instants.parse("2026-03-08T00:00:00Z") else panic("that's a time")
  requests: Requests = Map.of_pairs([("cy", time), ("bob", time - 1), ("al", time), ("ann", time)])
  rows = fetch(load_sample(), requests, batch_size)
  expect rows.map(row => "{row.entity} {row.values[0]}") == ["ann 3", "ann 4", "bob 1", "cy 2"]
  expect Features.rows_as_of.calls.size == 4.ceil_div(batch_size)
}

test "an answer that can't be read isn't taken to mean no rows" {
  Features.rows_as_of.answer_next(each(:malformed, :timed_out, :canceled))
  expect fetch(load_sample(), Map.of_pairs([("ann", 0)])) fails Unreadable {}
}

// Answers the request for bob with these rows, and any other with one good row for each entity.
data CannedForBob { rows: List<Row> }

CannedForBob is Features {
  forward load, feature_names, snapshots

  fn rows_as_of(self, _server: Server, requests: Requests) -> Features.rows_as_of {
    :ok(if requests.has("bob") { @rows } else { requests.keys().map(entity => row(entity, 0)) })
  }
}

// Asks about ann, bob and cy in turn. A rejection is a panic, which a test has to allow.
fn fetch_one_by_one() -> List<Row> {
  server = load_sample()
  requests: Requests = Map.of_pairs([("cy", 9), ("bob", 5), ("ann", 9)])
  tasks.isolated(() => fetch(server, requests, batch_size: 1))
}

test "good responses are joined up" {
  with Features = CannedForBob { rows: [row("bob", 5)] } {
    expect fetch_one_by_one() == [row("ann", 0), row("bob", 5), row("cy", 0)]
  }
}

test "a bad second response is rejected, and no request follows it" {
  rows = each(
    [row("bob", 5), row("bob", 6)],
    [row("bob", 2), row("bob", 1)],
    // These would be good rows in the response before, and in the one after.
    [row("ann", 1), row("bob", 1)],
    [row("bob", 1), row("cy", 1)],
  )

  sim.allow_panics(1)
  with Features = CannedForBob { rows } {
    expect fetch_one_by_one() fails tasks.StopReport { .. }
    expect Features.rows_as_of.calls.map(call => call.args.requests.keys()[0]) == ["ann", "bob"]
  }
}
