import grants
import ./fakes { label }
import ./instants

fn load_sample() -> Server {
  :ok(server) = Server.load(grants.readable("testdata/snapshots")) else panic("the sample loads")
  server
}

test "each entity is requested as of its last label" {
  expect requests_for([label("bob", 7), label("ann", -1), label("bob", 9), label("bob", 8)])
    == Map.of_pairs([("ann", -1), ("bob", 9)])
}

test "the rows are the same whatever the size of a batch" {
  batch_size = each(1..=5)
  time = instants.parse("2026-03-08T00:00:00Z") else panic("that's a time")
  requests: Requests = Map.of_pairs([("cy", time), ("bob", time - 1), ("al", time), ("ann", time)])
  rows = fetch(load_sample(), requests, batch_size)
  expect rows.map(row => "{row.entity} {row.values[0]}") == ["ann 3", "ann 4", "bob 1", "cy 2"]
  expect Features.rows_as_of.calls.size == 4.ceil_div(batch_size)
}

test "an answer that can't be read isn't taken to mean no rows" {
  Features.rows_as_of.answer_next(each(:malformed, :timed_out, :canceled))
  expect fetch(load_sample(), Map.of_pairs([("ann", 0)])) fails Unreadable {}
}
