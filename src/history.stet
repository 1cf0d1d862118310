// Asks the server for the rows that the labels may need. Each entity is requested once, as of its
// last label, so a row crosses from Python once however many labels use it. A table's delay is
// left to the join, since a time that far back might not be an Instant.
import ./features { Features, Requests, Row, Server, ordered }
import ./labels { Label }

// True if the server has answered a request for this entity, as of the label's time or later.
pub spec fn was_asked_about(label: Label) -> Bool {
  any Features.rows_as_of(_, sent) returned answer {
    answer is :ok(_) and sent.get(label.entity) is some(time) and label.time <= time
  }
}

// True if the rows are the ones in the server's responses, with none lost and none made up.
pub spec fn are_all_served(rows: [Row]) -> Bool {
  (every Features.rows_as_of(_, _) returned answer {
    answer is :ok(served) and every row in served { rows.has(row) }
  })
    and every row in rows {
      any Features.rows_as_of(_, _) returned answer { answer is :ok(served) and served.has(row) }
    }
}

// A call that breaks one of the port's guarded claims has no result.
spec fn was_none_rejected() -> Bool {
  every call in Features.rows_as_of.calls { call.result is some(:ok(_)) }
}

pub fn requests_for(events: [Label]) -> Requests {
  // Every label is covered, and no request goes past the labels.
  claim every label in events {
    result.get(label.entity) is some(time) and label.time <= time
  }

  claim every entity, time in result {
    any label in events { label.entity == entity and label.time == time }
  }

  var requests: Requests = Map()
  for label in events {
    edit latest = requests.get_or_insert(label.entity, label.time)
    latest = max(latest, label.time)
  }

  requests
}

// The server gave no answer, or one that doesn't fit the types of a row.
pub data Unreadable {}

// Sends the requests in batches, in entity order, so that the responses join up in order too.
pub fn fetch(server: Server, requests: Requests, batch_size: Int = 1000) -> List<Row> {
  require batch_size > 0
  claim if succeeds { ordered(result) }

  // Every request is sent, and the result has just the rows that came back.
  claim if succeeds {
    every entity, time in requests {
      any Features.rows_as_of(_, sent) returned _ { sent.get(entity) == time }
    }
  }

  claim if succeeds { are_all_served(result) }

  // No response that breaks the rules gets past the port. This is worded apart from the port's own
  // checks, so that loosening one of them loses the proof.
  claim every Features.rows_as_of(_, sent) returned answer {
    if answer is :ok(served) {
      ordered(served)
        and every row in served { sent.get(row.entity) is some(time) and row.time <= time }
    }
  }

  // Once a response has been rejected, nothing more is asked, and no rows are returned.
  claim before Features.rows_as_of(_, _) { was_none_rejected() }
  claim if succeeds { was_none_rejected() }

  entities = requests.keys().sorted()

  var rows = List<Row>(), start = 0
  while start < entities.size {
    // Each batch's entities come after every row so far, which is why appending keeps the order.
    invariant every row in rows {
      every later in start..entities.size { row.entity < entities[later] }
    }

    invariant every at in 0..start {
      any Features.rows_as_of(_, sent) returned _ {
        sent.get(entities[at]) == requests.get(entities[at])
      }
    }

    end = start + min(batch_size, entities.size - start)
    batch = requests_of(entities[start..end], requests)
    :ok(served) = server.rows_as_of(batch) else fail Unreadable {}
    prove every row in served {
      any at in start..end { row.entity == entities[at] }
    }

    rows.append(served)
    start = end
  }

  rows
}

fn requests_of(entities: [Text], requests: Requests) -> Requests {
  claim every entity in entities { result.get(entity) == requests.get(entity) }
  claim every entity, _ in result { entities.has(entity) }

  Map.of(entities, entity => (entity, requests[entity]))
}
