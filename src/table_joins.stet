// Takes each table in turn, and joins the labels to the rows that the server has for it.
import grants
import ./failures { TableFailure, TableProblem }
import ./history
import ./join { Joined }
import ./label_input { LabelInput }
import ./promises
import ./server_calls { Fetched }
import ./tables { Table }

// This is all that a table's features depend on, so the other tables can't change them.
fn join_table(folder: grants.Readable, table: Table, input: LabelInput) -> Joined {
  claim if succeeds {
    history.fetch returned _ and promises.is_join_of(result, table, input.file)
  }

  claim if succeeds {
    join.is_safe(result.features, input.file.labels, table) and result.has_right_widths()
  }

  claim if succeeds {
    promises.excludes_file(result.snapshots, input.stat_when_read)
  }

  Fetched { feature_names, rows, snapshots } = server_calls.fetch_rows(folder, table, input)
  part = Joined {
    table,
    feature_names,
    features: join.point_in_time(input.file.labels, rows, table),
    snapshots,
  }

  if not part.has_right_widths() {
    fail TableProblem.response_rejected("a row doesn't have one value for each feature")
  }

  part
}

// The tables take turns, so the server only has to hold one at a time.
pub fn join_tables(folder: grants.Readable, chosen: [Table], input: LabelInput) -> List<Joined> {
  claim if succeeds {
    result.size == chosen.size and every at, part in result {
      join_table(_, chosen[at], input) returned part
        and part.table == chosen[at]
        and part.has_right_widths()
        and join.is_safe(part.features, input.file.labels, part.table)
        and promises.excludes_file(part.snapshots, input.stat_when_read)
    }
  }

  claim if succeeds { has_no_table_failed() }

  var joined = List<Joined>()
  for table in chosen {
    part = join_table(folder, table, input) catch TableProblem(problem) {
      fail TableFailure { table, problem }
    }

    joined.push(part)
  }

  joined
}

// A call that fails or panics has no result.
pub spec fn has_no_table_failed() -> Bool {
  every call in join_table.calls { call.result is not none }
}
