// Has the Python server load one table and serve its rows, and says what went wrong if it didn't.
import cli
import grants
import runtime
import tasks
import ./failures { BadFile, TableProblem }
import ./features { Features, Row, Server, Snapshot }
import ./history
import ./label_input { LabelInput }
import ./labels { LabelFile }
import ./promises
import ./tables { Table }
import ./training

// The sandbox doesn't grant such a path, so the server would find the folder unreadable.
pub fn check_folder_name(snapshots: cli.File) {
  if snapshots.text().has('\n') {
    fail BadFile {
      message: "the snapshot folder's name has a line break in it, so the feature server can't be given it",
    }
  }
}

fn start_server(snapshots: grants.Readable, table: Table) -> Server {
  match take Server.load(snapshots, table.name) {
    :ok(server) => server
    :failed(error) => fail TableProblem.bad_snapshots(error.message)
    :timed_out | :canceled | :malformed =>
      fail TableProblem.server_stopped("the feature server didn't start")
  }
}

// What the server supplies for a table: the names of its features, its rows, and the files that it
// took them from.
pub data Fetched { feature_names: List<Text>, rows: List<Row>, snapshots: List<Snapshot> }

spec fn is_fetched_for(fetched: Fetched, table: Table, file: LabelFile) -> Bool {
  promises.was_loaded(table)
    and Features.feature_names returned fetched.feature_names
    and Features.snapshots returned fetched.snapshots
    and history.fetch returned fetched.rows
    and features.ordered(fetched.rows)
    and history.are_all_served(fetched.rows)
    and every label in file.labels { history.was_asked_about(label) }
}

fn ask_server(folder: grants.Readable, table: Table, input: LabelInput) -> Fetched {
  claim if succeeds { is_fetched_for(result, table, input.file) }
  claim if succeeds {
    promises.excludes_file(result.snapshots, input.stat_when_read)
  }

  server = start_server(folder, table)
  snapshots = server.snapshots()
  input.check_not_among(snapshots)
  feature_names = server.feature_names()

  // The whole header is checked later. This saves the user a long wait for the commonest clash.
  training.check_distinct(input.file.columns + training.columns_of(table, feature_names))

  rows = history.fetch(server, history.requests_for(input.file.labels)) catch _ {
    fail TableProblem.response_rejected("it can't be read as rows")
  }

  Fetched { feature_names, rows, snapshots }
}

// A call panics if Python crashes, or if its response breaks one of the port's guarded claims.
// Isolating the calls gives each of those a message and an exit code of its own.
pub fn fetch_rows(folder: grants.Readable, table: Table, input: LabelInput) -> Fetched {
  claim if succeeds { is_fetched_for(result, table, input.file) }
  claim if succeeds {
    promises.excludes_file(result.snapshots, input.stat_when_read)
  }

  tasks.isolated(() => ask_server(folder, table, input)) catch tasks.StopReport(report) {
    if runtime.last_stop()?.kind == "Ensures" {
      fail TableProblem.response_rejected(
        "a row wasn't requested, is after the requested time, or is out of entity-then-time order"
      )
    }

    fail TableProblem.server_stopped("fetching the features stopped: {report}")
  }
}
