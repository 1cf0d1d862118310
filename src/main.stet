// bridge --snapshots FOLDER --labels FILE --out FILE
//
// Joins labeled events to the features that the Python server had for them at the time.
import cli
import file_details
import grants
import io
import runtime
import system
import tasks
import ./features { Features, Row, Server, Snapshot }
import ./history
import ./join
import ./labels { LabelFile }
import ./promises
import ./training { Layout }
import ./warnings

// Builds a training file, in which each label has the latest features at or before its time.
data Options {
  snapshots: cli.File,  // the folder of feature snapshots
  labels: cli.File,     // the labeled events, as CSV
  out: cli.File,        // where to save the training file
}

Options is cli.Cli { snapshots as "--snapshots FOLDER" }

const standard_output: Path = "/dev/stdout"

type Failure = bad_file(Text) | rejected(Text) | stopped(Text)

// A fetch stops at the first rejected response. A run can't then ask again, or save without it.
claim before history.fetch(_, _, _) { not history.fetch called }
claim never uses Features.rows_as_of except [history.fetch]
claim before io.save(_, _, _) { history.fetch returned _ }

// A crash in Python is a panic in its caller, so only the function that catches those may call it.
claim never uses Features except [fetch_rows]

// What's saved is the training file for the labels that the command line names.
claim before io.save(_, text, _) {
  any cli.read<Options>(_, _, _, _, _) returned options {
    any io.read_text(from, _) returned labels_text {
      from == options.labels.path() and promises.is_training_file(text, labels_text)
    }
  }
}

// No row of it has a feature from after its label.
claim before io.save(_, text, _) { promises.has_no_leak(text) }

// The report is about those same labels and the snapshot folder, and is printed once the file is
// saved.
claim before io.write_stdout(text) {
  io.save returned _ and any cli.read<Options>(_, _, _, _, _) returned options {
    any io.read_text(from, _) returned labels_text {
      from == options.labels.path()
        and promises.is_report(text, labels_text, options.snapshots.path())
    }
  }
}

// The only change to a file is an atomic save of --out. It was seen to be used for nothing else
// once the text was ready, so none of the run's slow work comes between that look and the save.
claim never uses files except [files.read, io.save]

claim before io.save(path, _, _) {
  any cli.read<Options>(_, _, _, _, _) returned options {
    path == options.out.path()
      and Layout.to_csv returned _
      and after Layout.to_csv(_, _) returned _ {
        is_apart_from_inputs(options) and is_apart_from_report(options)
      }
  }
}

spec fn is_apart_from_inputs(options: Options) -> Bool {
  io.is_same_file(options.out.path(), options.labels.path()) returned false
    and any file_details.resolve_link(out) returned target {
      out == options.out.path() and io.is_within(target, options.snapshots.path()) returned false
    }
}

// A device such as a terminal or /dev/null keeps nothing, so it can take both.
spec fn is_apart_from_report(options: Options) -> Bool {
  io.is_same_file(options.out.path(), standard_output) returned false
    or any io.stat(path) returned stat { path == options.out.path() and stat?.kind == :char_device }
}

fn check_output(options: Options) {
  claim if succeeds {
    is_apart_from_inputs(options) and is_apart_from_report(options)
  }

  if io.is_same_file(options.out.path(), options.labels.path()) {
    fail Failure.bad_file("--out would overwrite the labels")
  }

  if io.is_same_file(options.out.path(), standard_output)
      and io.stat(options.out.path())?.kind != :char_device {
    fail Failure.bad_file("--out is standard output, where the report goes")
  }

  // For a missing folder, is_within would look at its parents, which the limits don't allow.
  snapshots = options.snapshots.path()
  if not io.exists(snapshots) { fail io.error(snapshots, :missing) }

  // A save follows a link to a file that doesn't exist yet, but is_within doesn't.
  if io.is_within(file_details.resolve_link(options.out.path()), snapshots) {
    fail Failure.bad_file("--out is inside the snapshot folder")
  }
}

fn read_labels(options: Options) -> LabelFile {
  text = io.read_text(options.labels.path())
  labels.parse(text) catch e { fail Failure.bad_file("{options.labels}: {e}") }
}

fn start_server(snapshots: grants.Readable) -> Server {
  match take Server.load(snapshots, none) {
    :ok(server) => server
    :failed(error) => fail Failure.bad_file(error.message)
    :timed_out | :canceled | :malformed => fail Failure.stopped("the feature server didn't start")
  }
}

// What the server supplies: the names of its features, which complete the layout, its rows, and the
// files that it took them from.
data Fetched { layout: Layout, rows: List<Row>, snapshots: List<Snapshot> }

spec fn is_fetched_for(fetched: Fetched, file: LabelFile) -> Bool {
  Layout.new returned fetched.layout
    and promises.is_layout_of(fetched.layout, file)
    and Features.snapshots returned fetched.snapshots
    and history.fetch returned fetched.rows
    and features.ordered(fetched.rows)
    and history.are_all_served(fetched.rows)
    and every label in file.labels { history.was_asked_about(label) }
}

fn ask_server(snapshots: grants.Readable, file: LabelFile) -> Fetched {
  claim if succeeds { is_fetched_for(result, file) }

  server = start_server(snapshots)
  layout = Layout(file.columns, server.feature_names()) catch clash {
    // A LogLine quotes a name that's empty or isn't a plain word.
    message: LogLine = "the training file would have two columns named {clash.name}"
    fail Failure.bad_file("{message}")
  }

  rows = history.fetch(server, history.requests_for(file.labels)) catch _ {
    fail Failure.rejected("it can't be read as rows")
  }

  Fetched { layout, rows, snapshots: server.snapshots() }
}

// A call panics if Python crashes, or if its response breaks one of the port's guarded claims.
// Isolating the calls gives each of those a message and an exit code of its own.
fn fetch_rows(snapshots: grants.Readable, file: LabelFile) -> Fetched {
  claim if succeeds { is_fetched_for(result, file) }

  tasks.isolated(() => ask_server(snapshots, file)) catch tasks.StopReport(report) {
    if runtime.last_stop()?.kind == "Ensures" {
      fail Failure.rejected(
        "a row wasn't requested, is after the requested time, or is out of entity-then-time order"
      )
    }

    fail Failure.stopped("fetching the features stopped: {report}")
  }
}

fn run(options: Options) {
  check_output(options)
  file = read_labels(options)
  Fetched { layout, rows, snapshots } = fetch_rows(grants.readable(options.snapshots.path()), file)
  examples = join.point_in_time(file.labels, rows)
  prove promises.are_examples_of(examples, file)
  text = layout.to_csv(examples) catch _ {
    fail Failure.rejected("a row doesn't have one value for each feature")
  }

  proof promises.examples_never_leak(text, layout, file.columns, examples)

  // The folder is listed this late so that an export which arrived during the run is named too.
  noticed = warnings.for_inputs(file, io.list_names(options.snapshots.path()), snapshots)

  // A link may have changed since the first check, which only saves the user a long wait.
  check_output(options)
  io.save(options.out.path(), text)
  io.write_stdout(training.report(examples, noticed))
}

fn report_error(exit_code: u8, message: Str) -> u8 {
  io.report(exit_code, "bridge: {system.unquoted_line(message)}")
}

fn main() -> u8 {
  // Apart from --help, it only reports success if it has saved the file and printed the report.
  claim if result == 0 {
    cli.read<Options> failed cli.Error { reason: :help, .. }
      or (io.save returned _ and io.write_stdout returned _)
  }

  options = cli.read<Options>("bridge") catch e { return cli.report(e) }
  run(options) catch e {
    return match e {
      io.Error(error) => report_error(1, error.unquoted())
      Failure(:bad_file(message) | :stopped(message)) => report_error(1, message)
      Failure(:rejected(reason)) =>
        report_error(3, "the feature server's response was rejected: {reason}")
    }
  }

  0
}
