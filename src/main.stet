// bridge --snapshots FOLDER --labels FILE --out FILE [--report FILE]
//        [--table NAME]... [--delay [NAME=]SPAN]... [--max-age [NAME=]SPAN]...
//
// Joins labeled events to the features that the Python server had for them at the time.
import cli
import grants
import io
import system
import ./command_line { Options }
import ./failures { BadFile, TableFailure }
import ./features { Features }
import ./history
import ./label_input
import ./listings
import ./outputs
import ./promises
import ./report
import ./run_rules
import ./server_calls
import ./table_joins
import ./tables
import ./training
import ./warnings

fn run(options: Options) {
  chosen = tables.choose(options.table_names, options.delays, options.max_ages)
  outputs.check_all(options)
  server_calls.check_folder_name(options.snapshots)
  input = label_input.load(options.labels.path())
  joined = table_joins.join_tables(grants.readable(options.snapshots.path()), chosen, input)
  prove every part in joined { promises.excludes_file(part.snapshots, input.stat_when_read) }
  text = training.to_csv(input.file, joined)
  proof promises.joins_never_leak(text, input.file, joined)

  // The folders are listed this late so that an export which arrived during the run is named too.
  listing = listings.list_folders(options.snapshots.path(), joined)
  noticed = warnings.for_inputs(input.file, listing)

  // A link may have changed since the first check, which only saves the user a long wait.
  outputs.check_all(options)
  io.save(options.out.path(), text)

  whole_report = report.whole(input.file.labels, joined, noticed)
  if options.report is some(report_file) {
    // That save took time. And on a disk that ignores case, only now can a clash with it be seen.
    outputs.check_report(report_file.path(), options)
    io.save(report_file.path(), whole_report)
    io.write_stdout(report.summary(joined, noticed))
  } else {
    io.write_stdout(whole_report)
  }
}

fn report_error(exit_code: u8, message: Str) -> u8 {
  io.report(exit_code, "bridge: {system.unquoted_line(message)}")
}

fn main() -> u8 {
  // Apart from --help, it only reports success if it has saved the training file and printed. The
  // rules below say what's printed, and that any report file is saved before that.
  claim if result == 0 {
    cli.read<Options> failed cli.Error { reason: :help, .. }
      or (io.save returned _ and io.write_stdout returned _)
  }

  options = cli.read<Options>("bridge", reject_repeats: true) catch e { return cli.report(e) }
  run(options) catch e {
    return match e {
      tables.BadOptions(bad) => report_error(2, "{bad.message} (see --help)")
      io.Error(error) => report_error(1, error.unquoted())
      BadFile(bad) => report_error(1, bad.message)
      training.ColumnClash(clash) => report_error(1, "{clash}")
      TableFailure(failure) => report_error(failure.exit_code(), failure.message())
    }
  }

  0
}

// The rules of a whole run. Stet only accepts them in this file.

// A table is fetched once, and that stops at the first rejected response. A run can't then ask
// again, even of another table, or save without it.
claim before history.fetch(_, _, _) inside table_joins.join_table { not history.fetch called }
claim never uses Features.rows_as_of except [history.fetch]
claim before table_joins.join_table(_, _, _) { table_joins.has_no_table_failed() }
claim before io.save(_, _, _) { table_joins.has_no_table_failed() }

// A crash in Python is a panic in its caller, so only the function that catches those may call it.
claim never uses Features except [server_calls.fetch_rows]

// What's saved first is the training file, and no label in it is joined to itself.
claim before io.save(_, text, _) { io.save called or run_rules.is_training_file(text) }
claim before io.save(_, _, _) { run_rules.were_labels_not_served() }

// The report is given once that file is saved. It's printed once, and only the command-line parser
// prints anything else.
claim before io.write_stdout(text) { io.save returned _ and run_rules.gives_report(text) }
claim before io.write_stdout(_) { io.write_stdout never called }
claim never uses Stdout except [io.write_stdout, cli.read, cli.report]

// The only changes to files are an atomic save of --out and then, if that succeeded, one of
// --report. Both come before anything is printed.
claim never uses files except [files.read, io.save]
claim before io.save(path, _, _) { run_rules.is_next_output(path) }

claim before io.save(_, _, _) {
  io.save.calls.size <= 1 and io.save never failed and io.write_stdout never called
}
