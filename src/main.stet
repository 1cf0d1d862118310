// bridge --snapshots FOLDER --labels FILE --out FILE [--report FILE]
//        [--table NAME]... [--delay [NAME=]SPAN]... [--max-age [NAME=]SPAN]...
//
// Joins labeled events to the features that the Python server had for them at the time.
import cli
import grants
import io
import system
import ./command_line { Options }
import ./failures { BadFile, TableFailure }
import ./features { Features }
import ./history
import ./join { Joined }
import ./label_input
import ./labels { LabelFile }
import ./listings { Listing }
import ./outputs
import ./promises
import ./server_calls
import ./table_joins
import ./tables { Table }
import ./training
import ./warnings

// A table is fetched once, and that stops at the first rejected response. A run can't then ask
// again, even of another table, or save without it.
claim before history.fetch(_, _, _) inside table_joins.join_table { not history.fetch called }
claim never uses Features.rows_as_of except [history.fetch]
claim before table_joins.join_table(_, _, _) { table_joins.has_no_table_failed() }
claim before io.save(_, _, _) { table_joins.has_no_table_failed() }

// A crash in Python is a panic in its caller, so only the function that catches those may call it.
claim never uses Features except [server_calls.fetch_rows]

// True if these are the labels and the tables that the command line names.
spec fn are_inputs_of(file: LabelFile, chosen: [Table], options: Options) -> Bool {
  tables.are_chosen_by(chosen, options.table_names, options.delays, options.max_ages)
    and any io.read_text(from, _) returned labels_text {
      from == options.labels.path() and labels.is_read_from(file, labels_text)
    }
}

// What's saved first is the training file for those, and no row of it has a value that's too new or
// too old. The claims on join_tables and join_table say what each table holds.
claim before io.save(_, text, _) {
  io.save called or any cli.read<Options>(_, _, _, _, _) returned options {
    any table_joins.join_tables(_, chosen, input) returned joined {
      are_inputs_of(input.file, chosen, options)
        and joined.size == chosen.size
        and training.is_file_of(text, input.file, joined)
        and every at, table in chosen {
          promises.has_no_leak(text, table, joined[at].feature_names.size)
        }
    }
  }
}

// No label is joined to itself: the file that --labels names is none of any table's snapshots.
claim before io.save(_, _, _) {
  any cli.read<Options>(_, _, _, _, _) returned options {
    any io.stat(path) returned stat {
      path == options.labels.path() and every table_joins.join_tables(_, _, _) returned joined {
        every part in joined { promises.excludes_file(part.snapshots, stat) }
      }
    }
  }
}

// The report is about those same labels and tables, and what was in their folders once the training
// file's text was ready. It's given once that file is saved.
claim before io.write_stdout(text) {
  io.save returned _ and any cli.read<Options>(_, _, _, _, _) returned options {
    any table_joins.join_tables(_, chosen, input) returned joined {
      are_inputs_of(input.file, chosen, options)
        and training.to_csv returned _
        and after training.to_csv(_, _) returned _ {
          any listings.list_folders(path, parts) returned listing {
            path == options.snapshots.path()
              and parts == joined
              and is_report_given(text, options, input.file, joined, listing)
          }
        }
    }
  }
}

// It's printed once, and only the command-line parser prints anything else.
claim before io.write_stdout(_) { io.write_stdout never called }
claim never uses Stdout except [io.write_stdout, cli.read, cli.report]

// True if the whole report is what's printed, or else it was the last thing saved, as --report, and
// what's printed is its summary.
spec fn is_report_given(
  printed: [u8],
  options: Options,
  file: LabelFile,
  joined: [Joined],
  listing: Listing,
) -> Bool {
  match options.report {
    none => promises.is_report(printed, file, joined, listing)
    some(report) => promises.is_summary(printed, file, joined, listing)
      and last io.save(path, saved, _) returned _
      and path == report.path()
      and promises.is_report(saved, file, joined, listing)
  }
}

// The only changes to files are an atomic save of --out and then, if that succeeded, one of
// --report. Both come before anything is printed. Each was seen to be used for nothing else once
// the text was ready, so none of the run's slow work comes between that look and the save.
claim never uses files except [files.read, io.save]

claim before io.save(_, _, _) {
  io.save.calls.size <= 1 and io.save never failed and io.write_stdout never called
}

claim before io.save(path, _, _) {
  any cli.read<Options>(_, _, _, _, _) returned options {
    (if io.save called {
      outputs.is_report_file(path, options)
    } else {
      path == options.out.path()
    })
      and training.to_csv returned _
      and after training.to_csv(_, _) returned _ {
        outputs.is_apart_from_inputs(path, options) and outputs.is_apart_from_standard_output(path)
      }
  }
}

fn run(options: Options) {
  chosen = tables.choose(options.table_names, options.delays, options.max_ages)
  outputs.check_all(options)
  server_calls.check_folder_name(options.snapshots)
  input = label_input.load(options.labels.path())
  joined = table_joins.join_tables(grants.readable(options.snapshots.path()), chosen, input)
  prove every part in joined { promises.excludes_file(part.snapshots, input.stat_when_read) }
  text = training.to_csv(input.file, joined)
  proof promises.joins_never_leak(text, input.file, joined)

  // The folders are listed this late so that an export which arrived during the run is named too.
  listing = listings.list_folders(options.snapshots.path(), joined)
  noticed = warnings.for_inputs(input.file, listing)

  // A link may have changed since the first check, which only saves the user a long wait.
  outputs.check_all(options)
  io.save(options.out.path(), text)

  report = training.report(input.file.labels, joined, noticed)
  if options.report is some(report_file) {
    // That save took time. And on a disk that ignores case, only now can a clash with it be seen.
    outputs.check_report(report_file.path(), options)
    io.save(report_file.path(), report)
    io.write_stdout(training.summary(joined, noticed))
  } else {
    io.write_stdout(report)
  }
}

fn report_error(exit_code: u8, message: Str) -> u8 {
  io.report(exit_code, "bridge: {system.unquoted_line(message)}")
}

fn main() -> u8 {
  // Apart from --help, it only reports success if it has saved the training file and printed. The
  // rules at the top say what's printed, and that any report file is saved before that.
  claim if result == 0 {
    cli.read<Options> failed cli.Error { reason: :help, .. }
      or (io.save returned _ and io.write_stdout returned _)
  }

  options = cli.read<Options>("bridge", reject_repeats: true) catch e { return cli.report(e) }
  run(options) catch e {
    return match e {
      tables.BadOptions(bad) => report_error(2, "{bad.message} (see --help)")
      io.Error(error) => report_error(1, error.unquoted())
      BadFile(bad) => report_error(1, bad.message)
      training.ColumnClash(clash) => report_error(1, "{clash}")
      TableFailure(failure) => report_error(failure.exit_code(), failure.message())
    }
  }

  0
}
