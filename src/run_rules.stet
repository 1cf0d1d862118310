// What has to have happened by the time that a run saves or prints. main.stet claims each of these
// before the call that it's about.
import cli
import io
import ./command_line { Options }
import ./join { Joined }
import ./labels { LabelFile }
import ./listings { Listing }
import ./outputs
import ./promises
import ./table_joins
import ./tables { Table }
import ./training

// True if these are the labels and the tables that the command line names.
spec fn are_inputs_of(file: LabelFile, chosen: [Table], options: Options) -> Bool {
  tables.are_chosen_by(chosen, options.table_names, options.delays, options.max_ages)
    and any io.read_text(from, _) returned labels_text {
      from == options.labels.path() and labels.is_read_from(file, labels_text)
    }
}

// True if this is the training file for those, and no row of it has a value that's too new or too
// old. The claims on join_tables and join_table say what each table holds.
pub spec fn is_training_file(text: [u8]) -> Bool {
  any cli.read<Options>(_, _, _, _, _) returned options {
    any table_joins.join_tables(_, chosen, input) returned joined {
      are_inputs_of(input.file, chosen, options)
        and joined.size == chosen.size
        and training.is_file_of(text, input.file, joined)
        and every at, table in chosen {
          promises.has_no_leak(text, table, joined[at].feature_names.size)
        }
    }
  }
}

// True if the file that --labels names is none of any table's snapshots.
pub spec fn were_labels_not_served() -> Bool {
  any cli.read<Options>(_, _, _, _, _) returned options {
    any io.stat(path) returned stat {
      path == options.labels.path() and every table_joins.join_tables(_, _, _) returned joined {
        every part in joined { promises.excludes_file(part.snapshots, stat) }
      }
    }
  }
}

// True if printing this gives the report about those same labels and tables, and what was in their
// folders once the training file's text was ready.
pub spec fn gives_report(printed: [u8]) -> Bool {
  any cli.read<Options>(_, _, _, _, _) returned options {
    any table_joins.join_tables(_, chosen, input) returned joined {
      are_inputs_of(input.file, chosen, options)
        and training.to_csv returned _
        and after training.to_csv(_, _) returned _ {
          any listings.list_folders(path, parts) returned listing {
            path == options.snapshots.path()
              and parts == joined
              and is_report_or_summary(printed, options, input.file, joined, listing)
          }
        }
    }
  }
}

// True if the whole report is what's printed, or else it was the last thing saved, as --report, and
// what's printed is its summary.
spec fn is_report_or_summary(
  printed: [u8],
  options: Options,
  file: LabelFile,
  joined: [Joined],
  listing: Listing,
) -> Bool {
  match options.report {
    none => promises.is_report(printed, file, joined, listing)
    some(report) => promises.is_summary(printed, file, joined, listing)
      and last io.save(path, saved, _) returned _
      and path == report.path()
      and promises.is_report(saved, file, joined, listing)
  }
}

// True if this is --out, or --report once that's been saved. It was seen to be used for nothing
// else once the text was ready, so none of the run's slow work comes between that look and the
// save.
pub spec fn is_next_output(path: Path) -> Bool {
  any cli.read<Options>(_, _, _, _, _) returned options {
    (if io.save called {
      outputs.is_report_file(path, options)
    } else {
      path == options.out.path()
    })
      and training.to_csv returned _
      and after training.to_csv(_, _) returned _ {
        outputs.is_apart_from_inputs(path, options) and outputs.is_apart_from_standard_output(path)
      }
  }
}
