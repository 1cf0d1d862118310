// What a whole run promises about the training file and the report. main.stet states these as rules
// on the calls that write them. They follow each label from the text that was read to what's
// written.
import csv
import io
import time
import ./features { Features, Row }
import ./history
import ./join { Example }
import ./labels { Label, LabelFile }
import ./training { Layout }
import ./warnings { Warning }

// True if the server was asked about the label, and `feature` is the latest qualifying row in all
// of its responses, or is none because they have no such row.
spec fn is_latest_served(feature: Row?, label: Label) -> Bool {
  history.was_asked_about(label) and any history.fetch(_, _, _) returned rows {
    history.are_all_served(rows) and join.is_latest(feature, label, rows)
  }
}

// True if there's one example for each label, in order, with the feature that it should have.
pub spec fn are_examples_of(examples: [Example], file: LabelFile) -> Bool {
  examples.size == file.labels.size and every at, example in examples {
    example.label == file.labels[at] and is_latest_served(example.feature, example.label)
  }
}

// True if the columns are the labels' own, the two marks, and the features that the server named.
pub spec fn is_layout_of(layout: Layout, file: LabelFile) -> Bool {
  any Features.feature_names(_) returned names {
    layout.header == file.columns + ["feature_status", "feature_time"] + names
      and layout.feature_count == names.size
  }
}

// True if `text` is the right training file for this text of a labels file. The calls that it names
// only supply the values in between, and nothing is assumed about them.
pub spec fn is_training_file(text: [u8], labels_text: [u8]) -> Bool {
  any labels.parse(_) returned file {
    labels.is_read_from(file, labels_text)
      and any Layout.new(_, _) returned layout {
        is_layout_of(layout, file) and any join.point_in_time(_, _) returned examples {
          are_examples_of(examples, file) and layout.is_file_of(text, examples)
        }
      }
  }
}

// True if these are the warnings for the labels, for the snapshots that the server says it read,
// and for what was in the folder once the training file's text was ready.
pub spec fn are_warnings_for(noticed: [Warning], file: LabelFile, folder: Path) -> Bool {
  any Features.snapshots(_) returned snapshots {
    Layout.to_csv returned _
      and after Layout.to_csv(_, _) returned _ {
        any io.list_names(listed) returned entries {
          listed == folder and warnings.are_for_inputs(noticed, file, entries, snapshots)
        }
      }
  }
}

// True if `text` is the right report for this text of a labels file, and this snapshot folder.
pub spec fn is_report(text: [u8], labels_text: [u8], folder: Path) -> Bool {
  any labels.parse(_) returned file {
    labels.is_read_from(file, labels_text) and any join.point_in_time(_, _) returned examples {
      are_examples_of(examples, file) and any warnings.for_inputs(_, _, _) returned noticed {
        are_warnings_for(noticed, file, folder) and training.is_report_of(text, examples, noticed)
      }
    }
  }
}

// True if the row's `feature_time` is empty, or is a time that's no later than its `time`.
spec fn is_known_in_time(feature_time: [u8], label_time: [u8]) -> Bool {
  feature_time == ""
    or (time.parsed_timestamp(feature_time) is some((seconds, nanos, _))
      and time.parsed_timestamp(label_time) is some((label_seconds, label_nanos, _))
      and (seconds - label_seconds) * 1_000_000_000 + nanos <= label_nanos)
}

// The harm that must never happen, as someone who has only the file would look for it: by the names
// in its header, and with none of the program's own types.
pub spec fn has_no_leak(text: [u8]) -> Bool {
  opaque
  rows = csv.table_of(text, ',')
  rows.size > 0
    and rows[0].find("time") is some(time_column)
    and rows[0].find("feature_time") is some(stamp_column)
    and every row in rows[1..] {
      row.size == rows[0].size and is_known_in_time(row[stamp_column], row[time_column])
    }
}

// An Example never has a later row, and the file shows both of its times under their own names.
pub proof fn examples_never_leak(text: [u8], layout: Layout, columns: [Text], examples: [Example]) {
  require layout.is_file_of(text, examples),
    layout.header[..layout.status_column()] == columns,
    columns.has("time"),
    every example in examples { labels.matches_cells(example.label, columns) }
  claim has_no_leak(text)
}
