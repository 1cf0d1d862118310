// What a whole run promises about the training file and the report. run_rules.stet ties these to
// the calls that write them. They follow each label from the text that was read to what's written.
import csv
import io
import time
import ./features { Features, Snapshot }
import ./history
import ./join { Feature, Joined }
import ./labels { Label, LabelFile }
import ./listings { Listing }
import ./report
import ./tables { Table }
import ./training
import ./warnings

// True if the server was asked about the label, and `feature` is what it should have, given all of
// the rows in the server's responses.
spec fn is_latest_served(feature: Feature, label: Label, table: Table) -> Bool {
  history.was_asked_about(label) and any history.fetch(_, _, _) returned rows {
    history.are_all_served(rows) and join.is_right(feature, label, rows, table)
  }
}

// True if the server loaded this table, and no other.
pub spec fn was_loaded(table: Table) -> Bool {
  Features.load returned :ok(_) and every Features.load(_, name) returned _ { name == table.name }
}

// True if `part` has what the server said of this table, with the feature that each label should
// have. This is about the calls that one table's join makes.
pub spec fn is_join_of(part: Joined, table: Table, file: LabelFile) -> Bool {
  part.table == table
    and was_loaded(table)
    and Features.feature_names returned part.feature_names
    and Features.snapshots returned part.snapshots
    and part.features.size == file.labels.size
    and every at, label in file.labels { is_latest_served(part.features[at], label, table) }
}

// True if none of the snapshots is the file that has this stat.
pub spec fn excludes_file(snapshots: [Snapshot], stat: io.Stat?) -> Bool {
  opaque
  if stat is some(file) {
    every snapshot in snapshots {
      snapshot.device != file.device or snapshot.inode != file.inode
    }
  } else {
    true
  }
}

spec fn was_listed(path: Path, entries: [Text]) -> Bool {
  any io.list_names(listed) returned names { listed == path and names == entries }
}

// True if the listing has each table's folder, with the snapshots that the server says it read
// there, and if the tables have names, the folder that holds them.
pub spec fn is_listing_of(listing: Listing, joined: [Joined], snapshot_folder: Path) -> Bool {
  names = joined.filter_map(part => part.table.name)
  listing.table_folders.size == joined.size
    and (every at, folder in listing.table_folders {
      folder.table == joined[at].table
        and was_listed(folder.table.folder(snapshot_folder), folder.entries)
        and folder.snapshots == joined[at].snapshots
    })
    and match listing.top {
      none => names.size == 0
      some(top) =>
        names.size > 0 and top.table_names == names and was_listed(snapshot_folder, top.entries)
    }
}

// True if `text` is the right report for these labels, tables and folders.
pub spec fn is_report(text: [u8], file: LabelFile, joined: [Joined], listing: Listing) -> Bool {
  any warnings.for_inputs(_, _) returned noticed {
    warnings.are_for_inputs(noticed, file, listing)
      and report.is_report_of(text, file.labels, joined, noticed)
  }
}

// True if `text` has all of that report's warnings and counts, and nothing else.
pub spec fn is_summary(text: [u8], file: LabelFile, joined: [Joined], listing: Listing) -> Bool {
  any warnings.for_inputs(_, _) returned noticed {
    warnings.are_for_inputs(noticed, file, listing) and text == report.summary_of(joined, noticed)
  }
}

// How long before the label's time the stamp is, in nanoseconds.
spec fn age_of(feature_time: [u8], label_time: [u8]) -> Int? {
  (seconds, nanos, _) = try time.parsed_timestamp(feature_time)
  (label_seconds, label_nanos, _) = try time.parsed_timestamp(label_time)
  (label_seconds - seconds) * 1_000_000_000 + label_nanos - nanos
}

// True if a row shows nothing of the table before its delay has passed, and has no value that's
// older than its maximum age.
spec fn is_in_time(feature_time: [u8], label_time: [u8], values: [List<u8>], table: Table) -> Bool {
  has_values = any value in values { value != "" }
  if feature_time == "" { return not has_values }
  age_of(feature_time, label_time) is some(age)
    and age >= table.delay
    and if has_values and table.max_age is some(max_age) { age <= max_age }
}

// The harm that must never happen, as someone who has only the file and the command line would look
// for it: by the names in its header. The table's `width` features follow its stamp.
pub spec fn has_no_leak(text: [u8], table: Table, width: Int) -> Bool {
  opaque
  rows = csv.table_of(text, ',')
  rows.size > 0
    and rows[0].find("time") is some(time_column)
    and rows[0].find(table.prefix_bytes("__") + "feature_time") is some(stamp_column)
    and 0 <= width < rows[0].size - stamp_column
    and every row in rows[1..] {
      row.size == rows[0].size
        and is_in_time(row[stamp_column], row[time_column], row[stamp_column + 1..][..width], table)
    }
}

// The join is safe, and the file shows both of a label's times under their own names.
pub proof fn joins_never_leak(text: [u8], file: LabelFile, joined: [Joined]) {
  require training.is_file_of(text, file, joined),
    file.columns.has("time"),
    every label in file.labels { labels.matches_cells(label, file.columns) },
    every part in joined { join.is_safe(part.features, file.labels, part.table) }
  claim every part in joined { has_no_leak(text, part.table, part.feature_names.size) }
}
