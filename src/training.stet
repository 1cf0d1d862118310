// Lays out the training file.
import csv
import ./instants
import ./join { Feature, Joined }
import ./labels { LabelFile, are_same }
import ./tables { Table }

pub data ColumnClash { name: Text }

pub ColumnClash is Shown {
  // A LogLine quotes a name that's empty or isn't a plain word.
  fn text(self) -> LogLine { "the training file would have two columns named {@name}" }
}

pub spec fn are_distinct(names: [List<u8>]) -> Bool {
  every later in 0..names.size {
    every earlier in 0..later { names[earlier] != names[later] }
  }
}

spec fn bytes_of(cells: [Text]) -> [List<u8>] { cells.map(cell => cell.bytes) }

// A name that's used twice is refused, since a reader could take a feature for the label.
pub fn check_distinct(names: [Text]) {
  claim succeeds == are_distinct(bytes_of(names))

  var seen = Set<Text>()
  for at, name in names {
    invariant every other in seen { names[..at].has(other) }

    if seen.has(name) { fail ColumnClash { name } }
    seen.add(name)
  }
}

// The position of a table's first column. The label's own columns come first, and then each table
// has a status, a stamp and its features.
pub spec fn start_of(number: Int, file: LabelFile, joined: [Joined]) -> Int {
  file.columns.size + joined[..number].sum(earlier => 2 + earlier.feature_names.size)
}

// True if the table's columns are in the header from `start` on, each under the table's prefix.
pub spec fn has_columns(header: [List<u8>], start: Int, table: Table, names: [Text]) -> Bool {
  prefix = table.prefix_bytes("__")
  0 <= start <= header.size - 2 - names.size
    and header[start] == prefix + "feature_status"
    and header[start + 1] == prefix + "feature_time"
    and every at, name in names { header[start + 2 + at] == prefix + name.bytes }
}

pub fn columns_of(table: Table, feature_names: [Text]) -> List<Text> {
  claim result.size == 2 + feature_names.size
  claim has_columns(bytes_of(result), 0, table, feature_names)

  prefix = table.prefix("__")
  [prefix + "feature_status", prefix + "feature_time"] + feature_names.map(name => prefix + name)
}

// True if the header has the label's columns and then each table's, in order, and no others.
pub spec fn is_header_of(header: [List<u8>], file: LabelFile, joined: [Joined]) -> Bool {
  header.size == start_of(joined.size, file, joined)
    and are_same(file.columns, header[..file.columns.size])
    and every number, part in joined {
      has_columns(header, start_of(number, file, joined), part.table, part.feature_names)
    }
}

fn header_of(file: LabelFile, joined: [Joined]) -> List<Text> {
  claim is_header_of(bytes_of(result), file, joined)

  var header = file.columns
  for part in joined { header.append(columns_of(part.table, part.feature_names)) }
  header
}

// True if the cells from `start` on show a feature of this width, or a mark that it has no values.
pub spec fn shows(cells: [List<u8>], start: Int, width: Int, feature: Feature) -> Bool {
  0 <= start <= cells.size - 2 - width and match feature {
    :found(row) => cells[start] == "found"
      and instants.means(cells[start + 1], row.time)
      and row.values.size == width
      and every at, value in row.values { cells[start + 2 + at] == value.bytes }
    :expired(stamp) => cells[start] == "expired"
      and instants.means(cells[start + 1], stamp)
      and every at in 0..width { cells[start + 2 + at] == "" }
    :missing => cells[start] == "missing"
      and cells[start + 1] == ""
      and every at in 0..width { cells[start + 2 + at] == "" }
  }
}

fn cells_of(feature: Feature, width: Size) -> List<Text> {
  proved require join.fits(feature, width)
  claim result.size == 2 + width and shows(bytes_of(result), 0, width, feature)

  match feature {
    :found(row) => ["found", instants.format_utc(row.time)] + row.values
    :expired(stamp) => ["expired", instants.format_utc(stamp)] + List.filled(width, "")
    :missing => ["missing", ""] + List.filled(width, "")
  }
}

// True if each label has a cell for each of the file's columns, and an item that fits in each
// table.
pub spec fn are_aligned(file: LabelFile, joined: [Joined]) -> Bool {
  (every label in file.labels { label.cells.size == file.columns.size }) and every part in joined {
    part.features.size == file.labels.size
      and every feature in part.features { join.fits(feature, part.feature_names.size) }
  }
}

// True if there's a cell under each name of the header: the label's own, and then what each table
// has for it.
pub spec fn is_row_of(cells: [List<u8>], at: Int, file: LabelFile, joined: [Joined]) -> Bool {
  cells.size == start_of(joined.size, file, joined)
    and are_same(file.labels[at].cells, cells[..file.columns.size])
    and every number, part in joined {
      shows(cells, start_of(number, file, joined), part.feature_names.size, part.features[at])
    }
}

fn row_of(at: Size, file: LabelFile, joined: [Joined]) -> List<Text> {
  proved require are_aligned(file, joined) and at < file.labels.size
  claim is_row_of(bytes_of(result), at, file, joined)

  var cells = file.labels[at].cells
  for part in joined {
    cells.append(cells_of(part.features[at], part.feature_names.size))
  }

  cells
}

// True if a CSV reader finds the header in the text, with no name twice, and then one row for each
// label, in order.
pub spec fn is_file_of(text: [u8], file: LabelFile, joined: [Joined]) -> Bool {
  opaque
  rows = csv.table_of(text, ',')
  are_aligned(file, joined)
    and rows.size == 1 + file.labels.size
    and is_header_of(rows[0], file, joined)
    and are_distinct(rows[0])
    and every at in 0..file.labels.size { is_row_of(rows[1 + at], at, file, joined) }
}

pub fn to_csv(file: LabelFile, joined: [Joined]) -> Text {
  proved require are_aligned(file, joined) and file.columns.size > 0
  claim if fails {
    any header_of(_, _) returned names { not are_distinct(bytes_of(names)) }
  }

  claim if succeeds { is_file_of(result, file, joined) }

  header = header_of(file, joined)
  check_distinct(header)

  var writer = csv.Writer.for_programs(',', line_ending: :lf)
  spec var written: [List<Text>] = [header]
  spec empty = writer.pending_text()
  writer.write_row(header)
  proof csv.written_table_grows(writer.pending_text(), empty, written, 0, writer)
  for at in 0..file.labels.size {
    invariant written.size == 1 + at and written[0] == header

    // The text so far reads back as those rows.
    invariant csv.is_written_table(writer.pending_text(), written, ',', false)
    invariant every done in 0..at { is_row_of(bytes_of(written[1 + done]), done, file, joined) }

    cells = row_of(at, file, joined)
    spec before = writer.pending_text()
    spec written = written + [cells]
    writer.write_row(cells)
    proof csv.written_table_grows(writer.pending_text(), before, written, 1 + at, writer)
  }

  proof csv.written_table_reads_back(writer.pending_text(), written, ',', false)
  prove every at in 0..written.size {
    csv.table_of(writer.pending_text(), ',')[at] == bytes_of(written[at])
  }

  writer.take_text()
}
