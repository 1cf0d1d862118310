// Lays out the training file, and the report of labels that have no feature and of warnings.
import csv
import printf
import ./instants
import ./join { Example }
import ./labels { Label, are_same }
import ./warnings { Warning }

pub data ColumnClash { name: Text }

// The server sent a row that doesn't have one value for each feature.
pub data WrongWidth {}

pub type Layout { pub readonly header: List<Text>, pub readonly feature_count: Size }
  // The label's columns come first, then these two, and then the features.
  claim @header.size >= 2 + @feature_count
  claim @header[@header.size - @feature_count - 2] == "feature_status"
  claim @header[@header.size - @feature_count - 1] == "feature_time"
  claim are_distinct(@header)

spec fn are_distinct(names: [Text]) -> Bool {
  every later in 0..names.size {
    every earlier in 0..later { names[earlier] != names[later] }
  }
}

// A name that's used twice is refused, since a reader could take a feature for the label.
pub fn Layout.new(label_columns: [Text], feature_names: [Text]) -> Layout {
  spec names = label_columns + ["feature_status", "feature_time"] + feature_names
  claim succeeds == are_distinct(names)
  claim if succeeds {
    result.header == names and result.feature_count == feature_names.size
  }

  header = label_columns + ["feature_status", "feature_time"] + feature_names
  var seen = Set<Text>()
  for at, name in header {
    invariant every other in seen { header[..at].has(other) }

    if seen.has(name) { fail ColumnClash { name } }
    seen.add(name)
  }

  Layout { header, feature_count: feature_names.size }
}

// The position of the column feature_status, which is also the number of the label's own columns.
pub spec fn Layout.status_column(self) -> Int { @header.size - @feature_count - 2 }

// True if there's a cell under each name of the header: the label's own, and then its feature or a
// mark that it has none.
pub spec fn Layout.shows(self, cells: [List<u8>], example: Example) -> Bool {
  status = @status_column()
  cells.size == @header.size
    and are_same(example.label.cells, cells[..status])
    and match example.feature {
      some(row) => cells[status] == "found"
        and instants.means(cells[status + 1], row.time)
        and are_same(row.values, cells[status + 2..])
      none => cells[status] == "missing" and every cell in cells[status + 1..] { cell == "" }
    }
}

// True if a CSV reader finds the header in the text, and then one row for each example, in order.
pub spec fn Layout.is_file_of(self, text: [u8], examples: [Example]) -> Bool {
  opaque
  rows = csv.table_of(text, ',')
  rows.size == 1 + examples.size
    and are_same(@header, rows[0])
    and every at, example in examples { @shows(rows[1 + at], example) }
}

spec fn bytes_of(cells: [Text]) -> [List<u8>] { cells.map(cell => cell.bytes) }

fn Layout.cells(self, example: Example) -> List<Text> {
  proved require example.label.cells.size == @status_column()
  claim fails == (example.feature is some(row) and row.values.size != @feature_count)
  claim if succeeds { @shows(bytes_of(result), example) }

  row = example.feature
    else return example.label.cells + ["missing", ""] + List.filled(@feature_count, "")

  if row.values.size != @feature_count { fail WrongWidth {} }
  example.label.cells + ["found", instants.format_utc(row.time)] + row.values
}

pub fn Layout.to_csv(self, examples: [Example]) -> Text {
  proved require every example in examples { example.label.cells.size == @status_column() }
  claim fails == any example in examples {
    example.feature is some(row) and row.values.size != @feature_count
  }

  claim if succeeds { @is_file_of(result, examples) }

  var writer = csv.Writer.for_programs(',', line_ending: :lf)
  spec var written: [List<Text>] = [@header]
  spec empty = writer.pending_text()
  writer.write_row(@header)
  proof csv.written_table_grows(writer.pending_text(), empty, written, 0, writer)
  for at, example in examples {
    invariant written.size == 1 + at and written[0] == @header

    // The text so far reads back as those rows.
    invariant csv.is_written_table(writer.pending_text(), written, ',', false)
    invariant every done in 0..at { @shows(bytes_of(written[1 + done]), examples[done]) }

    cells = @cells(example)
    spec before = writer.pending_text()
    spec written = written + [cells]
    writer.write_row(cells)
    proof csv.written_table_grows(writer.pending_text(), before, written, 1 + at, writer)
  }

  proof csv.written_table_reads_back(writer.pending_text(), written, ',', false)
  prove every at in 0..written.size {
    csv.table_of(writer.pending_text(), ',')[at] == bytes_of(written[at])
  }

  writer.take_text()
}

// True if the text has a line for each label with no feature, in order, then one for each
// warning, and then the counts.
pub spec fn is_report_of(text: [u8], examples: [Example], noticed: [Warning]) -> Bool {
  opaque
  missing = examples.filter(example => example.feature is none)
  total = decimal_with_commas(examples.size)
    + if examples.size == 1 { " label: " } else { " labels: " }
  text
    == missing.flat_map(example => missing_line(example.label).bytes)
      + noticed.flat_map(warning => warning.line().bytes)
      + total
      + decimal_with_commas(examples.size - missing.size)
      + " found, "
      + decimal_with_commas(missing.size)
      + " missing\n"
}

fn missing_line(label: Label) -> Text {
  // An entity can't break its line, and so forge another one.
  claim result.bytes.find('\n') == result.size - 1

  entity = printf.replace_control_chars(label.entity)
  "line {label.line}: no feature for {entity} at or before {instants.format_utc(label.time)}\n"
}

pub fn report(examples: [Example], noticed: [Warning]) -> Text {
  claim is_report_of(result, examples, noticed)

  var text = "", missing = 0
  for at, example in examples {
    invariant missing == examples[..at].filter(done => done.feature is none).size
    invariant text == examples[..at]
      .filter(done => done.feature is none)
      .flat_map(done => missing_line(done.label).bytes)

    if example.feature is not none { continue }
    text.add(missing_line(example.label))
    missing += 1
  }

  spec missing_lines = text
  for at, warning in noticed {
    invariant text.bytes == missing_lines.bytes + noticed[..at].flat_map(done => done.line().bytes)

    text.add(warning.line())
  }

  total = examples.size.with_noun("label", "labels")
  found = examples.size - missing
  text + "{total}: {found.with_commas()} found, {missing.with_commas()} missing\n"
}
