// Reads the file of labeled events.
import csv
import ./instants { Instant }

// `cells` is the label's whole row as it was written, including its entity and time.
pub data Label { line: Int, entity: Text, time: Instant, cells: List<Text> }

pub data LabelFile { columns: List<Text>, labels: List<Label>, ends_in_line_feed: Bool }

pub type BadLabels =
  | csv(csv.ParseError)
  | no_column(Text)
  | no_entity(line: Int)
  | bad_time(line: Int)

pub BadLabels is Shown {
  fn text(self) -> Text {
    match self {
      :csv(error) => "{error}"
      :no_column(name) => "there's no column named {name}"
      :no_entity(line) => "line {line}: the entity is empty"
      :bad_time(line) => "line {line}: expected a time such as 2026-03-01T09:30:00Z"
    }
  }
}

// True if the label's entity and time are the ones in its own cells.
pub spec fn matches_cells(label: Label, columns: [Text]) -> Bool {
  label.cells.size == columns.size
    and columns.find("entity") is some(entity_column)
    and columns.find("time") is some(time_column)
    and label.entity == label.cells[entity_column]
    and instants.means(label.cells[time_column], label.time)
}

// True if these are the cells of a row that `csv.table_of` found.
pub spec fn are_same(cells: [Text], written: [List<u8>]) -> Bool {
  cells.size == written.size and every at in 0..cells.size { cells[at].bytes == written[at] }
}

// True if the text's first row is the file's columns, each row after that is its next label, and
// the file says how the text ends.
pub spec fn is_read_from(file: LabelFile, text: [u8]) -> Bool {
  opaque
  rows = csv.table_of(csv.without_bom(text, true), ',')
  rows.size == 1 + file.labels.size
    and file.ends_in_line_feed == (text.last() == '\n')
    and are_same(file.columns, rows[0])
    and file.columns.has("entity")
    and file.columns.has("time")
    and every at, label in file.labels {
      are_same(label.cells, rows[1 + at]) and matches_cells(label, file.columns)
    }
}

// A row that can't be read fails the whole file, since skipping it would drop a label.
pub fn parse(text: Str) -> LabelFile {
  claim if succeeds { is_read_from(result, text) }

  read_rows(text) catch csv.ParseError(error) { fail BadLabels.csv(error) }
}

fn read_rows(text: Str) -> LabelFile {
  claim if succeeds { is_read_from(result, text) }

  var reader = csv.named_reader(text, ',')
  entity_column = reader.names.find("entity") else fail BadLabels.no_column("entity")
  time_column = reader.names.find("time") else fail BadLabels.no_column("time")

  spec rows = csv.table_of(csv.without_bom(text, true), ',')
  proof csv.table_splits_at_first_record(reader.names, csv.without_bom(text, true), ',')

  var labels = List<Label>()
  while reader.next() {
    invariant labels.size < rows.size
      and csv.table_of(reader.remaining(), ',') == rows[1 + labels.size..]

    // Each label so far has the cells of its own row, and takes its entity and time from them.
    invariant every at, label in labels {
      are_same(label.cells, rows[1 + at]) and matches_cells(label, reader.names)
    }

    line = reader.line
    entity = reader.row[entity_column]
    if entity.is_empty() { fail BadLabels.no_entity(line) }
    time = instants.parse(reader.row[time_column]) else fail BadLabels.bad_time(line)
    labels.push(Label { line, entity, time, cells: reader.row })
  }

  LabelFile { columns: reader.names, labels, ends_in_line_feed: text.ends_with("\n") }
}
