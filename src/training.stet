// Lays out the training file, and the report of labels that have no feature.
import csv
import printf
import ./instants
import ./join { Example }

pub data ColumnClash { name: Text }

// The server sent a row that doesn't have one value for each feature.
pub data WrongWidth {}

pub type Layout { header: List<Text>, feature_count: Size }

// A name that's used twice is refused, since a reader could take a feature for the label.
pub fn Layout.new(label_columns: [Text], feature_names: [Text]) -> Layout {
  header = label_columns + ["feature_status", "feature_time"] + feature_names
  var seen = Set<Text>()
  for name in header {
    if seen.has(name) { fail ColumnClash { name } }
    seen.add(name)
  }

  Layout { header, feature_count: feature_names.size }
}

// True if the cells are the label's own, and then its feature or a mark that it has none.
spec fn shows(cells: [Text], example: Example, feature_count: Int) -> Bool {
  status = example.label.cells.size
  cells.size == status + 2 + feature_count
    and cells[..status] == example.label.cells
    and match example.feature {
      some(row) => cells[status] == "found" and cells[status + 2..] == row.values
      none => cells[status] == "missing" and every cell in cells[status + 1..] { cell == "" }
    }
}

fn Layout.cells(self, example: Example) -> List<Text> {
  claim fails == (example.feature is some(row) and row.values.size != @feature_count)
  claim if succeeds { shows(result, example, @feature_count) }

  row = example.feature
    else return example.label.cells + ["missing", ""] + List.filled(@feature_count, "")

  if row.values.size != @feature_count { fail WrongWidth {} }
  example.label.cells + ["found", instants.format_utc(row.time)] + row.values
}

pub fn Layout.to_csv(self, examples: [Example]) -> Text {
  // After the header, there's one row for each example, in order.
  claim if succeeds { csv.Writer.write_row.calls.size == 1 + examples.size }
  claim before csv.Writer.write_row(_, cells) {
    written = csv.Writer.write_row.calls.size
    if written == 0 {
      cells == @header
    } else {
      written <= examples.size and shows(cells, examples[written - 1], @feature_count)
    }
  }

  var writer = csv.Writer.for_programs(',', line_ending: :lf)
  writer.write_row(@header)
  for example in examples { writer.write_row(@cells(example)) }
  writer.take_text()
}

pub fn report(examples: [Example]) -> Text {
  var text = "", missing = 0
  for example in examples {
    if example.feature is not none { continue }
    label = example.label
    entity = printf.replace_control_chars(label.entity)
    text.add(
      "line {label.line}: no feature for {entity} at or before {instants.format_utc(label.time)}\n"
    )
    missing += 1
  }

  total = examples.size.with_noun("label", "labels")
  found = examples.size - missing
  text + "{total}: {found.with_commas()} found, {missing.with_commas()} missing\n"
}
