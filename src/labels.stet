// Reads the file of labeled events.
import csv
import ./instants { Instant }

// `cells` is the label's whole row as it was written, including its entity and time.
pub data Label { line: Int, entity: Text, time: Instant, cells: List<Text> }

pub data LabelFile { columns: List<Text>, labels: List<Label> }

pub type BadLabels =
  | csv(csv.ParseError)
  | no_column(Text)
  | no_entity(line: Int)
  | bad_time(line: Int)

pub BadLabels is Shown {
  fn text(self) -> Text {
    match self {
      :csv(error) => "{error}"
      :no_column(name) => "there's no column named {name}"
      :no_entity(line) => "line {line}: the entity is empty"
      :bad_time(line) => "line {line}: expected a time such as 2026-03-01T09:30:00Z"
    }
  }
}

// A row that can't be read fails the whole file, since skipping it would drop a label.
pub fn parse(text: Str) -> LabelFile {
  read_rows(text) catch csv.ParseError(error) { fail BadLabels.csv(error) }
}

fn read_rows(text: Str) -> LabelFile {
  var reader = csv.named_reader(text, ',')
  entity_column = reader.names.find("entity") else fail BadLabels.no_column("entity")
  time_column = reader.names.find("time") else fail BadLabels.no_column("time")

  var labels = List<Label>()
  while reader.next() {
    line = reader.line
    entity = reader.row[entity_column]
    if entity.is_empty() { fail BadLabels.no_entity(line) }
    time = instants.parse(reader.row[time_column]) else fail BadLabels.bad_time(line)
    labels.push(Label { line, entity, time, cells: reader.row })
  }

  LabelFile { columns: reader.names, labels }
}
