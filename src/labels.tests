const noon = "1970-01-01T12:00:00Z"

test "columns are found by name, and every cell is kept as it was written" {
  file = parse("\u{feff}note,time,entity\r\n\"a,\nb\",{noon},ann\r\n\r\n,{noon}, bob\r\n")
  time: Instant = 43_200_000_000_000
  expect file.columns == ["note", "time", "entity"]
  expect file.labels == [
    Label { line: 2, entity: "ann", time, cells: ["a,\nb", noon, "ann"] },
    Label { line: 5, entity: " bob", time, cells: ["", noon, " bob"] },
  ]
}

// The claims say nothing of a file that's refused, so this checks that a good one never is.
test "a good file is accepted, whatever its cells hold" (rows: List<(Text, Instant, Text)>) {
  var writer = csv.Writer.for_programs(',')
  writer.write_row(["entity", "note", "time"])
  for (name, time, note) in rows {
    writer.write_row(["{name}.", note, instants.format_utc(time)])
  }

  expect parse(writer.take_text()).labels.map(label => (label.entity, label.time, label.cells[1]))
    == rows.map(((name, time, note)) => ("{name}.", time, note))
}

test "a file can have no labels" { expect parse("entity,time\n").labels.is_empty() }

test "a bad header is refused" {
  expect parse("") fails :no_column("entity")
  expect parse("entity,when\n") fails :no_column("time")
  expect parse("entity,time,time\n") fails :csv(csv.ParseError { kind: :duplicate_column, .. })
}

test "a bad row is refused with its line, and isn't skipped" {
  start = "entity,time\nann,{noon}\n"
  expect parse("{start},{noon}\n") fails :no_entity(3)
  expect parse("{start}bob,1970-01-01\n") fails :bad_time(3)
  expect parse("{start}bob\n") fails :csv(csv.ParseError { line: 3, kind: :wrong_cell_count })
}

test "damage never makes a label with the wrong number of cells" (position: u8, damage: Text) {
  var text = "entity,time,note\nann,{noon},\"a\"\nbob,{noon},b\n"
  text.insert(Int(position) % text.size, damage)
  file = parse(text) catch _ { return }
  expect file.labels.all(label => label.cells.size == file.columns.size)
}
