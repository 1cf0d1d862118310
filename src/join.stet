// Pairs each label with the latest feature row that was known at its time.
import ./features { Row }
import ./labels { Label }

pub type Example { pub readonly label: Label, pub readonly feature: Row? }
  // An event never sees the future, or another entity.
  claim if @feature is some(row) { row.entity == @label.entity and row.time <= @label.time }

spec fn qualifies(row: Row, label: Label) -> Bool {
  row.entity == label.entity and row.time <= label.time
}

// True if `feature` is the latest of the rows that qualify, or is none because no row does.
pub spec fn is_latest(feature: Row?, label: Label, rows: [Row]) -> Bool {
  chosen = feature else return every row in rows { not qualifies(row, label) }
  rows.has(chosen) and qualifies(chosen, label) and every row in rows {
    if qualifies(row, label) { row.time <= chosen.time }
  }
}

pub fn point_in_time(events: [Label], rows: [Row]) -> List<Example> {
  proved require features.ordered(rows)
  claim result.size == events.size
  claim every at, example in result {
    example.label == events[at] and is_latest(example.feature, events[at], rows)
  }

  events.map(label => Example { label, feature: latest_feature(label, rows) })
}

fn latest_feature(label: Label, rows: [Row]) -> Row? {
  proved require features.ordered(rows)
  claim is_latest(result, label, rows)

  end = rows.partition_point(row => {
    row.entity < label.entity or (row.entity == label.entity and row.time <= label.time)
  })

  if end > 0 and rows[end - 1].entity == label.entity { rows[end - 1] } else { none }
}
