// Pairs each label with the latest feature row that was known at its time.
import ./features { Row, Snapshot }
import ./labels { Label }
import ./tables { Table }

// One table's part in a run. `features` has an item for each label, in order.
pub data Joined {
  table: Table,
  feature_names: List<Text>,
  features: List<Row?>,
  snapshots: List<Snapshot>,
}

pub spec fn fits(feature: Row?, width: Int) -> Bool {
  if feature is some(row) { row.values.size == width } else { true }
}

// False if a row that a label needs doesn't have one value for each feature.
pub fn Joined.has_right_widths(self) -> Bool {
  claim result == every feature in @features { fits(feature, @feature_names.size) }

  not @features.any(feature => feature is some(row) and row.values.size != @feature_names.size)
}

spec fn qualifies(row: Row, label: Label) -> Bool {
  row.entity == label.entity and row.time <= label.time
}

// True if `feature` is the latest of the rows that qualify, or is none because no row does.
pub spec fn is_latest(feature: Row?, label: Label, rows: [Row]) -> Bool {
  chosen = feature else return every row in rows { not qualifies(row, label) }
  rows.has(chosen) and qualifies(chosen, label) and every row in rows {
    if qualifies(row, label) { row.time <= chosen.time }
  }
}

// True if no event sees the future, or another entity.
pub spec fn is_safe(features: [Row?], events: [Label]) -> Bool {
  features.size == events.size and every at, label in events {
    if features[at] is some(row) { row.entity == label.entity and row.time <= label.time }
  }
}

pub fn point_in_time(events: [Label], rows: [Row]) -> List<Row?> {
  proved require features.ordered(rows)
  claim result.size == events.size
  claim every at, feature in result { is_latest(feature, events[at], rows) }
  claim is_safe(result, events)

  events.map(label => latest_feature(label, rows))
}

fn latest_feature(label: Label, rows: [Row]) -> Row? {
  proved require features.ordered(rows)
  claim is_latest(result, label, rows)

  end = rows.partition_point(row => {
    row.entity < label.entity or (row.entity == label.entity and row.time <= label.time)
  })

  if end > 0 and rows[end - 1].entity == label.entity { rows[end - 1] } else { none }
}
