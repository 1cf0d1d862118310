// Pairs each label with the latest feature row that was known at its time.
import ./features { Row, Snapshot }
import ./labels { Label }
import ./tables { Table }

// One table's part in a run. `features` has an item for each label, in order.
pub data Joined {
  table: Table,
  feature_names: List<Text>,
  features: List<Row?>,
  snapshots: List<Snapshot>,
}

pub spec fn fits(feature: Row?, width: Int) -> Bool {
  if feature is some(row) { row.values.size == width } else { true }
}

// False if a row that a label needs doesn't have one value for each feature.
pub fn Joined.has_right_widths(self) -> Bool {
  claim result == every feature in @features { fits(feature, @feature_names.size) }

  not @features.any(feature => feature is some(row) and row.values.size != @feature_names.size)
}

spec fn qualifies(row: Row, label: Label, table: Table) -> Bool {
  row.entity == label.entity and row.time + table.delay <= label.time
}

// True if `feature` is the latest of the rows that qualify, or is none because no row does.
pub spec fn is_latest(feature: Row?, label: Label, rows: [Row], table: Table) -> Bool {
  chosen = feature else return every row in rows { not qualifies(row, label, table) }
  rows.has(chosen) and qualifies(chosen, label, table) and every row in rows {
    if qualifies(row, label, table) { row.time <= chosen.time }
  }
}

// True if no event sees another entity, or a row before the table's delay has passed.
pub spec fn is_safe(features: [Row?], events: [Label], table: Table) -> Bool {
  features.size == events.size and every at, label in events {
    if features[at] is some(row) {
      row.entity == label.entity and label.time - row.time >= table.delay
    }
  }
}

pub fn point_in_time(events: [Label], rows: [Row], table: Table) -> List<Row?> {
  proved require features.ordered(rows)
  claim result.size == events.size
  claim every at, feature in result { is_latest(feature, events[at], rows, table) }
  claim is_safe(result, events, table)

  events.map(label => latest_feature(label, rows, table))
}

fn latest_feature(label: Label, rows: [Row], table: Table) -> Row? {
  proved require features.ordered(rows)
  claim is_latest(result, label, rows, table)

  // This may be before the year 0, so it isn't an Instant.
  last_stamp: i128 = label.time - table.delay
  end = rows.partition_point(row => {
    row.entity < label.entity or (row.entity == label.entity and row.time <= last_stamp)
  })

  if end > 0 and rows[end - 1].entity == label.entity { rows[end - 1] } else { none }
}
