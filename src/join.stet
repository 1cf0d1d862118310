// Pairs each label with the latest feature row that was known at its time, unless it's too old.
import ./features { Row, Snapshot }
import ./instants { Instant }
import ./labels { Label }
import ./tables { Table }

// What a table has for a label. An expired row keeps only its stamp, so its values can't be
// written.
pub type Feature = found(Row) | expired(Instant) | missing

// One table's part in a run. `features` has an item for each label, in order.
pub data Joined {
  table: Table,
  feature_names: List<Text>,
  features: List<Feature>,
  snapshots: List<Snapshot>,
}

pub spec fn fits(feature: Feature, width: Int) -> Bool {
  if feature is :found(row) { row.values.size == width } else { true }
}

// False if a row that a label needs doesn't have one value for each feature.
pub fn Joined.has_right_widths(self) -> Bool {
  claim result == every feature in @features { fits(feature, @feature_names.size) }

  not @features.any(feature => feature is :found(row) and row.values.size != @feature_names.size)
}

spec fn qualifies(row: Row, label: Label, table: Table) -> Bool {
  row.entity == label.entity and row.time + table.delay <= label.time
}

// True if `feature` is the latest of the rows that qualify, or is none because no row does.
spec fn is_latest(feature: Row?, label: Label, rows: [Row], table: Table) -> Bool {
  chosen = feature else return every row in rows { not qualifies(row, label, table) }
  rows.has(chosen) and qualifies(chosen, label, table) and every row in rows {
    if qualifies(row, label, table) { row.time <= chosen.time }
  }
}

spec fn is_too_old(stamp: Int, label: Label, table: Table) -> Bool {
  table.max_age is some(max_age) and stamp + max_age < label.time
}

// True if this is what the label should have from a table with these rows.
pub spec fn is_right(feature: Feature, label: Label, rows: [Row], table: Table) -> Bool {
  match feature {
    :found(row) => is_latest(row, label, rows, table) and not is_too_old(row.time, label, table)
    :expired(stamp) => is_too_old(stamp, label, table)
      and any row in rows { row.time == stamp and is_latest(row, label, rows, table) }
    :missing => is_latest(none, label, rows, table)
  }
}

// True if no event sees another entity, anything of a row before the table's delay has passed, or
// values that are older than its maximum age.
pub spec fn is_safe(features: [Feature], events: [Label], table: Table) -> Bool {
  features.size == events.size and every at, label in events {
    match features[at] {
      :found(row) => row.entity == label.entity
        and label.time - row.time >= table.delay
        and if table.max_age is some(max_age) { label.time - row.time <= max_age }
      :expired(stamp) => label.time - stamp >= table.delay
      :missing => true
    }
  }
}

pub fn point_in_time(events: [Label], rows: [Row], table: Table) -> List<Feature> {
  proved require features.ordered(rows)
  claim result.size == events.size
  claim every at, feature in result { is_right(feature, events[at], rows, table) }
  claim is_safe(result, events, table)

  events.map(label => feature_of(label, rows, table))
}

fn feature_of(label: Label, rows: [Row], table: Table) -> Feature {
  proved require features.ordered(rows)
  claim is_right(result, label, rows, table)

  row = latest_row(label, rows, table) else return :missing
  age: i128 = label.time - row.time
  if table.max_age is some(max_age) and age > max_age { :expired(row.time) } else { :found(row) }
}

fn latest_row(label: Label, rows: [Row], table: Table) -> Row? {
  proved require features.ordered(rows)
  claim is_latest(result, label, rows, table)

  // This may be before the year 0, so it isn't an Instant.
  last_stamp: i128 = label.time - table.delay
  end = rows.partition_point(row => {
    row.entity < label.entity or (row.entity == label.entity and row.time <= last_stamp)
  })

  if end > 0 and rows[end - 1].entity == label.entity { rows[end - 1] } else { none }
}
