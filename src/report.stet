// Words the report: a line for each label with no values, then the warnings, and then the counts.
import printf
import ./instants { Instant }
import ./join { Joined }
import ./labels { Label }
import ./warnings { Warning }

// The report's lines about one label: one for each table that has no values for it, in order.
spec fn lines_about(at: Int, events: [Label], joined: [Joined]) -> [u8] {
  joined.flat_map(part => line_about(at, events, part))
}

spec fn line_about(at: Int, events: [Label], part: Joined) -> [u8] {
  (some(label), some(feature)) = (events.get(at), part.features.get(at)) else return []
  match feature {
    :found(_) => []
    :expired(stamp) => part.table.prefix_bytes(": ") + expired_line(label, stamp).bytes
    :missing => part.table.prefix_bytes(": ") + missing_line(label).bytes
  }
}

spec fn counts_of(part: Joined) -> [u8] {
  part.table.prefix_bytes(": ")
    + decimal_with_commas(part.features.size)
    + (if part.features.size == 1 { " label: " } else { " labels: " })
    + decimal_with_commas(part.features.count(feature => feature is :found(_)))
    + " found, "
    + decimal_with_commas(part.features.count(feature => feature is :missing))
    + " missing"
    + if part.table.max_age is none {
      "\n"
    } else {
      ", "
        + decimal_with_commas(part.features.count(feature => feature is :expired(_)))
        + " expired\n"
    }
}

// A line for each warning, and then each table's counts.
pub spec fn summary_of(joined: [Joined], noticed: [Warning]) -> [u8] {
  noticed.flat_map(warning => warning.line().bytes) + joined.flat_map(part => counts_of(part))
}

// True if the text has the lines about each label, in order, and then the summary.
pub spec fn is_report_of(
  text: [u8],
  events: [Label],
  joined: [Joined],
  noticed: [Warning],
) -> Bool {
  opaque
  (every part in joined { part.features.size == events.size })
    and text
      == range_list(0, events.size).flat_map(at => lines_about(at, events, joined))
        + summary_of(joined, noticed)
}

fn missing_line(label: Label) -> Text {
  // An entity can't break its line, and so forge another one.
  claim result.bytes.find('\n') == result.size - 1

  entity = printf.replace_control_chars(label.entity)
  "line {label.line}: no feature for {entity} at or before {instants.format_utc(label.time)}\n"
}

fn expired_line(label: Label, stamp: Instant) -> Text {
  claim result.bytes.find('\n') == result.size - 1

  entity = printf.replace_control_chars(label.entity)
  "line {label.line}: expired feature for {entity}, stamped {instants.format_utc(stamp)}\n"
}

fn counts_line(part: Joined) -> Text {
  claim result.bytes == counts_of(part)

  total = part.features.size.with_noun("label", "labels")
  found = part.features.count(feature => feature is :found(_)).with_commas()
  missing = part.features.count(feature => feature is :missing).with_commas()
  counts = part.table.prefix(": ") + "{total}: {found} found, {missing} missing"
  if part.table.max_age is none { return counts + "\n" }

  expired = part.features.count(feature => feature is :expired(_)).with_commas()
  counts + ", {expired} expired\n"
}

// The end of the report, which has no line about any one label.
pub fn summary(joined: [Joined], noticed: [Warning]) -> Text {
  claim result.bytes == summary_of(joined, noticed)

  var text = ""
  for at, warning in noticed {
    invariant text.bytes == noticed[..at].flat_map(done => done.line().bytes)

    text.add(warning.line())
  }

  spec warning_lines = text
  for number, part in joined {
    invariant text.bytes == warning_lines.bytes + joined[..number].flat_map(done => counts_of(done))

    text.add(counts_line(part))
  }

  text
}

pub fn whole(events: [Label], joined: [Joined], noticed: [Warning]) -> Text {
  proved require every part in joined { part.features.size == events.size }
  claim is_report_of(result, events, joined, noticed)

  var text = ""
  for at, label in events {
    invariant text.bytes == range_list(0, at).flat_map(done => lines_about(done, events, joined))

    spec earlier_lines = text
    for number, part in joined {
      invariant text.bytes
        == earlier_lines.bytes + joined[..number].flat_map(done => line_about(at, events, done))

      match part.features[at] {
        :found(_) => {}
        :expired(stamp) => text.add(part.table.prefix(": ") + expired_line(label, stamp))
        :missing => text.add(part.table.prefix(": ") + missing_line(label))
      }
    }
  }

  text.add(summary(joined, noticed))
  text
}
