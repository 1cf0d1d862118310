// The feature tables that a run joins, and the schedule of each.
import ./spans { Span }

const name_characters = ascii_set_where(c => c is 'a'..='z' | 'A'..='Z' | '0'..='9' | '_' | '-')

// With no dot or slash, a name can only be a subfolder's.
pub type Name = Text where is_name(it), "a name has only ASCII letters, digits, _ and -"

fn is_name(text: Str) -> Bool {
  not text.is_empty() and text.bytes.all(byte => name_characters.has(byte))
}

// A table with no name is the snapshot folder itself. A row is known from its stamp plus `delay`,
// and has expired once its stamp is more than `max_age` ago.
pub data Table { name: Name? = none, delay: Span = 0, max_age: Span? = none }

// What comes before one of the table's columns, lines or files, to tell it from another table's.
pub spec fn Table.prefix_bytes(self, separator: [u8]) -> [u8] {
  if @name is some(name) { name.bytes + separator } else { [] }
}

pub fn Table.prefix(self, separator: Str) -> Text {
  claim result.bytes == @prefix_bytes(separator)

  if @name is some(name) { name + separator } else { "" }
}

pub fn Table.folder(self, snapshot_folder: Path) -> Path {
  if @name is some(name) { "{snapshot_folder}/{name}" } else { snapshot_folder }
}

// The options don't go together. The message names one of them.
pub data BadOptions { message: Text }

// An option's value: NAME=SPAN for one table, or SPAN for all of them.
data Setting { name: Name?, span: Span }

fn parse_setting(text: Str) -> Setting? {
  claim if result is some(setting) {
    prefix = Table { name: setting.name }.prefix_bytes("=")
    prefix.is_prefix_of(text) and spans.means(text.bytes[prefix.size..], setting.span)
  }

  (name, some(span)) = text.cut('=') else return Setting { name: none, span: try spans.parse(text) }
  Setting { name: try Name.of(name), span: try spans.parse(span) }
}

// True if `span` is what one of an option's values gives under this name, or is none because none
// of them has the name.
spec fn is_given(span: Span?, name: Name?, values: [Text]) -> Bool {
  if span is some(given) {
    any value in values { parse_setting(value) == Setting { name, span: given } }
  } else {
    every value in values {
      parse_setting(value) is some(setting) and setting.name != name
    }
  }
}

// True if `span` is the table's own, or if it has none of its own, the one for all tables.
spec fn applies(span: Span?, name: Name?, values: [Text]) -> Bool {
  if is_given(none, name, values) {
    is_given(span, none, values)
  } else {
    is_given(span, name, values)
  }
}

// One option's spans. The one for all tables has no name.
type Settings = Map<Name?, Span>

fn read_settings(option: Str, values: [Text], names: Set<Name>) -> Settings {
  claim if succeeds {
    every name: Name? { is_given(result.get(name), name, values) }
  }

  var settings: Settings = Map()
  for value in values {
    Setting { name, span } = parse_setting(value) else fail BadOptions {
      message: "{option} takes SPAN or NAME=SPAN, where NAME is a table and SPAN is one to six digits and then s, m, h or d",
    }

    if name is some(table) and not names.has(table) {
      fail BadOptions { message: "{option} names {table}, which no --table gives" }
    }

    if settings.has(name) {
      which: Text = name else "all tables"
      fail BadOptions { message: "{option} was given twice for {which}" }
    }

    settings[name] = span
  }

  settings
}

fn span_for(name: Name?, settings: Settings) -> Span? { settings.get(name) else settings.get(none) }

// True if these are the tables with these names, in order, or if there are no names, the snapshot
// folder itself. Each has the delay and the maximum age that apply to it.
pub spec fn are_chosen_by(
  chosen: [Table],
  names: [Name],
  delays: [Text],
  max_ages: [Text],
) -> Bool {
  chosen.size == max(names.size, 1) and every at, table in chosen {
    table.name == names.get(at)
      and (applies(table.delay, table.name, delays)
        or (table.delay == 0 and applies(none, table.name, delays)))
      and applies(table.max_age, table.name, max_ages)
  }
}

pub fn choose(names: [Name], delays: [Text], max_ages: [Text]) -> List<Table> {
  claim if succeeds { are_chosen_by(result, names, delays, max_ages) }

  claim if succeeds {
    every name in names { names.count_of(name) == 1 }
  }

  // Otherwise every row would expire before it was known.
  claim if succeeds {
    every table in result {
      if table.max_age is some(max_age) { max_age >= table.delay }
    }
  }

  var seen = Set<Name>()
  for name in names {
    if seen.has(name) {
      fail BadOptions { message: "--table {name} was given twice" }
    }

    seen.add(name)
  }

  delay_settings = read_settings("--delay", delays, seen)
  age_settings = read_settings("--max-age", max_ages, seen)
  table_names: List<Name?> = if names.is_empty() { [none] } else { names.map(name => some(name)) }
  chosen = table_names.map(name => Table {
    name,
    delay: span_for(name, delay_settings) else 0,
    max_age: span_for(name, age_settings),
  })

  for table in chosen {
    if table.max_age is some(max_age) and max_age < table.delay {
      fail BadOptions { message: table.prefix(": ") + "--max-age is less than --delay" }
    }
  }

  chosen
}
