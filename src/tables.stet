// The feature tables that a run joins.

const name_characters = ascii_set_where(c => c is 'a'..='z' | 'A'..='Z' | '0'..='9' | '_' | '-')

// With no dot or slash, a name can only be a subfolder's.
pub type Name = Text where is_name(it), "a name has only ASCII letters, digits, _ and -"

fn is_name(text: Str) -> Bool {
  not text.is_empty() and text.bytes.all(byte => name_characters.has(byte))
}

// A table with no name is the snapshot folder itself.
pub data Table { name: Name? = none }

// What comes before one of the table's columns, lines or files, to tell it from another table's.
pub spec fn Table.prefix_bytes(self, separator: [u8]) -> [u8] {
  if @name is some(name) { name.bytes + separator } else { [] }
}

pub fn Table.prefix(self, separator: Str) -> Text {
  claim result.bytes == @prefix_bytes(separator)

  if @name is some(name) { name + separator } else { "" }
}

pub fn Table.folder(self, snapshot_folder: Path) -> Path {
  if @name is some(name) { "{snapshot_folder}/{name}" } else { snapshot_folder }
}

// The options don't go together. The message names one of them.
pub data BadOptions { message: LogLine }

spec fn are_distinct(names: [Name]) -> Bool {
  every later in 0..names.size {
    every earlier in 0..later { names[earlier] != names[later] }
  }
}

// True if these are the tables with these names, in order, or if there are no names, the snapshot
// folder itself.
pub spec fn are_chosen_by(chosen: [Table], names: [Name]) -> Bool {
  if names.size == 0 { return chosen.size == 1 and chosen[0].name is none }
  chosen.size == names.size and every at, table in chosen { table.name == names[at] }
}

pub fn choose(names: [Name]) -> List<Table> {
  claim succeeds == are_distinct(names)
  claim if succeeds { are_chosen_by(result, names) }

  var seen = Set<Name>()
  for name in names {
    if seen.has(name) {
      fail BadOptions { message: "--table {name} was given twice" }
    }

    seen.add(name)
  }

  if names.is_empty() { [Table {}] } else { names.map(name => Table { name }) }
}
