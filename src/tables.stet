// The feature tables that a run joins.

// A table with no name is the snapshot folder itself.
pub data Table { name: Text? = none }

// What comes before one of the table's columns, lines or files, to tell it from another table's.
pub spec fn Table.prefix_bytes(self, separator: [u8]) -> [u8] {
  if @name is some(name) { name.bytes + separator } else { [] }
}

pub fn Table.prefix(self, separator: Str) -> Text {
  claim result.bytes == @prefix_bytes(separator)

  if @name is some(name) { name + separator } else { "" }
}

pub fn Table.folder(self, snapshot_folder: Path) -> Path {
  if @name is some(name) { "{snapshot_folder}/{name}" } else { snapshot_folder }
}
