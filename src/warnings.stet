// Finds what the report has to say about input that was passed over, or may be cut short.
import printf
import system
import ./labels { LabelFile }
import ./listings { Listing, TableFolder, TopFolder }

pub table Problem     | wording: Str {
  not_read            | "is in the snapshot folder, but wasn't read"
  no_final_line_break | "has no final line break, so it may be cut short"
}

// The name is kept as bytes, since it might not be UTF-8, and its bytes decide the order.
pub data Warning { name: List<u8>, problem: Problem }

pub fn Warning.line(self) -> Text {
  // A name can't break its line, and so forge another one.
  claim result.bytes.find('\n') == result.size - 1

  "warning: {printf.replace_control_chars(@name.utf8_lossy())} {@problem.wording}\n"
}

spec fn is_passed_over_in_table(entry: Text, folder: TableFolder) -> Bool {
  name = system.raw_name_bytes(entry)
  name.first() != '.' and every snapshot in folder.snapshots { snapshot.name != name }
}

// True if the warning is about the entry with this name in the table's folder.
spec fn is_about(warning: Warning, name: [u8], folder: TableFolder) -> Bool {
  warning.name == folder.table.prefix_bytes("/") + name
}

// True if each of the folder's entries that should have a warning has one.
spec fn cover_table(warnings: [Warning], folder: TableFolder) -> Bool {
  (every entry in folder.entries {
    if is_passed_over_in_table(entry, folder) {
      any warning in warnings {
        warning.problem == :not_read and is_about(warning, system.raw_name_bytes(entry), folder)
      }
    }
  })
    and every snapshot in folder.snapshots {
      snapshot.ends_in_line_feed or any warning in warnings {
        warning.problem == :no_final_line_break and is_about(warning, snapshot.name, folder)
      }
    }
}

// True if one of the folder's entries should have this warning.
spec fn is_due_in_table(warning: Warning, folder: TableFolder) -> Bool {
  match warning.problem {
    :not_read => any entry in folder.entries {
      is_passed_over_in_table(entry, folder)
        and is_about(warning, system.raw_name_bytes(entry), folder)
    }
    :no_final_line_break => any snapshot in folder.snapshots {
      not snapshot.ends_in_line_feed and is_about(warning, snapshot.name, folder)
    }
  }
}

fn for_table(folder: TableFolder) -> List<Warning> {
  claim cover_table(result, folder)
  claim every warning in result { is_due_in_table(warning, folder) }

  prefix = folder.table.prefix("/").into_bytes()
  read_names = Set.of(folder.snapshots.map(snapshot => snapshot.name))
  passed_over = folder.entries.filter_map(entry => {
    name = system.raw_name_bytes(entry)
    if name.starts_with(".") or read_names.has(name) { return none }
    Warning { name: prefix + name, problem: :not_read }
  })

  cut_short = folder.snapshots
    .filter(snapshot => not snapshot.ends_in_line_feed)
    .map(snapshot => Warning { name: prefix + snapshot.name, problem: :no_final_line_break })

  passed_over + cut_short
}

spec fn is_passed_over_at_top(entry: Text, top: TopFolder) -> Bool {
  system.raw_name_bytes(entry).first() != '.' and not top.table_names.has(entry)
}

// True if the warning says that this entry of the top folder wasn't read.
spec fn says_not_read(warning: Warning, entry: Text) -> Bool {
  warning.problem == :not_read and warning.name == system.raw_name_bytes(entry)
}

spec fn cover_top(warnings: [Warning], top: TopFolder) -> Bool {
  every entry in top.entries {
    if is_passed_over_at_top(entry, top) {
      any warning in warnings { says_not_read(warning, entry) }
    }
  }
}

spec fn is_due_at_top(warning: Warning, top: TopFolder) -> Bool {
  any entry in top.entries {
    is_passed_over_at_top(entry, top) and says_not_read(warning, entry)
  }
}

fn for_top(top: TopFolder) -> List<Warning> {
  claim cover_top(result, top)
  claim every warning in result { is_due_at_top(warning, top) }

  table_names = Set.of(top.table_names)
  top.entries.filter_map(entry => {
    name = system.raw_name_bytes(entry)
    if name.starts_with(".") or table_names.has(entry) { return none }
    Warning { name, problem: :not_read }
  })
}

// True if these are all of the folders' warnings, and no others, in the order of their names'
// bytes.
spec fn are_for_folders(warnings: [Warning], listing: Listing) -> Bool {
  opaque
  (every folder in listing.table_folders { cover_table(warnings, folder) })
    and (if listing.top is some(top) { cover_top(warnings, top) })
    and (every warning in warnings {
      (any folder in listing.table_folders { is_due_in_table(warning, folder) })
        or (listing.top is some(top) and is_due_at_top(warning, top))
    })
    and every at in 1..warnings.size { warnings[at - 1].name <= warnings[at].name }
}

fn for_folders(listing: Listing) -> List<Warning> {
  claim are_for_folders(result, listing)

  in_tables = listing.table_folders.flat_map(folder => for_table(folder))
  prove every folder in listing.table_folders { cover_table(in_tables, folder) }
  at_top: List<Warning> = if listing.top is some(top) { for_top(top) } else { [] }
  (in_tables + at_top).sorted_by(warning => warning.name[..])
}

// True if the first warning is about the labels file, unless that ends in a line feed, and the rest
// are the folders'.
pub spec fn are_for_inputs(warnings: [Warning], file: LabelFile, listing: Listing) -> Bool {
  opaque
  if file.ends_in_line_feed { return are_for_folders(warnings, listing) }
  warnings.first() is some(first)
    and first.name == "the labels file"
    and first.problem == :no_final_line_break
    and are_for_folders(warnings[1..], listing)
}

pub fn for_inputs(file: LabelFile, listing: Listing) -> List<Warning> {
  claim are_for_inputs(result, file, listing)

  folder_warnings = for_folders(listing)
  if file.ends_in_line_feed { return folder_warnings }
  [Warning { name: copy "the labels file".bytes, problem: :no_final_line_break }] + folder_warnings
}
