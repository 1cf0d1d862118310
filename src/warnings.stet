// Finds what the report has to say about input that was passed over, or may be cut short.
import printf
import system
import ./features { Snapshot }
import ./labels { LabelFile }
import ./tables { Table }

pub table Problem     | wording: Str {
  not_read            | "is in the snapshot folder, but wasn't read"
  no_final_line_break | "has no final line break, so it may be cut short"
}

// The name is kept as bytes, since it might not be UTF-8, and its bytes decide the order.
pub data Warning { name: List<u8>, problem: Problem }

pub fn Warning.line(self) -> Text {
  // A name can't break its line, and so forge another one.
  claim result.bytes.find('\n') == result.size - 1

  "warning: {printf.replace_control_chars(@name.utf8_lossy())} {@problem.wording}\n"
}

// A folder's entries, and which of them were read as snapshots or as tables. The report puts
// `table`'s name before theirs.
pub data Folder {
  table: Table,
  entries: List<Text>,
  snapshots: List<Snapshot> = [],
  table_names: List<Text> = [],
}

spec fn Folder.passed_over(self, entry: Text) -> Bool {
  name = system.raw_name_bytes(entry)
  name.first() != '.'
    and not @table_names.has(entry)
    and every snapshot in @snapshots { snapshot.name != name }
}

// True if the warning is about the folder's entry with this name.
spec fn Folder.is_named_in(self, warning: Warning, name: [u8]) -> Bool {
  warning.name == @table.prefix_bytes("/") + name
}

// True if each of the folder's entries that should have a warning has one.
spec fn Folder.is_covered_by(self, warnings: [Warning]) -> Bool {
  (every entry in @entries {
    if @passed_over(entry) {
      any warning in warnings {
        warning.problem == :not_read and @is_named_in(warning, system.raw_name_bytes(entry))
      }
    }
  })
    and every snapshot in @snapshots {
      snapshot.ends_in_line_feed or any warning in warnings {
        warning.problem == :no_final_line_break and @is_named_in(warning, snapshot.name)
      }
    }
}

// True if one of the folder's entries should have this warning.
spec fn Folder.calls_for(self, warning: Warning) -> Bool {
  match warning.problem {
    :not_read => any entry in @entries {
      @passed_over(entry) and @is_named_in(warning, system.raw_name_bytes(entry))
    }
    :no_final_line_break => any snapshot in @snapshots {
      not snapshot.ends_in_line_feed and @is_named_in(warning, snapshot.name)
    }
  }
}

fn for_folder(folder: Folder) -> List<Warning> {
  claim folder.is_covered_by(result)
  claim every warning in result { folder.calls_for(warning) }

  prefix = folder.table.prefix("/").into_bytes()
  table_names = Set.of(folder.table_names)
  read_names = Set.of(folder.snapshots.map(snapshot => snapshot.name))
  passed_over = folder.entries.filter_map(entry => {
    name = system.raw_name_bytes(entry)
    if name.starts_with(".") or table_names.has(entry) or read_names.has(name) { return none }
    Warning { name: prefix + name, problem: :not_read }
  })

  cut_short = folder.snapshots
    .filter(snapshot => not snapshot.ends_in_line_feed)
    .map(snapshot => Warning { name: prefix + snapshot.name, problem: :no_final_line_break })

  passed_over + cut_short
}

// True if these are all of the folders' warnings, and no others, in the order of their names'
// bytes.
spec fn are_for_folders(warnings: [Warning], folders: [Folder]) -> Bool {
  opaque
  (every folder in folders { folder.is_covered_by(warnings) })
    and (every warning in warnings {
      any folder in folders { folder.calls_for(warning) }
    })
    and every at in 1..warnings.size { warnings[at - 1].name <= warnings[at].name }
}

fn for_folders(folders: [Folder]) -> List<Warning> {
  claim are_for_folders(result, folders)

  folders.flat_map(folder => for_folder(folder)).sorted_by(warning => warning.name[..])
}

// True if the first warning is about the labels file, unless that ends in a line feed, and the rest
// are the folders'.
pub spec fn are_for_inputs(warnings: [Warning], file: LabelFile, folders: [Folder]) -> Bool {
  opaque
  if file.ends_in_line_feed { return are_for_folders(warnings, folders) }
  warnings.first() is some(first)
    and first.name == "the labels file"
    and first.problem == :no_final_line_break
    and are_for_folders(warnings[1..], folders)
}

pub fn for_inputs(file: LabelFile, folders: [Folder]) -> List<Warning> {
  claim are_for_inputs(result, file, folders)

  folder_warnings = for_folders(folders)
  if file.ends_in_line_feed { return folder_warnings }
  [Warning { name: copy "the labels file".bytes, problem: :no_final_line_break }] + folder_warnings
}
