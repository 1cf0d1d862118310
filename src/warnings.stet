// Finds what the report has to say about input that was passed over, or may be cut short.
import printf
import system
import ./features { Snapshot }
import ./labels { LabelFile }

pub table Problem     | wording: Str {
  not_read            | "is in the snapshot folder, but wasn't read"
  no_final_line_break | "has no final line break, so it may be cut short"
}

// The name is kept as bytes, since it might not be UTF-8, and its bytes decide the order.
pub data Warning { name: List<u8>, problem: Problem }

pub fn Warning.line(self) -> Text {
  // A name can't break its line, and so forge another one.
  claim result.bytes.find('\n') == result.size - 1

  "warning: {printf.replace_control_chars(@name.utf8_lossy())} {@problem.wording}\n"
}

spec fn is_passed_over(name: [u8], snapshots: [Snapshot]) -> Bool {
  name.first() != '.' and every snapshot in snapshots { snapshot.name != name }
}

// True if these are all of the warnings, and no others, for a folder that has these entries and
// from which the server read these snapshots. They're in the order of their names' bytes.
spec fn are_for_folder(warnings: [Warning], entries: [Text], snapshots: [Snapshot]) -> Bool {
  opaque
  (every entry in entries {
    name = system.raw_name_bytes(entry)
    if is_passed_over(name, snapshots) { warnings.has(Warning { name, problem: :not_read }) }
  })
    and (every snapshot in snapshots {
      snapshot.ends_in_line_feed
        or warnings.has(Warning { name: snapshot.name, problem: :no_final_line_break })
    })
    and (every warning in warnings {
      match warning.problem {
        :not_read => is_passed_over(warning.name, snapshots)
          and any entry in entries { system.raw_name_bytes(entry) == warning.name }
        :no_final_line_break =>
          snapshots.has(Snapshot { name: warning.name, ends_in_line_feed: false })
      }
    })
    and every at in 1..warnings.size { warnings[at - 1].name <= warnings[at].name }
}

fn for_folder(entries: [Text], snapshots: [Snapshot]) -> List<Warning> {
  claim are_for_folder(result, entries, snapshots)

  read_names = Set.of(snapshots.map(snapshot => snapshot.name))
  passed_over = entries
    .map(entry => system.raw_name_bytes(entry))
    .filter(name => not name.starts_with(".") and not read_names.has(name))
    .map(name => Warning { name, problem: :not_read })
  cut_short = snapshots
    .filter(snapshot => not snapshot.ends_in_line_feed)
    .map(snapshot => Warning { name: snapshot.name, problem: :no_final_line_break })

  (passed_over + cut_short).sorted_by(warning => warning.name[..])
}

// True if the first warning is about the labels file, unless that ends in a line feed, and the rest
// are the folder's.
pub spec fn are_for_inputs(
  warnings: [Warning],
  file: LabelFile,
  entries: [Text],
  snapshots: [Snapshot],
) -> Bool {
  opaque
  if file.ends_in_line_feed { return are_for_folder(warnings, entries, snapshots) }
  warnings.first() is some(first)
    and first.name == "the labels file"
    and first.problem == :no_final_line_break
    and are_for_folder(warnings[1..], entries, snapshots)
}

pub fn for_inputs(file: LabelFile, entries: [Text], snapshots: [Snapshot]) -> List<Warning> {
  claim are_for_inputs(result, file, entries, snapshots)

  folder_warnings = for_folder(entries, snapshots)
  if file.ends_in_line_feed { return folder_warnings }
  [Warning { name: copy "the labels file".bytes, problem: :no_final_line_break }] + folder_warnings
}
