// Finds what the report has to say about input that was passed over.
import printf
import system
import ./features { Snapshot }

pub table Problem | wording: Str {
  not_read        | "is in the snapshot folder, but wasn't read"
}

// The name is kept as bytes, since it might not be UTF-8, and its bytes decide the order.
pub data Warning { name: List<u8>, problem: Problem }

pub fn Warning.line(self) -> Text {
  // A name can't break its line, and so forge another one.
  claim result.bytes.find('\n') == result.size - 1

  "warning: {printf.replace_control_chars(@name.utf8_lossy())} {@problem.wording}\n"
}

spec fn is_passed_over(name: [u8], snapshots: [Snapshot]) -> Bool {
  name.first() != '.' and every snapshot in snapshots { snapshot.name != name }
}

// True if these are all of the warnings, and no others, for a folder that has these entries and
// from which the server read these snapshots. They're in the order of their names' bytes.
pub spec fn are_for_folder(warnings: [Warning], entries: [Text], snapshots: [Snapshot]) -> Bool {
  opaque
  (every entry in entries {
    name = system.raw_name_bytes(entry)
    if is_passed_over(name, snapshots) { warnings.has(Warning { name, problem: :not_read }) }
  })
    and (every warning in warnings {
      is_passed_over(warning.name, snapshots)
        and any entry in entries { system.raw_name_bytes(entry) == warning.name }
    })
    and every at in 1..warnings.size { warnings[at - 1].name <= warnings[at].name }
}

pub fn for_folder(entries: [Text], snapshots: [Snapshot]) -> List<Warning> {
  claim are_for_folder(result, entries, snapshots)

  read_names = Set.of(snapshots.map(snapshot => snapshot.name))
  entries
    .map(entry => system.raw_name_bytes(entry))
    .filter(name => not name.starts_with(".") and not read_names.has(name))
    .map(name => Warning { name, problem: :not_read })
    .sorted_by(warning => warning.name[..])
}
