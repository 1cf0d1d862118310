// Lists the folders that a run took its snapshots from, beside what was read in each.
import io
import ./features { Snapshot }
import ./join { Joined }
import ./promises
import ./tables { Table }

// One table's folder, and the snapshots that the server says it read there.
pub data TableFolder { table: Table, entries: List<Text>, snapshots: List<Snapshot> }

// The snapshot folder, where it holds the tables that --table names.
pub data TopFolder { entries: List<Text>, table_names: List<Text> }

// With no --table there's no `top`, since the snapshot folder is then the one table's folder.
pub data Listing { table_folders: List<TableFolder>, top: TopFolder? }

pub fn list_folders(snapshot_folder: Path, joined: [Joined]) -> Listing {
  claim if succeeds { promises.is_listing_of(result, joined, snapshot_folder) }

  var table_folders = List<TableFolder>()
  for part in joined {
    entries = io.list_names(part.table.folder(snapshot_folder))
    table_folders.push(TableFolder { table: part.table, entries, snapshots: part.snapshots })
  }

  table_names = joined.filter_map(part => part.table.name)
  if table_names.is_empty() { return Listing { table_folders, top: none } }
  Listing { table_folders, top: TopFolder { entries: io.list_names(snapshot_folder), table_names } }
}
