import ./features { Snapshot }
import ./tables { Table }

fn lines_for(listing: Listing) -> Text {
  file = LabelFile { columns: [], labels: [], ends_in_line_feed: true }
  for_inputs(file, listing).map(warning => warning.line()).join("")
}

fn snapshot(name: Str, ends_in_line_feed: Bool) -> Snapshot {
  Snapshot { name: copy name.bytes, ends_in_line_feed, device: 0, inode: 0 }
}

test "several folders' warnings go together, in the order of their whole names" {
  visits = TableFolder {
    table: Table { name: "visits" },
    entries: [".tmp.csv", "a.csv", "b.csv"],
    snapshots: [snapshot("a.csv", false)],
  }

  orders = TableFolder {
    table: Table { name: "orders" },
    entries: ["a.csv", "b.csv", "visits"],
    snapshots: [snapshot("a.csv", true), snapshot("b.csv", true)],
  }

  top = TopFolder {
    entries: [".git", "a.csv", "orders", "orders-2", "orders2", "visits"],
    table_names: ["visits", "orders"],
  }

  expect lines_for(Listing { table_folders: [visits, orders], top }) == """
    warning: a.csv is in the snapshot folder, but wasn't read
    warning: orders-2 is in the snapshot folder, but wasn't read
    warning: orders/visits is in the snapshot folder, but wasn't read
    warning: orders2 is in the snapshot folder, but wasn't read
    warning: visits/a.csv has no final line break, so it may be cut short
    warning: visits/b.csv is in the snapshot folder, but wasn't read

    """
}
