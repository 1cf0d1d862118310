// These tests run the real main on a simulated machine, with the real Python server.
import sim
import server/scenarios { CommandResult, check_all_or_nothing, read_file, run_command, write_file }
import ./fakes { CannedServer, row }
import ./features { Features, Row, Server }

const command = "--snapshots testdata/snapshots --labels labels.csv --out training.csv"

const tables_command =
  "--snapshots testdata/tables --labels labels.csv --out training.csv --table orders --table visits"

const sample_labels: [u8] = embed "../testdata/labels.csv"

// Python reads the real folders in testdata, so on the simulated disk they only have to exist.
fn with_tool(scene: fn()) {
  scenarios.run(
    main,
    autostart: false,
    files: [
      ("labels.csv", sample_labels),
      ("training.csv", "old"),
      ("testdata/snapshots/.keep", ""),
      ("testdata/tables/orders/.keep", ""),
      ("testdata/tables/visits/.keep", ""),
    ],
    scene,
  )
}

fn expect_refusal(arguments: Str, exit_code: u8, message: Str) {
  expect run_command(arguments) == CommandResult { exit_code, stderr: "bridge: {message}\n" }
  expect read_file("training.csv") == "old"
}

test "the README's example" with scenarios {
  with_tool(() => {
    expect run_command(command) == CommandResult {
      stdout: "line 4: no feature for cy at or before 2026-03-05T12:00:00Z\n4 labels: 3 found, 1 missing\n",
    }

    expect read_file("training.csv") == """
      entity,time,churned,feature_status,feature_time,orders,spend
      bob,2026-03-07T23:59:59Z,yes,found,2026-03-01T00:00:00Z,1,15.00
      ann,2026-03-08T00:00:00Z,no,found,2026-03-08T00:00:00Z,4,180.00
      cy,2026-03-05T12:00:00Z,no,missing,,,
      ann,2026-03-02T09:30:00+01:00,no,found,2026-03-01T00:00:00Z,3,120.50

      """
  })
}

test "with no labels, the training file is just its header" with scenarios {
  with_tool(() => {
    write_file("labels.csv", "entity,time\n")
    expect run_command(command) == CommandResult { stdout: "0 labels: 0 found, 0 missing\n" }
    expect read_file("training.csv") == "entity,time,feature_status,feature_time,orders,spend\n"
  })
}

// Stands in front of the Python server, and adds a file to the folder while it's being asked.
data ExportArrives { path: Text }

ExportArrives is Features {
  forward load, feature_names, snapshots

  fn rows_as_of(self, server: Server, requests: features.Requests) -> Features.rows_as_of {
    scenarios.main_host().edit_disk((edit disk) => { disk.files[@path] = [] })
    server.rows_as_of(requests)
  }
}

test "a snapshot that arrives after the server has loaded is named" with scenarios {
  with Features = ExportArrives { path: "testdata/snapshots/2026-03-09.csv" } {
    with_tool(() => {
      expect run_command(command) == CommandResult {
        stdout: """
          line 4: no feature for cy at or before 2026-03-05T12:00:00Z
          warning: 2026-03-09.csv is in the snapshot folder, but wasn't read
          4 labels: 3 found, 1 missing

          """,
      }
    })
  }
}

test "a snapshot that arrives in a table after it was read is named" with scenarios {
  with Features = ExportArrives { path: "testdata/tables/orders/b.csv" } {
    with_tool(() => {
      write_file("labels.csv", "entity,time\nann,2026-03-10T00:00:00Z\n")
      expect run_command(tables_command) == CommandResult {
        stdout: """
          warning: orders/b.csv is in the snapshot folder, but wasn't read
          orders: 1 label: 1 found, 0 missing
          visits: 1 label: 1 found, 0 missing

          """,
      }
    })
  }
}

test "a wrong command line isn't reported as success" with scenarios {
  with_tool(() => {
    expect_refusal(
      "--labels labels.csv --out training.csv",
      2,
      "--snapshots is needed (see --help)",
    )
    expect run_command("{command} --force").exit_code == 2
    expect run_command("{command} --help").exit_code == 0
    expect read_file("training.csv") == "old"
  })
}

test "a second --snapshots, --labels, --out or --report is refused" with scenarios {
  (option, same, other) = each(
    ("--snapshots", "testdata/snapshots", "testdata/tables/orders"),
    ("--labels", "labels.csv", "feb.csv"),
    ("--out", "training.csv", "other.csv"),
    ("--report", "report.txt", "other.txt"),
  )

  second = option + each(" ", "=") + each(same, other)
  with_tool(() => {
    write_file("feb.csv", "entity,time\nann,2026-02-10T00:00:00Z\n")
    expect_refusal(
      "{command} --report report.txt {second}",
      2,
      "{option} was given twice (see --help)",
    )
    for path in ["report.txt", "other.csv", "other.txt"] { expect read_file(path) is none }
  })
}

test "bad labels leave the old training file alone" with scenarios {
  with_tool(() => {
    expect_refusal(command.replace("labels.csv", "nope"), 1, "nope: no such file or folder")
    write_file("labels.csv", "entity,time\nann,noon\n")
    expect_refusal(command, 1, "labels.csv: line 2: expected a time such as 2026-03-01T09:30:00Z")
    write_file("labels.csv", "entity,time,spend\n")
    expect_refusal(command, 1, "the training file would have two columns named spend")
  })
}

test "a clash of columns with no name says so" with scenarios {
  with_tool(() => {
    write_file("labels.csv", "entity,time,,\n")
    expect_refusal(command, 1, "the training file would have two columns named \"\"")
  })
}

test "snapshots that can't be loaded leave the old training file alone" with scenarios {
  with_tool(() => {
    expect_refusal(
      command.replace("testdata/snapshots", "no/such/folder"),
      1,
      "no/such/folder: no such file or folder",
    )
    Features.load.answer_next(:failed(features.BadSnapshots { message: "a.csv: it isn't UTF-8" }))
    expect_refusal(command, 1, "a.csv: it isn't UTF-8")
  })
}

test "the output can't be one of the inputs" with scenarios {
  with_tool(() => {
    expect_refusal(
      command.replace("training.csv", "./labels.csv"),
      1,
      "--out would overwrite the labels",
    )
    expect_refusal(
      command.replace("training.csv", "testdata/snapshots/new.csv"),
      1,
      "--out is inside the snapshot folder",
    )
  })
}

test "a response that leaks or is out of order is rejected" with scenarios {
  rows =
    each([row("ann", 1), row("ann", 4_000_000_000_000_000_000)], [row("bob", 1), row("ann", 1)])
  sim.allow_panics(1)
  with Features = CannedServer { rows } {
    with_tool(() => {
      result = run_command(command)
      expect result.exit_code == 3 and result.stderr.contains("is after the requested time")
      expect read_file("training.csv") == "old"
    })
  }
}

test "a response that doesn't fit the columns is rejected" with scenarios {
  with Features = CannedServer { rows: [Row { entity: "ann", time: 0, values: [] }] } {
    with_tool(
      () => expect_refusal(
        command,
        3,
        "the feature server's response was rejected: a row doesn't have one value for each feature",
      )
    )
  }
}

test "whatever fails, the training file is the old one or the new one" with scenarios {
  with_tool(() => check_all_or_nothing(each(command, tables_command)))
}

test "whatever fails, the report file is the old one or the whole new one" with scenarios {
  with_tool(() => {
    // The two saves aren't one change, so this starts with the training file already up to date.
    expect run_command(command).exit_code == 0
    if each(true, false) { write_file("report.txt", "old") }
    check_all_or_nothing("{command} --report report.txt")
  })
}
