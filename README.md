# Legacy Feature Server Bridge

Builds a training file by joining labeled events to the feature values that were known at the time.
An older Python module, legacy/feature_server.py, serves rows from a folder of snapshots. The bridge
asks it for each entity's rows as of that entity's last label, checks every response, and gives each
label the latest row at or before its own time.

## Running it
Building needs Python 3.11 or later and a C compiler. Keep out/main.foreign beside the program.

    stet release
    out/main --snapshots testdata/snapshots --labels testdata/labels.csv --out out/training.csv

That reports the labels that have no feature:

    line 4: no feature for cy at or before 2026-03-05T12:00:00Z
    4 labels: 3 found, 1 missing

and saves every label, in its original order:

    entity,time,churned,feature_status,feature_time,orders,spend
    bob,2026-03-07T23:59:59Z,yes,found,2026-03-01T00:00:00Z,1,15.00
    ann,2026-03-08T00:00:00Z,no,found,2026-03-08T00:00:00Z,4,180.00
    cy,2026-03-05T12:00:00Z,no,missing,,,
    ann,2026-03-02T09:30:00+01:00,no,found,2026-03-01T00:00:00Z,3,120.50

- **Labels** are a UTF-8 CSV file with the columns `entity` and `time`. Other columns are passed on.
- **Snapshots** are the .csv files directly in the folder. Each has `entity`, `time` and the same
  feature columns. Rows and columns can be in any order.
- **Times** are RFC 3339, with `Z` or an offset, and are compared to the nanosecond.
- **Exit codes** are 0 for success, even with missing features, 1 for a bad file or a server that
  crashed, 2 for a wrong option, and 3 if the server's response was rejected.

Everything is held in memory. Two million labels and two million snapshot rows took 22 seconds, and
the larger of the two processes used 1.5 GB.

## What's proved
- A label is never paired with a row from after its time, or from another entity.
- Of the rows that the server returned, a label gets the latest at or before its time. It gets none
  only if none of them qualifies.
- The requests cover every label's time, all of them are sent, and no returned row is lost or made up.
- The join keeps every label, in order. Each goes to the CSV writer as one row, with its own cells
  unchanged, and then either `found` and its feature's values, or `missing` and empty cells.

## What's checked on every run
- A response is rejected as it arrives if a row is stamped after the requested time, if a row is for
  an entity that wasn't requested, or if the rows aren't in entity-then-time order. The run then
  ends, and the training file is left as it was.
- The Python module runs in a sandbox. It can read the snapshot folder and the system's programs and
  libraries, and it can't write files or use the network.

## What's only tested
- The Python module. If it left a row out or gave one a false stamp, the bridge couldn't tell.
- Reading labels and times, the `feature_time` cell, CSV quoting, the report, and the command that
  connects the proved parts. The built program is compared with a plain model on 55,000 labels.
- That a kill, a power loss or a failing disk leaves the old training file or the whole new one, and
  that the output can't replace an input.
