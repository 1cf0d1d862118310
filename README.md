# Legacy Feature Server Bridge

This command builds a training file by joining labeled events to feature values. Each event gets
only what was known at its own time, because a later value would leak the answer.

An older Python module, legacy/feature_server.py, serves the feature rows from a folder of
snapshots. The bridge asks it for each entity's rows, checks every response, and gives each label
the latest row that was known at the label's time. A label with no such row is kept, marked as
missing and reported.

## Building a training file
You need Python 3.11 or later and a C compiler. Run these commands from the project's top folder.
The first builds out/main, which needs out/main.foreign to stay beside it.

    stet release
    out/main --snapshots testdata/snapshots --labels testdata/labels.csv --out out/training.csv

The run prints a report of the labels that have no feature:

    line 4: no feature for cy at or before 2026-03-05T12:00:00Z
    4 labels: 3 found, 1 missing

It saves every label in out/training.csv, in the original order. `feature_time` is the stamp of the
row that the label got, in UTC.

    entity,time,churned,feature_status,feature_time,orders,spend
    bob,2026-03-07T23:59:59Z,yes,found,2026-03-01T00:00:00Z,1,15.00
    ann,2026-03-08T00:00:00Z,no,found,2026-03-08T00:00:00Z,4,180.00
    cy,2026-03-05T12:00:00Z,no,missing,,,
    ann,2026-03-02T09:30:00+01:00,no,found,2026-03-01T00:00:00Z,3,120.50

To use your own data, you need labels and snapshots.
- The **labels** are a UTF-8 CSV file with the columns `entity` and `time`. Any other columns are
  passed on to the training file.
- The **snapshots** are the .csv files directly in the snapshot folder. Each has `entity`, `time`
  and the same feature columns. Their rows and columns can be in any order.
- **Times** are written as in RFC 3339, with `Z` or an offset, and are compared to the nanosecond.

| Exit code | Meaning |
|-|-|
| 0 | The run succeeded, even if some features are missing or expired. |
| 1 | A file was bad, a table changed while it was being read, or the server crashed. |
| 2 | An option was wrong, or Python couldn't be started. |
| 3 | A response from the server was rejected. |

## Several tables, delays and maximum ages
A run can join several tables of features. Each is a subfolder of the snapshot folder, with its own
snapshots and feature columns.

    out/main --snapshots testdata/tables --labels testdata/table_labels.csv --out out/training.csv \
      --table orders --table visits --max-age orders=7d --delay visits=6h

- **`--table NAME`** joins the subfolder with that name. With no `--table`, the snapshot folder
  itself is the one table, and its columns and report lines have no prefix.
- **`--delay SPAN`** says that a row is only known from its stamp plus this long. A label gets the
  latest row that was known at or before its time, and `feature_time` is still that row's stamp.
- **`--max-age SPAN`** marks that row `expired` if its stamp is more than this long before the
  label. The stamp is then written, and the features are empty. A table's maximum age can't be less
  than its delay, and a table that has none never expires.
- A SPAN is one to six digits and then `s`, `m`, `h` or `d` (24 hours), and applies to every table.
  `NAME=SPAN` applies to one table, and wins over the span for all.

The training file still has one row for each label. The tables' columns follow in the order given:

    entity,time,orders__feature_status,orders__feature_time,orders__n,visits__feature_status,visits__feature_time,visits__n
    ann,2026-03-10T00:00:00Z,found,2026-03-08T00:00:00Z,4,missing,,
    bob,2026-03-10T00:00:00Z,expired,2026-03-01T00:00:00Z,,found,2026-03-09T00:00:00Z,7

The report has a line for each label and table with no values, and ends with each table's counts.
Only a table with a maximum age has an expired count.

    visits: line 2: no feature for ann at or before 2026-03-10T00:00:00Z
    orders: line 3: expired feature for bob, stamped 2026-03-01T00:00:00Z
    orders: 2 labels: 1 found, 0 missing, 1 expired
    visits: 2 labels: 1 found, 1 missing

If a table can't be read or its response is rejected, the message names it, and nothing is saved.

## Keeping the report in a file
**`--report FILE`** saves the whole report as FILE, and replaces any file that's there.

    out/main --snapshots testdata/snapshots --labels testdata/labels.csv --out out/training.csv \
      --report out/report.txt

The run then prints only the report's counts, after any warnings:

    4 labels: 3 found, 1 missing

A run that stops on a bad option, a bad input or a rejected response leaves FILE as it was. If FILE
can't be saved, the exit code is 1 and standard output is empty, but a training file that was
already saved stays.

## Warnings
Just before its counts, the report warns of input that may have left the training file wrong. A
warning changes neither the training file nor the exit code.

    warning: the labels file has no final line break, so it may be cut short
    warning: 2026-03-01.csv has no final line break, so it may be cut short
    warning: 2026-03-08.csv.gz is in the snapshot folder, but wasn't read

- The labels file and each snapshot get a line if the last byte that was read from them isn't a line
  feed.
- Each entry directly in the snapshot folder or in a table's folder gets a line if it wasn't read,
  unless its name begins with a dot. With `--table`, that includes a .csv file beside the tables.
- The labels file comes first. All of the entries follow in the order of their names' bytes, and one
  in a table has a name like `orders/old.csv.gz`. A control character is shown as U+FFFD.

## A table that changes during a run
A table's snapshots may be written to, replaced or removed while it's being read, or its link or
folder may be switched. Apart from the cases under Limits, the run then either answers from one
version of the whole table, or stops with exit 1 and saves nothing:

    bridge: orders: s/orders/latest.csv: it changed while the table was being read

A change to any other file, such as a hidden upload, doesn't stop the run. Nor does a new snapshot,
which gets a warning if it came too late to be read.

## Limits
### Options and paths
- `--snapshots`, `--labels`, `--out` and `--report` can't be given twice, even with the same value.
  Nor can a table, or a delay or a maximum age for the same table or for all. That's exit 2.
- A table's name has only ASCII letters, digits, `_` and `-`.
- The labels file can't be one of the snapshots that the run reads, by any path or link, which is
  exit 1.
- `--out` and `--report` can't be the labels file, inside the snapshot folder, standard output or
  the same file as each other, even by way of a link. That's exit 1, and nothing is saved. A device
  such as a terminal or /dev/null keeps nothing, so it can take more than one output.
- `--out` and `--report` can't be pipes, such as `>(gzip > o.gz)` or a named pipe, which is exit 1.
- The snapshot folder can't be in /dev/shm, which is exit 2.
- The snapshot folder's path can't have a line feed in it, which is exit 1. A link with a plain name
  can lead to such a folder. Other odd names work, even ones that aren't UTF-8.

### Memory and time
- Everything is held in memory, though the server only holds one table at a time. Memory can be many
  times the snapshots' size. In one run, 86 MB of snapshots and 200,000 labels took about 1 GB.
- Two million labels and two million snapshot rows took 35 to 55 seconds on a busy machine, and the
  larger of the two processes used 1.1 GB. Three tables of that size took two minutes and 1.6 GB.
- The server has no time limit, so you have to interrupt one that hangs.

### What a run can't notice
- It trusts the server to serve every row, with its true stamp and its values under the right names.
  A row that's left out gives a label a stale feature, and one that's backdated leaks a later value.
- It doesn't look for a copy of the labels, so one among the snapshots would leak each label's
  answer.
- It can't see that a file was cut exactly between two rows, so that gets no warning.
- It can't see a copy that's stalled halfway for the whole time that a table is read, whether inside
  a file or between two. The table is used as it stands, so it can mix two exports and even leak a
  later value. To rule that out, export to a new folder and then switch the table's link.
- It can't see a write that's made and then undone while a table is read, if neither shows in the
  file's times. That can happen through a memory mapping, or on a disk whose times are coarse.
- It can miss a switch of a link or a subfolder inside a table's folder that the snapshots lead
  through, if that goes back and forth several times, in step with the reads.
- It doesn't see a snapshot change after its table was read. The run answers from the earlier
  version, so two tables can be from different moments.
- It doesn't notice if `--out` or `--report` becomes a link to an input in the instant between the
  last check and the save.

## What's proved
These rules hold for the whole command, from the text that it reads to the text that it writes,
whatever the server answers. They're claimed in src/main.stet, in the terms of src/run_rules.stet
and src/promises.stet. `stet prove` checks them.

### The training file
- The tables are the ones that `--table` gives, in order. Each has its own delay and maximum age if
  it's given them, and otherwise the ones for all tables, if any.
- Read back as CSV, the file has a header, and then one row for each label, in order, with the
  label's own cells unchanged.
- The header has the labels' columns and then, under each table's prefix, `feature_status`,
  `feature_time` and the server's feature names, with no name twice. Every row follows that order.
- The server is asked to load each table. It's then asked for each label's entity, as of that
  label's time or later.
- From each table, a label gets the latest row that the server returned for its entity and that was
  known at its time: `found`, the stamp and the values. If that row is older than the maximum age,
  it gets `expired` and only the stamp. If there's no such row, it gets `missing` and empty cells.
  The other tables play no part in this.
- In every row, a table's `feature_time` is empty or at least its delay before `time`. Where the
  table has a value, there's a `feature_time`, and it's no more than the maximum age before `time`.
- Nothing is saved without a look at which file `--labels` names. None of the snapshots that the
  server says it read, in any table, is that file.
- Once a response has been rejected, nothing more is asked, even of another table, and nothing is
  saved.

### The report
- It has one line for each label and table with no values, by label and then by table. Then come the
  warnings, in order, and then the right counts for each table.
- After the join, the bridge lists the snapshot folder and each table's folder. An entry gets a
  warning unless it's hidden, is one of the tables, or has the name of a file that the server says
  it read.
- The labels file gets a warning if it doesn't end in a line feed, and so does each snapshot that
  the server says doesn't. There are no other kinds of warning.

### Saving and printing
- The bridge changes no file except by saving `--out` and then, if that succeeded, `--report`.
- Neither is saved without a check, made after the join, that it isn't the labels file, inside the
  snapshot folder or standard output. The report file is also checked not to be the training file.
  A device such as a terminal or /dev/null can take more than one output.
- Apart from `--help`, nothing goes to standard output until the saves have succeeded, and exit code
  0 means that the training file was saved and the whole report was printed. With `--report`, it
  means that the whole report was saved there, and just its warnings and counts were printed.

### What the proofs leave out
- They stop at the server's responses, so they don't say that those match the snapshots, or that
  they come from one version of a table.
- They stop at the calls that read the command line and that read and write files. They take the
  meaning of CSV and of RFC 3339 from Stet's library.
- They say which lines the report has, but only the counts' wording is proved.
- They don't say that a run succeeds.

## What's checked on every run
- A response is rejected as it arrives if a row is stamped after the requested time, if a row is for
  an entity that wasn't requested, or if the rows aren't in entity-then-time order. The run then
  ends, and the training file is left as it was.
- A row that a label needs has to have one value for each feature. That's checked once all of its
  table's responses are in, and ends the run in the same way.
- The Python module compares a table before and after it reads it: which folder it is, and each
  snapshot's identity, size, times and checksum.
- The Python module runs in a sandbox. It can read the snapshot folder and the system's folders,
  such as all of /usr, and it can't write files or use the network.

## What's only tested
`stet test --scripts` runs the tests. These are the jobs that they cover and the proofs don't.

- **Reading the snapshots.** Nothing about the Python module is proved. Tests cover which files it
  reads, the rows that it serves, and what it says of each file's name, identity and last byte. They
  also change a table before each line of a load, and check that it serves one version or says that
  the table changed.
- **Reading times.** Python and Stet are tested to read a time as the same instant, on over 14,000
  spellings, and to refuse one that they'd have to guess at or round.
- **Accepting good input.** The built program is compared with a plain model on generated labels,
  tables and spans, with and without `--report`. Each table's cells are also compared with those of
  a run on its folder alone.
- **Reading the command line.** Tests check that each option sets what its name says, which names
  and spans are accepted, and that a repeated option or a span for an unknown table is refused. They
  also check that the server gets the folder that `--snapshots` and `--table` name.
- **Wording and exit codes.** Tests check what each line of the report says, that no warning is
  repeated, and that times are written in UTC. They also check the message and the exit code of a
  failure, including a crash in any call to the server.
- **The sandbox.** It's tested to refuse writes, the team's other files, links that lead to them,
  and TCP, UDP and Unix sockets.
- **Keeping files safe.** In simulations, a kill, a power loss or a failing disk leaves each output
  as the old file or the whole new one. Other tests check that no link gets an output past the check
  for an input, and that one file given as both outputs is refused before anything is saved. Labels
  that are a snapshot are noticed through any link, even if they're moved or replaced during the
  run.
- **Speed.** A run is tested to stay quick with 200,000 features, label columns, entities or rows
  for one entity, with 20,000 snapshots or files that aren't read, and with 5,000 tables.
