# Legacy Feature Server Bridge

Builds a training file by joining labeled events to the feature values that were known at the time.
An older Python module, legacy/feature_server.py, serves rows from a folder of snapshots. The bridge
asks it for each entity's rows as of that entity's last label, checks every response, and gives each
label the latest row that was known at its own time. A run can join several tables, each with its
own delay and maximum age.

## Running it
Building needs Python 3.11 or later and a C compiler. Keep out/main.foreign beside the program.

    stet release
    out/main --snapshots testdata/snapshots --labels testdata/labels.csv --out out/training.csv

That reports the labels that have no feature:

    line 4: no feature for cy at or before 2026-03-05T12:00:00Z
    4 labels: 3 found, 1 missing

and saves every label, in its original order:

    entity,time,churned,feature_status,feature_time,orders,spend
    bob,2026-03-07T23:59:59Z,yes,found,2026-03-01T00:00:00Z,1,15.00
    ann,2026-03-08T00:00:00Z,no,found,2026-03-08T00:00:00Z,4,180.00
    cy,2026-03-05T12:00:00Z,no,missing,,,
    ann,2026-03-02T09:30:00+01:00,no,found,2026-03-01T00:00:00Z,3,120.50

- **Labels** are a UTF-8 CSV file with the columns `entity` and `time`. Other columns are passed on.
  The file can't be one of the snapshots that the run reads, by any path or link, which is exit 1. A
  copy of the labels isn't looked for, so one among the snapshots would leak each label's answer.
- **Snapshots** are the .csv files directly in the folder. Each has `entity`, `time` and the same
  feature columns. Rows and columns can be in any order.
- **The `--snapshots` path** can't have a line feed in it, which is exit 1. A link with a plain name
  can lead to such a folder. Other odd names work, even ones that aren't UTF-8.
- **Times** are RFC 3339, with `Z` or an offset, and are compared to the nanosecond.
- **`--snapshots`, `--labels`, `--out` and `--report`** can't be given twice, even with one value.
- **Exit codes** are 0 for success, even with missing or expired features, 1 for a bad file, a
  table that changed or a server that crashed, 2 for a wrong option or if Python can't be started,
  and 3 if the server's response was rejected.

Just before its counts, the report warns of input that may have left the training file wrong:

    warning: the labels file has no final line break, so it may be cut short
    warning: 2026-03-01.csv has no final line break, so it may be cut short
    warning: 2026-03-08.csv.gz is in the snapshot folder, but wasn't read

- The labels file and each snapshot get a line if the last byte that was read from them isn't a line
  feed. A cut exactly between two rows can't be seen, so it gets no warning.
- Each entry directly in the snapshot folder that wasn't read gets a line, unless its name begins
  with a dot.
- The labels file comes first, and then the folder's entries, in the order of their names' bytes. A
  control character in a name is shown as U+FFFD.
- A warning changes neither the training file nor the exit code.

### Several tables, delays and maximum ages

    out/main --snapshots s --labels labels.csv --out training.csv \
      --table orders --table visits --max-age orders=7d --delay visits=6h

- **`--table NAME`** joins a subfolder of the snapshot folder, which has its own snapshots and
  feature columns. A name has only ASCII letters, digits, `_` and `-`. With no `--table`, the folder
  itself is the one table, and its columns and report lines have no prefix.
- **`--delay SPAN`** says that a row is only known from its stamp plus this long. A label gets the
  latest row that was known at or before its time, and `feature_time` is still that row's stamp.
- **`--max-age SPAN`** marks that row `expired` if its stamp is more than this long before the
  label. The stamp is written, and the features are empty. It can't be less than the table's delay.
- A SPAN is one to six digits and then `s`, `m`, `h` or `d` (24 hours), and applies to every table.
  `NAME=SPAN` applies to one, and wins over that. A second one for the same table, or for all, is
  refused.

There's still one row for each label. Each table's columns follow in the order given:

    entity,time,orders__feature_status,orders__feature_time,orders__n,visits__feature_status,visits__feature_time,visits__n
    ann,2026-03-10T00:00:00Z,found,2026-03-08T00:00:00Z,4,missing,,
    bob,2026-03-10T00:00:00Z,expired,2026-03-01T00:00:00Z,,found,2026-03-09T00:00:00Z,7

The report has a line for each label and table with no values, then the warnings, and then each
table's counts. Only a table with a maximum age has an expired count.

    visits: line 2: no feature for ann at or before 2026-03-10T00:00:00Z
    orders: line 3: expired feature for bob, stamped 2026-03-01T00:00:00Z
    orders: 2 labels: 1 found, 0 missing, 1 expired
    visits: 2 labels: 1 found, 1 missing

With `--table`, anything else that's directly in the snapshot folder and isn't hidden gets "wasn't
read", even a .csv file. The entries of a table's folder get the warnings above, with names like
`orders/old.csv.gz`, and all are ordered together. If a table can't be read or its response is
rejected, the message names it, and nothing is saved.

### A table that changes during a run
If a table's snapshots are written to, replaced or removed while it's being read, or its link or
folder is switched, the run either answers from one version of the whole table, or stops with exit 1
and saves nothing:

    bridge: orders: s/orders/latest.csv: it changed while the table was being read

A change to any other file, such as a hidden upload, doesn't stop the run. Nor does a new snapshot,
which gets "wasn't read" if it came too late.

These changes can't be seen:
- A copy that's stalled halfway for the whole time that the table is read, whether inside a file or
  between two. The table is used as it stands, so it can mix two exports and even leak a later
  value. To rule that out, export to a new folder and then switch the table's link.
- A write that's made and then undone while the table is read, if neither shows in the file's times.
  That can happen through a memory mapping, or on a disk whose times are coarse.
- A link or a subfolder inside the table's folder that its snapshots lead through, if it's switched
  back and forth several times, in step with the reads.
- A snapshot that changes after its table was read. The run answers from the earlier version, so two
  tables can be from different moments.

### Keeping the report in a file

    out/main --snapshots s --labels labels.csv --out training.csv --report report.txt

**`--report FILE`** saves the whole report as FILE, replacing any that's there. Only the report's
warnings and counts are then printed:

    warning: notes.txt is in the snapshot folder, but wasn't read
    2 labels: 1 found, 1 missing

- A run that stops on a bad option, a bad input or a rejected response leaves FILE as it was.
- If FILE can't be saved, the exit code is 1 and standard output is empty. A training file that was
  already saved stays.
- FILE can't be the labels file, the training file, standard output or inside the snapshot folder.

### Size
Everything is held in memory, though the server only holds one table at a time. Two million labels
and two million snapshot rows took 35 to 55 seconds on a busy machine, and the larger of the two
processes used 1.1 GB. Three tables of that size took two minutes and 1.6 GB.

## What's proved
These hold for the whole command, from the text that it reads to the text that it writes, whatever
the server answers. They're stated in src/main.stet, in the terms of src/promises.stet.

The training file:
- The tables are the ones that `--table` gives, in order. Each has its own delay and maximum age if
  it's given them, and otherwise the ones for all tables, if any.
- Read back as CSV, the file has a header, and then one row for each label, in order, with the
  label's own cells unchanged.
- The header has the labels' columns and then, under each table's prefix, `feature_status`,
  `feature_time` and the server's feature names, with no name twice. Every row follows that order.
- The server is asked to load each table. It's then asked for each label's entity, as of that
  label's time or later.
- From each table, a label gets the latest row that the server returned for its entity and that was
  known at its time: `found`, the stamp and the values. If that row is older than the maximum age,
  it gets `expired` and only the stamp. If there's no such row, it gets `missing` and empty cells.
  The other tables play no part in this.
- In every row, a table's `feature_time` is empty or at least its delay before `time`. Where the
  table has a value, there's a `feature_time`, and it's no more than the maximum age before `time`.
- Nothing is saved without a look at which file `--labels` names. None of the snapshots that the
  server says it read, in any table, is that file.
- Once a response has been rejected, nothing more is asked, even of another table, and nothing is
  saved.

The report:
- It has one line for each label and table with no values, by label and then by table. Then come the
  warnings, in order, and then the right counts for each table.
- After the join, the bridge lists the snapshot folder and each table's folder. An entry gets a
  warning unless it's hidden, is one of the tables, or has the name of a file that the server says
  it read.
- The labels file gets a warning if it doesn't end in a line feed, and so does each snapshot that
  the server says doesn't. There are no other kinds of warning.

Saving and printing:
- The bridge changes no file except by saving `--out` and then, if that succeeded, `--report`.
- Neither is saved without a check, made after the join, that it isn't the labels file, inside the
  snapshot folder or standard output. The report file is also checked not to be the training file.
  A device such as a terminal or /dev/null can take more than one output.
- Apart from `--help`, nothing goes to standard output until the saves have succeeded, and exit code
  0 means that the training file was saved and the whole report was printed. With `--report`, it
  means that the whole report was saved there, and just its warnings and counts were printed.

What the proofs leave out:
- They stop at the server's responses, so they don't say that those match the snapshots, or that
  they come from one version of a table.
- They stop at the calls that read the command line and that read and write files. They take the
  meaning of CSV and of RFC 3339 from Stet's library.
- They say which lines the report has, but only the counts' wording is proved.
- They don't say that a run succeeds.

## What's checked on every run
- A response is rejected as it arrives if a row is stamped after the requested time, if a row is for
  an entity that wasn't requested, or if the rows aren't in entity-then-time order. The run then
  ends, and the training file is left as it was.
- A row that a label needs has to have one value for each feature. That's checked once all of its
  table's responses are in, and ends the run in the same way.
- The Python module compares a table before and after it reads it: which folder it is, and each
  snapshot's identity, size, times and checksum.
- The Python module runs in a sandbox. It can read the snapshot folder and the system's folders,
  such as all of /usr, and it can't write files or use the network.

## What's only tested
- The Python module, including which files in the folder it reads, and what it says of their names,
  identities and last bytes. If it left a row out, gave one a false stamp or put values under the
  wrong name, the bridge couldn't tell.
- That it serves one version of a table or says that it changed, with the table changed in eight
  ways before each line of a load, and that changes to other files don't stop it.
- That Python and Stet read a time as the same instant, on over 14,000 spellings, and that both
  refuse one that they'd have to guess at or round.
- That good input is accepted. The built program is compared with a plain model on 55,000 labels,
  with snapshots in every order of their columns, and on some 50 runs with drawn tables and spans.
  Each is run with and without `--report`, and each table's cells are also compared with those of a
  run on its folder alone.
- That each option sets what its name says, so that `--delay` isn't taken for `--max-age`, and that
  a second `--snapshots`, `--labels`, `--out` or `--report` is refused.
- Which names and spans are accepted, that a second span or one for an unknown table is refused, and
  that the server and the bridge both take a table's name to mean that subfolder.
- That a run stays quick with 200,000 features, label columns, entities or rows for one entity, or
  with 20,000 snapshots or files that aren't read, or with 5,000 tables.
- What a report line says, including its line number or its file's name, that no warning is
  repeated, that times are written in UTC, the error messages, and which exit code a failure gets,
  including a crash in any call to the server.
- That the server is given the `--snapshots` folder, with any byte but a line feed in its name, and
  that its sandbox refuses writes, the team's other files, links that lead to them, and TCP, UDP and
  Unix sockets.
- That a kill, a power loss or a failing disk leaves the old training file or the whole new one, and
  likewise the report file.
- That no link gets the labels past the check for a snapshot, and that they're still noticed if
  they're moved or replaced during the run.
- That a link can't get `--out` or `--report` past the check for an input, and that one file given as
  both is refused before anything is saved. A link that's changed in the instant between the last
  check and the save isn't noticed.
