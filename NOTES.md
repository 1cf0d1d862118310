# Notes

## Rules that must always hold
1. An event never sees a feature from after its own time, or from another entity.
2. From each table, an event gets the latest row that was known at its time, unless that row has
   expired. A row is known from its stamp plus the table's delay.
3. No label is dropped, changed or moved, whichever tables lack it. Where it has no values, it's
   marked missing or expired and reported, and the exit code is still 0.
4. A response is rejected as it arrives if it has a row stamped after the requested time, or if its
   rows aren't in entity-then-time order. That ends the run, and nothing is written.
5. A run never leaves half a training file or half a report file, and never overwrites its own
   inputs.
6. The Python module can read the snapshot folder, and none of the team's other files, as long as
   they're outside the system's folders, such as all of /usr, which stay readable.
7. When a run succeeds, everything directly in the snapshot folder or in a table's folder was read,
   is hidden, or is named in the report.
8. No input that ends without a line break is used without the report saying so.
9. The report has every label and table with no values, in order, and ends with the right counts.
10. No label gets a value before its table's delay has passed, or one that's older than its table's
    maximum age.
11. Each table's cells are those that a run on it alone would give.
12. With no `--table`, `--delay` or `--max-age`, nothing has a table's prefix, nothing expires, and
    those options cost no time.
13. With `--report`, exit code 0 means that its file holds the whole report, byte for byte what the
    run would print without the option.
14. Every warning and count is printed, with or without `--report`. With it, nothing else is.
15. A run that stops on a bad option, a bad input or a rejected response doesn't create or change
    the report file.
16. A change made while a table is read never gives a training file that mixes two versions of it.
    README.md lists the changes that can't be seen.
17. The labels file is never used as a snapshot.
18. A repeated option never silently replaces the first.

## Other rules
- A label gets one whole row of each table. An empty cell in that row isn't filled in from an older
  row.
- A table is refused if two rows disagree about one entity at one time, since choosing the newer
  file could leak a correction that was made after the event. Exact repeats are fine.
- The server is trusted to serve every row, with its true stamp. If it leaves one out, a label gets
  a stale feature, and if it backdates one, a later value leaks.
- The server has no time limit, so one that hangs has to be interrupted.
- Entities match exactly, with no trimming or change of case, and are ordered by their UTF-8 bytes.
- Two rows in a response with the same entity and time count as out of order.
- A table with no maximum age never expires, however long before the label a row was stamped.
- The server is asked for rows as of the label's own time, and the bridge applies the delay. So a
  row that's stamped by then but not yet known is passed over, and doesn't get its response
  rejected.
- Tables are read one after another, in the order given, and the first that fails ends the run.
- A run isn't tried again if a table changed. Touching a snapshot, or rewriting it with the same
  bytes, counts as a change. Giving it a new hard link, mode or owner doesn't, unless that's undone
  or leaves it as it was, which can't be told from a write whose time was put back.
- A table can be a link to a folder inside the snapshot folder. A link that leaves the snapshot
  folder on its way, such as `../snapshots/orders-2`, counts as leading out even if it comes back,
  since the program's limits don't let it be listed. That's only found just before the save.
- A snapshot can't be a link that leads out of its own table's folder, even to another table's.
- Table names match exactly, so `Orders` isn't `orders`. One that begins with a dash has to be
  joined to its option, as in `--table=-old`.
- A second delay or age is refused even if it's the same as the first.
- A time is refused if it has no offset, is only a date, is a leap second or has more than nine
  decimal places, since guessing or rounding could leak. A snapshot's year can't be 0000.
- An offset can also be written as +0530 or +05, and a space can stand for the `T`.
- A label or a snapshot row with an empty entity, a bad time or the wrong number of cells stops the
  run, and its first line is named. Blank lines are skipped.
- In a table's folder, hidden files, subfolders and names that don't end in .csv (in any case)
  aren't read. A folder with no snapshots is refused. So is a .csv name that's a pipe, a device, a
  broken link or a link that leads out of the folder.
- An entry counts as read only if it was read as a snapshot or a table, under its own name. So a
  link's target can get a warning, and so can a labels file that's kept in the folder.
- Folders are listed for the warnings just before the save, so a snapshot that arrived too late to
  be read is named too. One that's replaced under the same name after it was read isn't.
- A snapshot counts as the labels file if it's the file that the labels were read from, or the one
  that `--labels` names once its table has loaded.
- In a warning's name, each sequence of bytes that isn't UTF-8 is shown as one U+FFFD.
- Features are written in the column order of the snapshot whose name sorts first.
- A run is refused if the training file would have two columns with the same name.
- `--out` and `--report` can't be the labels file, inside the snapshot folder or the same file as
  each other, even by way of a link. Nor can either be standard output. Those are exit 1, with
  nothing saved. A device such as a terminal or /dev/null keeps nothing, so it can be shared.
- Cells are written as they were read, even ones that a spreadsheet would run as formulas.
  `feature_time` is in UTC, and lines end in LF.
- The training file is saved first, then the report file, and printing comes last. What was saved
  stays if a later step fails, so a run that fails or is killed can leave the new training file
  beside the old report.
- The report file's folder isn't created. If it's missing, that's only found at the save.
