# Notes

## Rules that must always hold
1. An event never sees a feature from after its own time, or from another entity.
2. An event gets the latest feature that was known at its time.
3. No label is dropped, changed or moved. One with no feature is marked missing and reported, and
   the exit code is still 0.
4. A response is rejected as it arrives if it has a row stamped after the requested time, or if its
   rows aren't in entity-then-time order. That ends the run, and nothing is written.
5. A run never leaves half a training file, and never overwrites its own inputs.
6. The Python module can read the snapshot folder, and none of the team's other files, as long as
   they're outside the system's folders, such as all of /usr, which stay readable.
7. When a run succeeds, everything directly in the snapshot folder was read, is hidden, or is named
   in the report.
8. No input that ends without a line break is used without the report saying so.
9. The report has every missing label, in order, and ends with the right counts.

## Other rules
- A run reads one feature table, and a label gets one whole row of it. An empty cell in that row
  isn't filled in from an older row.
- The folder is refused if two rows disagree about one entity at one time, since choosing the newer
  file could leak a correction that was made after the event. Exact repeats are fine.
- The server is trusted to serve every row, with its true stamp. If it leaves one out, a label gets a
  stale feature, and if it backdates one, a later value leaks.
- The server has no time limit, so one that hangs has to be interrupted.
- Entities match exactly, with no trimming or change of case, and are ordered by their UTF-8 bytes.
- Two rows in a response with the same entity and time count as out of order.
- A feature never expires, however long before the label it was stamped.
- A time is refused if it has no offset, is only a date, is a leap second or has more than nine
  decimal places, since guessing or rounding could leak. A snapshot's year can't be 0000.
- An offset can also be written as +0530 or +05, and a space can stand for the `T`.
- A label or a snapshot row with an empty entity, a bad time or the wrong number of cells stops the
  run, and its first line is named. Blank lines are skipped.
- In the snapshot folder, hidden files, subfolders and names that don't end in .csv (in any case)
  aren't read. A folder with no snapshots is refused. So is a .csv name that's a pipe, a device, a
  broken link or a link that leads out of the folder.
- An entry counts as read only if it was read as a snapshot, under its own name. So a link's target
  can get a warning, and so can a labels file that's kept in the folder.
- The folder is listed for the warnings just before the save, so a snapshot that arrived too late to
  be read is named too. One that's replaced under the same name after it was read isn't.
- In a warning's name, each sequence of bytes that isn't UTF-8 is shown as one U+FFFD.
- Features are written in the column order of the snapshot whose name sorts first.
- A run is refused if the training file would have two columns with the same name.
- `--out` can't be the labels file or inside the snapshot folder, even by way of a link. Nor can it
  be standard output, which gets the report, unless that's a device such as a terminal or /dev/null.
- Cells are written as they were read, even ones that a spreadsheet would run as formulas.
  `feature_time` is in UTC, and lines end in LF.
- The report is printed after the training file is saved, so the file stays if printing fails.
