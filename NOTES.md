# Notes

## Rules that must always hold
1. From each table, an event gets the latest row of its own entity that was known at its time,
   unless that row has expired, and it never sees any other. A row is known from its stamp plus the
   table's delay, and has expired once its stamp is older than the table's maximum age.
2. Each table's cells are those that a run on it alone would give.
3. No label is dropped, changed or moved, whichever tables lack it. Where it has no values, it's
   marked missing or expired, and the exit code is still 0. The report has every such label and
   table, in order, and ends with the right counts.
4. A response is rejected as it arrives if it has a row stamped after the requested time, or if its
   rows aren't in entity-then-time order. That ends the run.
5. A run never leaves half a training file or half a report file, and never overwrites its own
   inputs. One that stops on a bad option, a bad input or a rejected response creates or changes
   neither file.
6. The Python module can read the snapshot folder, and none of the team's other files, as long as
   they're outside the system's folders, such as all of /usr, which stay readable.
7. When a run succeeds, its report names each input that ended without a line break, and everything
   directly in the snapshot folder or in a table's folder that wasn't read and isn't hidden.
8. Every warning and count is printed. With `--report`, nothing else is, and exit code 0 means that
   its file holds the whole report, byte for byte what the run would print without the option.
9. A change made while a table is read never gives a training file that mixes two versions of it.
   README.md lists the changes that can't be seen.
10. The labels file is never used as a snapshot.
11. A repeated option never silently replaces the first. A second delay or age for the same table,
    or for all, is refused even if it's the same as the first.

## Other rules
- A label gets one whole row of each table. An empty cell in that row isn't filled in from an older
  row.
- A table is refused if two rows disagree about one entity at one time, since choosing the newer
  file could leak a correction that was made after the event. Exact repeats are fine.
- Entities match exactly, with no trimming or change of case, and are ordered by their UTF-8 bytes.
- Two rows in a response with the same entity and time count as out of order.
- The server is asked for rows as of the label's own time, and the bridge applies the delay. So a
  row that's stamped by then but not yet known is passed over, and doesn't get its response
  rejected.
- Tables are read one after another, in the order given, and the first that fails ends the run.
- A run isn't tried again if a table changed. Touching a snapshot, or rewriting it with the same
  bytes, counts as a change. Giving it a new hard link, mode or owner doesn't, unless that's undone
  or leaves it as it was, which can't be told from a write whose time was put back.
- A table can be a link to a folder inside the snapshot folder. A link that leaves the snapshot
  folder on its way, such as `../snapshots/orders-2`, counts as leading out even if it comes back,
  since the program's limits don't let it be listed. That's only found just before the save.
- A snapshot can't be a link that leads out of its own table's folder, even to another table's.
- Table names match exactly, so `Orders` isn't `orders`. One that begins with a dash has to be
  joined to its option, as in `--table=-old`.
- A time is refused if it has no offset, is only a date, is a leap second or has more than nine
  decimal places, since guessing or rounding could leak. A snapshot's year can't be 0000.
- An offset can also be written as +0530 or +05, and a space can stand for the `T`.
- A label or a snapshot row with an empty entity, a bad time or the wrong number of cells stops the
  run, and its first line is named. Blank lines are skipped.
- In a table's folder, hidden files, subfolders and names that don't end in .csv (in any case)
  aren't read. A folder with no snapshots is refused. So is a .csv name that's a pipe, a device, a
  broken link or a link that leads out of the folder.
- An entry counts as read only if it was read as a snapshot or a table, under its own name. So a
  link's target can get a warning, and so can a labels file that's kept in the folder.
- A snapshot counts as the labels file if it's the file that the labels were read from, or the one
  that `--labels` names once its table has loaded.
- In a warning's name, each sequence of bytes that isn't UTF-8 is shown as one U+FFFD.
- Features are written in the column order of the snapshot whose name sorts first.
- A run is refused if the training file would have two columns with the same name.
- Cells are written as they were read, even ones that a spreadsheet would run as formulas. Lines
  end in LF.
- What was saved stays if a later step fails, so a run that fails or is killed can leave the new
  training file beside the old report.
- The report file's folder isn't created. If it's missing, that's only found at the save.
