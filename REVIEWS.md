# Reviews

## 2027-01-07, of 6e90009
Two bugs were found. Neither lets a label see a later value.

### What was tried
- 400 drawn runs (117,000 labels) against a new model, with and without `--report`: one to three
  tables, times a nanosecond either side of a delay or an age, odd entities and cells, and entity
  counts around the batch size. All agreed.
- Byte-order marks, CR and NUL, unnamed columns, joined and cut files, the first and last years,
  prefixes that clash, and a training file fed back in as labels.
- `--out` and `--report` as links, pipes, open descriptors, standard error and the inputs. No input
  was overwritten.
- Files, folders and links replaced during a run, six runs at once, a kill of either process, and a
  copy of the server that lies or hangs.
- 365 daily snapshots with 3.65 million rows (29 s), 2.2 GB of embeddings in one response (26 s), and
  200,000 labels with 200 features (2 s, 2 GB).

### Bugs
**1. If a table is switched to a new export while it loads, a label can get a stale row that neither
export would give, with no warning.** Here both exports hold the same rows, split differently between
their files:

    mkdir -p s/.v1 s/.v2
    H=entity,time,n OLD=ann,2026-03-01T00:00:00Z,1 NEW=ann,2026-03-08T00:00:00Z,2
    pad() { seq 1000000 | sed 's/.*/e&,2026-03-01T00:00:00Z,0/'; }  # takes a few seconds to load
    { echo $H; echo $OLD; pad; } > s/.v1/a.csv; { echo $H; echo $NEW; } > s/.v1/b.csv
    { echo $H; echo $NEW; pad; } > s/.v2/a.csv; { echo $H; echo $OLD; } > s/.v2/b.csv
    printf 'entity,time\nann,2026-03-10T00:00:00Z\n' > l.csv
    ln -s .v1 s/t
    (sleep 1; ln -s .v2 s/.new; mv -T s/.new s/t) &
    tmp/main --snapshots s --labels l.csv --out o.csv --table t

- Right: ann gets `found,2026-03-08T00:00:00Z,2`, as a run on either export gives, or else the run
  fails or warns. SPEC.md and rule 2 ask for the latest row, and that row was in the table at every
  instant, since the switch is atomic. NOTES.md allows a table to be a link. It also excuses a file
  that's replaced after it was read, but this answer is wrong for the old table as well as the new.
- Seen, in three runs of three: `found,2026-03-01T00:00:00Z,1`, exit 0, and only
  `t: 1 label: 1 found, 0 missing`. Renaming one real folder out and another in does the same, and a
  label can also come out `missing`. The same switch of the `--snapshots` link stops with exit 1.

**2. (Minor) A snapshot folder whose path isn't UTF-8 is said not to exist.**

    cp -r testdata/snapshots $'caf\xe9'
    tmp/main --snapshots $'caf\xe9' --labels testdata/labels.csv --out o.csv

- Right: the usual training file, or a refusal that gives the true reason. Such a name works for
  `--labels`, `--report`, the working folder and a snapshot.
- Seen: `bridge: caf\x{e9}: No such file or directory`, and exit 1.

### For the owner to decide
README.md or NOTES.md names each of these gaps. Each was tried, and could hurt.
- A snapshot that's cut exactly between two rows gives stale values, and a labels file that's cut
  there loses labels, with exit 0 and no warning.
- A snapshot that's replaced or added to after it was read gets no warning, so its new rows are
  passed over in silence.
- With `--report no/r.txt`, the training file is replaced before the missing folder is found. After
  any failure to save the report, the old one describes a training file that's gone.
- A server that leaves out a row gives a stale value, and one that backdates a row leaks it, both with
  exit 0. One that hangs would hold up a nightly job for good. The supplied module did none of these.
- The module can read any of the team's files that are under /usr.

Neither page names these:
- A second `--labels`, `--snapshots`, `--out` or `--report` silently replaces the first, though a
  second `--delay` is refused. So `--labels jan.csv --labels feb.csv` exits with 0 and has none of
  January's labels.
- A labels file that's kept in a table's folder is read as a snapshot, if the columns fit. Each label
  then gets its own answer as a feature, such as `t__churned`, with no warning.
- `--out >(gzip > o.csv.gz)` fails with "access is denied", as does `--report`, though `--labels` can
  be such a pipe.

## 2027-01-07, second review, of 5a91674
Two more bugs were found. The first lets a label see a later value. The code is the same as above, so
that review's bugs are still open.

### What was tried
- A snapshot that's overwritten in place while it loads, by `cp` and by `dd conv=notrunc`.
- 3,000 drawn files of odd quoting, line ends and blank lines, each used as both labels and snapshot.
  Where a file was accepted, Python and Stet read the same cells, and the report's line numbers were
  right. A quote inside an unquoted label cell is refused, with a clear message.
- 38 odd names for the snapshot folder, paths with `..` after a link, tables that are links to each
  other or to `.`, a deleted working folder, and the program under an odd path.
- Other locales, an empty environment, a `csv.py` in the snapshot folder, closed standard streams, a
  full device, and SIGTERM, SIGINT and SIGHUP during the save. The old files survived each signal.
- A copy of the server that prints, or reads standard input, an inherited descriptor or an overridden
  `--snapshots`. It got nothing, and the report was unchanged.
- A 4.6 GB training file (11 s, 9 GB), a million labels on one expired 1 MB row (21 s), and six tables
  of 1.5 million rows, for which the server used no more memory than for one.

### Bugs
**1. If a snapshot is overwritten in place while it loads, a label can get values from after its own
time, under an earlier stamp, with exit 0 and no warning.** Here the next export is copied over
latest.csv during the run. Every label is dated March 2, and only the export of March 8 has a 9 in its
values:

    mkdir -p s
    rows() { echo entity,time,a,b,c; seq -w 1000000 | sed "s/.*/e&,$1T00:00:00Z,$2,$2,$2/"; }
    rows 2026-03-01 0.11111111 > old.csv; rows 2026-03-08 0.99999999 > new.csv
    { echo entity,time; seq -w 1000000 | sed 's/.*/e&,2026-03-02T00:00:00Z/'; } > l.csv
    for try in $(seq 10 39); do
      cp old.csv s/latest.csv
      (sleep 1.$try; cp new.csv s/latest.csv) &  # has to land while the file is loading
      tmp/main --snapshots s --labels l.csv --out o.csv --report r.txt && grep 9$ o.csv
      wait
    done

- Right: `grep` prints nothing. A label gets the values of March 1 or is missing, or else the run
  fails. SPEC.md and rule 1 say that an event never sees a later value. NOTES.md excuses a file that's
  replaced after it was read, and a server that backdates a row, but here the supplied server is used
  and both exports are true. README.md says only that a change can give "a stale row or none".
- Seen, in 4 runs of 30, with exit 0 and no warning: one row that's in neither export, such as

      e0605168,2026-03-02T00:00:00Z,found,2026-03-01T00:00:00Z,0.99999999,0.99999999,0.99999999
      e0512065,2026-03-02T00:00:00Z,found,2026-03-01T00:00:00Z,0.11111111,0.11199999,0.99999999

  The other 26 runs failed or warned of a cut. With `dd if=new.csv of=s/latest.csv bs=1M conv=notrunc`
  as the copy, 19 of 30 leaked, and none failed or warned. The labels after that row come out missing.
  If the folder also has an older snapshot they're stale instead, and the report says `0 missing`.

**2. (Minor) A snapshot folder with a line break in its name is said to be unreadable.**

    cp -r testdata/snapshots $'a\nb'
    tmp/main --snapshots $'a\nb' --labels testdata/labels.csv --out o.csv

- Right: the usual training file, or a refusal that gives the true reason. The folder is readable, and
  a name with a tab or an escape works.
- Seen: `bridge: a\x0ab: Permission denied`, and exit 1.

### For the owner to decide
README.md or NOTES.md names each of these gaps, and the list above doesn't. Each was tried.
- If the newest export pads its entities (`ann ` for `ann`) or has a hidden name, labels get the older
  export's values as `found`, with no warning. Nothing says that none of a snapshot's rows matched.
- A cell such as `=1+1` is written as it is, so a spreadsheet that opens the training file may run it.
- Memory can be about five times the snapshots' size, which README.md's figures don't suggest. With
  1,000 labels and 4.4 GB of daily embeddings, the run was stopped by hand once the server had reached
  12.7 GB and the bridge 8.4 GB.

Neither page names this:
- The snapshot folder can't be in /dev/shm, though the labels and both outputs can. That's exit 2, with
  "a setting can't grant it …, which is in /dev, /proc or /sys".
