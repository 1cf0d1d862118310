# Reviews

## 2027-01-07, of 6e90009
Two bugs were found. Neither lets a label see a later value.

### What was tried
- 400 drawn runs (117,000 labels) against a new model, with and without `--report`: one to three
  tables, times a nanosecond either side of a delay or an age, odd entities and cells, and entity
  counts around the batch size. All agreed.
- Byte-order marks, CR and NUL, unnamed columns, joined and cut files, the first and last years,
  prefixes that clash, and a training file fed back in as labels.
- `--out` and `--report` as links, pipes, open descriptors, standard error and the inputs. No input
  was overwritten.
- Files, folders and links replaced during a run, six runs at once, a kill of either process, and a
  copy of the server that lies or hangs.
- 365 daily snapshots with 3.65 million rows (29 s), 2.2 GB of embeddings in one response (26 s), and
  200,000 labels with 200 features (2 s, 2 GB).

### Bugs
**1. If a table is switched to a new export while it loads, a label can get a stale row that neither
export would give, with no warning.** Here both exports hold the same rows, split differently between
their files:

    mkdir -p s/.v1 s/.v2
    H=entity,time,n OLD=ann,2026-03-01T00:00:00Z,1 NEW=ann,2026-03-08T00:00:00Z,2
    pad() { seq 1000000 | sed 's/.*/e&,2026-03-01T00:00:00Z,0/'; }  # takes a few seconds to load
    { echo $H; echo $OLD; pad; } > s/.v1/a.csv; { echo $H; echo $NEW; } > s/.v1/b.csv
    { echo $H; echo $NEW; pad; } > s/.v2/a.csv; { echo $H; echo $OLD; } > s/.v2/b.csv
    printf 'entity,time\nann,2026-03-10T00:00:00Z\n' > l.csv
    ln -s .v1 s/t
    (sleep 1; ln -s .v2 s/.new; mv -T s/.new s/t) &
    tmp/main --snapshots s --labels l.csv --out o.csv --table t

- Right: ann gets `found,2026-03-08T00:00:00Z,2`, as a run on either export gives, or else the run
  fails or warns. SPEC.md and rule 2 ask for the latest row, and that row was in the table at every
  instant, since the switch is atomic. NOTES.md allows a table to be a link. It also excuses a file
  that's replaced after it was read, but this answer is wrong for the old table as well as the new.
- Seen, in three runs of three: `found,2026-03-01T00:00:00Z,1`, exit 0, and only
  `t: 1 label: 1 found, 0 missing`. Renaming one real folder out and another in does the same, and a
  label can also come out `missing`. The same switch of the `--snapshots` link stops with exit 1.

**2. (Minor) A snapshot folder whose path isn't UTF-8 is said not to exist.**

    cp -r testdata/snapshots $'caf\xe9'
    tmp/main --snapshots $'caf\xe9' --labels testdata/labels.csv --out o.csv

- Right: the usual training file, or a refusal that gives the true reason. Such a name works for
  `--labels`, `--report`, the working folder and a snapshot.
- Seen: `bridge: caf\x{e9}: No such file or directory`, and exit 1.

### For the owner to decide
README.md or NOTES.md names each of these gaps. Each was tried, and could hurt.
- A snapshot that's cut exactly between two rows gives stale values, and a labels file that's cut
  there loses labels, with exit 0 and no warning.
- A snapshot that's replaced or added to after it was read gets no warning, so its new rows are
  passed over in silence.
- With `--report no/r.txt`, the training file is replaced before the missing folder is found. After
  any failure to save the report, the old one describes a training file that's gone.
- A server that leaves out a row gives a stale value, and one that backdates a row leaks it, both with
  exit 0. One that hangs would hold up a nightly job for good. The supplied module did none of these.
- The module can read any of the team's files that are under /usr.

Neither page names these:
- A second `--labels`, `--snapshots`, `--out` or `--report` silently replaces the first, though a
  second `--delay` is refused. So `--labels jan.csv --labels feb.csv` exits with 0 and has none of
  January's labels.
- A labels file that's kept in a table's folder is read as a snapshot, if the columns fit. Each label
  then gets its own answer as a feature, such as `t__churned`, with no warning.
- `--out >(gzip > o.csv.gz)` fails with "access is denied", as does `--report`, though `--labels` can
  be such a pipe.
