#!/usr/bin/env python3
"""Runs the built program on generated files, and compares all that it writes with a plain model.

To try a larger input, pass the number of entities. Each has about ten labels and ten rows.
"""
import collections
import csv
import datetime
import itertools
import os
import random
import subprocess
import sys

rng = random.Random(1)
entity_count = int(sys.argv[1]) if len(sys.argv) > 1 else 5_500

# Stet and Python have to agree on the order of these. In UTF-16, the last two would swap.
PREFIXES = ["a", "A", " a", "a,", '"', "é", "e\u0301", "\uff5e", "\U0001f600"]
CELLS = ["", "0", "1.50", " x ", "a,b", 'say "hi"', "two\r\nlines", "=1+1", "ß"]
COLUMNS = ["entity", "time", "score", "note"]

# A time is (whole seconds in UTC, nanoseconds). There are few, so that ties and near misses are common.
TIMES = [
    (datetime.datetime(*date, tzinfo=datetime.timezone.utc), nanos)
    for date in [(2, 1, 1), (1969, 12, 31, 23, 59, 59), (1970, 1, 1), (2024, 2, 29, 12), (9999, 1, 1)]
    for nanos in [0, 1, 2, 50_000_000, 500_000_000, 999_999_999]
]
ZONES = [datetime.timezone(datetime.timedelta(minutes=minutes)) for minutes in (0, 0, 60, -330, 345, -30, 840, -1439)]


def spelled(time):
    text = time[0].astimezone(rng.choice(ZONES)).isoformat(rng.choice("Tt "))
    digits = f"{time[1]:09}"
    fraction = f".{digits[: rng.randint(len(digits.rstrip('0')), 9)]}".rstrip(".")
    offset = text[19:]
    offsets = [offset, offset.replace(":", ""), offset.removesuffix(":00")]
    return text[:19] + fraction + rng.choice(offsets + ["Z", "z", "-00:00"] * (offset == "+00:00"))


def in_utc(time):
    return time[0].isoformat()[:19] + f".{time[1]:09}".rstrip("0").rstrip(".") + "Z"


def write_csv(path, header, rows, encoding="utf-8"):
    with open(path, "w", encoding=encoding, newline="") as file:
        csv.writer(file).writerows([header, *rows])


# Some differ only by their case, a space, or how an accent is encoded.
entities = [f"{PREFIXES[number % len(PREFIXES)]}{number // len(PREFIXES)}" for number in range(entity_count)]
known = collections.defaultdict(dict)
column_orders = list(itertools.permutations(range(len(COLUMNS))))
snapshots = [[] for _ in column_orders]
for _ in range(10 * entity_count):
    entity, time = rng.choice(entities), rng.choice(TIMES)
    values = known[entity].setdefault(time, [str(rng.random()), rng.choice(CELLS)])
    rng.choice(snapshots).append([entity, spelled(time), *values])

# There's a snapshot for each order of the columns. The one that sorts first has score before note.
os.mkdir("snapshots")
for number, (rows, order) in enumerate(zip(snapshots, column_orders)):
    header, *rows = [[row[column] for column in order] for row in [COLUMNS, *rows]]
    write_csv(f"snapshots/{number}.csv", header, rows, rng.choice(["utf-8", "utf-8-sig"]))

labels = []
expected = [["time", "clicked", "entity", "feature_status", "feature_time", "score", "note"]]
report = []
line = 2
for _ in range(10 * entity_count):
    entity, time = rng.choice(entities) + rng.choice(["", "", "", "?"]), rng.choice(TIMES)
    label = [spelled(time), rng.choice(CELLS), entity]
    labels.append(label)
    latest = max((stamp for stamp in known[entity] if stamp <= time), default=None)
    if latest is None:
        expected.append([*label, "missing", "", "", ""])
        report.append(f"line {line}: no feature for {entity} at or before {in_utc(time)}")
    else:
        expected.append([*label, "found", in_utc(latest), *known[entity][latest]])
    line += 1 + label[1].count("\n")

write_csv("labels.csv", ["time", "clicked", "entity"], labels)
report.append(f"{len(labels):,} labels: {len(labels) - len(report):,} found, {len(report):,} missing")

command = [os.environ["PROGRAM"], "--snapshots", "snapshots", "--labels", "labels.csv", "--out", "training.csv"]
printed = subprocess.run(command, check=True, stdout=subprocess.PIPE, encoding="utf-8").stdout
with open("training.csv", encoding="utf-8", newline="") as file:
    for got, wanted in zip([*csv.reader(file), *printed.splitlines()], expected + report, strict=True):
        assert got == wanted, f"got {got}, but the model has {wanted}"
