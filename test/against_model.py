#!/usr/bin/env python3
"""Runs the built program on generated files, and compares all that it writes with a plain model.

To try a larger input, pass the number of entities. Each has about ten labels, and ten rows in each table.
"""
import collections
import datetime
import itertools
import os
import random
import sys

from support import bridge, read, read_csv, start_with, write_csv

rng = random.Random(1)
entity_count = int(sys.argv[1]) if len(sys.argv) > 1 else 5_500

# Stet and Python have to agree on the order of these. In UTF-16, the last two would swap.
PREFIXES = ["a", "A", " a", "a,", '"', "é", "e\u0301", "\uff5e", "\U0001f600"]
CELLS = ["", "0", "1.50", " x ", "a,b", 'say "hi"', "two\r\nlines", "=1+1", "ß"]
COLUMNS = ["entity", "time", "score", "note"]

# A time is (whole seconds in UTC, nanoseconds). There are few, so that ties and near misses are common.
TIMES = [
    (datetime.datetime(*date, tzinfo=datetime.timezone.utc), nanos)
    for date in [(2, 1, 1), (1969, 12, 31, 23, 59, 59), (1970, 1, 1), (2024, 2, 29, 12), (9999, 1, 1)]
    for nanos in [0, 1, 2, 50_000_000, 500_000_000, 999_999_999]
]
ZONES = [datetime.timezone(datetime.timedelta(minutes=minutes)) for minutes in (0, 0, 60, -330, 345, -30, 840, -1439)]

# These include the exact gaps between some of those times, in each unit.
SPANS = ["0s", "1s", "000002s", "1m", "474779h", "474780h", "19782d", "19783d", "718797d", "999999d"]
UNITS = {"s": "seconds", "m": "minutes", "h": "hours", "d": "days"}


def spelled(time):
    text = time[0].astimezone(rng.choice(ZONES)).isoformat(rng.choice("Tt "))
    digits = f"{time[1]:09}"
    fraction = f".{digits[: rng.randint(len(digits.rstrip('0')), 9)]}".rstrip(".")
    offset = text[19:]
    offsets = [offset, offset.replace(":", ""), offset.removesuffix(":00")]
    return text[:19] + fraction + rng.choice(offsets + ["Z", "z", "-00:00"] * (offset == "+00:00"))


def in_utc(time):
    return time[0].isoformat()[:19] + f".{time[1]:09}".rstrip("0").rstrip(".") + "Z"


def length_of(span):
    return datetime.timedelta(**{UNITS[span[-1]]: int(span[:-1])})


def is_at_least(span, earlier, later):
    return (later[0] - earlier[0], later[1]) >= (length_of(span), earlier[1])


def is_more_than(span, earlier, later):
    return (later[0] - earlier[0], later[1]) > (length_of(span), earlier[1])


def write_table(folder, entities):
    """Returns the values that were written for each entity and stamp."""
    known = collections.defaultdict(dict)
    column_orders = list(itertools.permutations(range(len(COLUMNS))))
    snapshots = [[] for _ in column_orders]
    for _ in range(10 * len(entities)):
        entity, time = rng.choice(entities), rng.choice(TIMES)
        values = known[entity].setdefault(time, [str(rng.random()), rng.choice(CELLS)])
        rng.choice(snapshots).append([entity, spelled(time), *values])

    # There's a snapshot for each order of the columns. The one that sorts first has score before note.
    for number, (rows, order) in enumerate(zip(snapshots, column_orders)):
        reordered = [[row[column] for column in order] for row in [COLUMNS, *rows]]
        write_csv(f"{folder}/{number}.csv", reordered, rng.choice(["utf-8", "utf-8-sig"]))
    return known


def model_cells(rows, time, delay, max_age):
    latest = max((stamp for stamp in rows if is_at_least(delay, stamp, time)), default=None)
    if latest is None:
        return ["missing", "", "", ""]
    if max_age and is_more_than(max_age, latest, time):
        return ["expired", in_utc(latest), "", ""]
    return ["found", in_utc(latest), *rows[latest]]


def outcome_of(snapshots, options):
    """Returns the exit code, the report's lines, and the training file's rows or else the error."""
    exit_code, printed, errors = bridge(" ".join(options), snapshots=snapshots, timeout=None)  # The input can be any size.
    return exit_code, printed.splitlines(), read_csv("o.csv") if os.path.exists("o.csv") else errors


def check(entity_count, names=(), delays={}, max_ages={}):
    """`delays` and `max_ages` give spans by table. The name "" stands for all tables, and for the folder itself."""
    start_with({})

    # Some differ only by their case, a space, or how an accent is encoded.
    entities = [f"{PREFIXES[number % len(PREFIXES)]}{number // len(PREFIXES)}" for number in range(entity_count)]
    tables = {name: write_table(f"s/{name}", entities) for name in names or [""]}
    delay = {name: delays.get(name, delays.get("", "0s")) for name in tables}
    max_age = {name: max_ages.get(name, max_ages.get("")) for name in tables}

    labels, report = [], []
    own_columns = ["feature_status", "feature_time", "score", "note"]
    expected = [["time", "clicked", "entity", *((name and f"{name}__") + column for name in tables for column in own_columns)]]
    counts = {name: collections.Counter() for name in tables}
    line = 2
    for _ in range(10 * entity_count):
        entity, time = rng.choice(entities) + rng.choice(["", "", "", "?"]), rng.choice(TIMES)
        label = [spelled(time), rng.choice(CELLS), entity]
        labels.append(label)
        expected.append([*label])
        for name, known in tables.items():
            status, stamp, *values = model_cells(known[entity], time, delay[name], max_age[name])
            expected[-1] += [status, stamp, *values]
            counts[name][status] += 1
            if status == "missing":
                report.append((name and f"{name}: ") + f"line {line}: no feature for {entity} at or before {in_utc(time)}")
            if status == "expired":
                report.append((name and f"{name}: ") + f"line {line}: expired feature for {entity}, stamped {stamp}")
        line += 1 + label[1].count("\n")

    write_csv("l.csv", [["time", "clicked", "entity"], *labels])
    for name in tables:
        statuses = ["found", "missing", "expired"] if max_age[name] else ["found", "missing"]
        totals = ", ".join(f"{counts[name][status]:,} {status}" for status in statuses)
        report.append((name and f"{name}: ") + f"{len(labels):,} labels: {totals}")

    # The spans go anywhere among the tables.
    options = [f"--table={name}" for name in names]
    for option, spans in [("--delay", delays), ("--max-age", max_ages)]:
        for name, span in spans.items():
            options.insert(rng.randint(0, len(options)), f"{option}={name and f'{name}='}{span}")

    exit_code, printed, saved = outcome_of("s", options)
    if any(max_age[name] and length_of(max_age[name]) < length_of(delay[name]) for name in tables):
        assert (exit_code, printed) == (2, []) and "--max-age is less" in saved, (options, exit_code, saved)
        return

    assert exit_code == 0, (options, saved)
    for got, wanted in zip(saved + printed, expected + report, strict=True):
        assert got == wanted, f"with {options}, got {got}, but the model has {wanted}"

    # With --report, the same report is saved, and only the counts are printed, since nothing gets a warning.
    os.remove("o.csv")
    assert outcome_of("s", [*options, "--report=r.txt"]) == (0, report[-len(tables) :], expected), options
    assert read("r.txt") == "".join(f"{line}\n" for line in report), options

    # Each table's cells are those of a run on its folder alone.
    for number, name in enumerate(names):
        spans = [f"--delay={delay[name]}"] + ([f"--max-age={max_age[name]}"] if max_age[name] else [])
        alone = outcome_of(f"s/{name}", spans)[2]
        start = 3 + number * len(own_columns)
        assert alone[1:] == [row[:3] + row[start : start + len(own_columns)] for row in saved[1:]], (options, name)


def drawn_spans(names, choices):
    return {name: rng.choice(choices) for name in ["", *names] if rng.random() < 0.5}


check(entity_count)
check(entity_count // 3, ["b", "a", "c"], {"": "1s", "a": "0s"}, {"a": "1s", "c": "474780h"})
for _ in range(60):
    names = rng.sample(["a", "A", "-", "1s", "a_", "a-b"], rng.randint(0, 3))
    check(20, names, drawn_spans(names, SPANS[:4] + SPANS), drawn_spans(names, SPANS))
