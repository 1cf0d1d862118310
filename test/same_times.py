#!/usr/bin/env python3
"""Checks that the Python module and the built program read every time alike, to the nanosecond.

Python reads the snapshots' times, and Stet the labels'. If Python read a stamp as earlier than Stet
would, a later value would pass the checks on each response, and reach an earlier label.
"""
import datetime
import itertools
import pathlib
import sys

sys.dont_write_bytecode = True
sys.path.insert(0, str(pathlib.Path(__file__).resolve().parent.parent / "legacy"))
from feature_server import parse_time
from support import bridge, read_csv, write_csv

EPOCH = datetime.datetime(1970, 1, 1)
DATES = ["0001-01-03", "1900-03-01", "1969-12-31", "1970-01-01", "2000-02-29", "2262-04-12", "9999-12-29"]
CLOCKS = ["00:00:00", "12:34:56", "23:59:59"]
FRACTIONS = ["", ".0", ".50", ".05", ".000000001", ".999999999"] + [".123456789"[:size] for size in range(2, 11)]
OFFSETS = {"Z": 0, "z": 0, "+00:00": 0, "-00:00": 0, "-00": 0, "+01": 60, "-11": -660, "+0545": 345, "-0330": -210}
OFFSETS |= {"+00:01": 1, "-00:30": -30, "-0001": -1, "+14:00": 840, "+23:59": 1439, "-23:59": -1439}


def spellings():
    """Yields each combination of the parts above, with its nanoseconds since 1970."""
    for date, separator, clock, fraction, offset in itertools.product(DATES, "Tt ", CLOCKS, FRACTIONS, OFFSETS):
        local = datetime.datetime.fromisoformat(f"{date}T{clock}")
        seconds = (local - EPOCH) // datetime.timedelta(seconds=1) - 60 * OFFSETS[offset]
        nanos = sum(int(digit) * 10 ** (8 - place) for place, digit in enumerate(fraction[1:]))
        yield f"{date}{separator}{clock}{fraction}{offset}", seconds * 10**9 + nanos


def typos(text):
    """Yields the text with one character added, changed or left out."""
    for at, character in itertools.product(range(len(text) + 1), ["", *"0123456789+-:.,TtZzW \n\u0663"]):
        yield text[:at] + character + text[at:]
        yield text[:at] + character + text[at + 1 :]


def in_utc(instant):
    seconds, nanos = divmod(instant, 10**9)
    fraction = f".{nanos:09}".rstrip("0").rstrip(".")
    return f"{(EPOCH + datetime.timedelta(seconds=seconds)).isoformat()}{fraction}Z"


def join(stamps, labels):
    write_csv("s/1.csv", [("entity", "time"), *stamps])
    write_csv("l.csv", [("entity", "time"), *labels])
    return bridge()


# Whatever the Python module makes of a typo, the program has to read it the same way.
SEEDS = ["2024-02-29T23:59:50.123456789+05:30", "2026-12-31 20:00:00-0400", "1969-06-30t00:00:09.5z"]
accepted = [(text, parse_time(text)) for seed in SEEDS for text in typos(seed) if parse_time(text) is not None]
assert len(accepted) > 500
cases = [*spellings(), *accepted]

# Each spelling is tried as a stamp and as a label's time, against rows and labels a nanosecond away.
stamps, labels, expected = [], [], []
for number, (text, instant) in enumerate(cases):
    stamps += [(f"s{number}", text), (f"l{number}", in_utc(instant)), (f"l{number}", in_utc(instant + 1))]
    labels += [(f"s{number}", in_utc(instant - 1)), (f"s{number}", in_utc(instant)), (f"l{number}", text)]
    expected += [(text, ""), (text, in_utc(instant)), (text, in_utc(instant))]

result = join(stamps, labels)
assert result.exit_code == 0, result.errors
header, *rows = read_csv("o.csv")
for row, (text, feature_time) in zip(rows, expected, strict=True):
    assert row[header.index("feature_time")] == feature_time, f"for {text!r}, expected {feature_time!r} in {row}"

# Neither side guesses at one of these, though other parsers of times take most of them.
for text in [
    "2026-03-01",
    "2026-03-01T09:30:00",
    "2026-03-01T09:30Z",
    "20260301T093000Z",
    "2026-W09-7T09:30:00Z",
    "2026-03-01_09:30:00Z",
    "2026-03-01T09:30:00,5Z",
    "2026-03-01T09:30:00.Z",
    "2026-03-01T09:30:00.0000000001Z",
    "2026-03-01T09:30:00.0000000000Z",
    "2026-03-01T09:30:00+01:00:30",
    "2026-03-01T09:30:00+01:60",
    "2026-03-01T09:30:00+24:00",
    "2026-03-01T09:30:00 +01:00",
    "2026-03-01T24:00:00Z",
    "2016-12-31T23:59:60Z",
    "2016-12-31 18:59:60-05",
    "1900-02-29T09:30:00Z",
    "2026-03-0\u0661T09:30:00Z",
    " 2026-03-01T09:30:00Z",
    "2026-03-01T09:30:00Z ",
]:
    for path, result in [("s/1.csv", join([("a", text)], [])), ("l.csv", join([], [("a", text)]))]:
        message = f"bridge: {path}: line 2: expected a time such as 2026-03-01T09:30:00Z\n"
        assert (result.exit_code, result.errors) == (1, message), (text, result)
