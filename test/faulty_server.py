#!/usr/bin/env python3
"""Plants faults in a copy of the built program's Python module, and checks that the bridge holds."""
import os
import select
import socket

from support import bridge, patched_program, read, start_with, write

SNAPSHOT = "entity,time,spend\nann,2026-03-01T00:00:00Z,1\nann,2026-03-02T00:00:00.000000001Z,2\nbob,2026-03-01T00:00:00Z,3\n"
start_with({"s/1.csv": SNAPSHOT, "l.csv": "entity,time\nann,2026-03-02T00:00:00Z\nbob,2026-03-02T00:00:00Z\n"})


def expect_patched(patch, exit_code, message, options=""):
    """Runs the bridge with `patch` added to the module, and returns what went to standard error."""
    write({"o.csv": "old", "r.txt": "old"})
    result = bridge(options, program=patched_program(patch))
    assert result.exit_code == exit_code and message in result.printed + result.errors, (patch, result)
    assert (read("o.csv") == "old") == (result.printed == "") == (exit_code != 0), patch
    assert (read("r.txt") != "old") == (exit_code == 0 and "--report" in options), patch
    return result.errors


def expect(answer, exit_code, message, options=""):
    """Runs the bridge with a server that returns `answer`, in which `honest` gives the right rows.

    The answer can also use `number`, which counts the requests from 1. Returns how many were made.
    """
    patch = (
        "import itertools, socket\n"
        "real, numbers = FeatureServer.rows_as_of, itertools.count(1)\n"
        "def faulty(self, requests):\n"
        "    number = next(numbers)\n"
        "    os.write(2, b'[request]\\n')\n"
        "    honest = lambda requests=requests: list(real(self, requests))\n"
        f"    return {answer}\n"
        "FeatureServer.rows_as_of = faulty\n"
    )
    return expect_patched(patch, exit_code, message, options).count("[request]")


expect("honest()", 0, "2 labels: 2 found, 0 missing")

BROKEN_RULE = "rejected: a row wasn't requested, is after the requested time, or is out of entity-then-time order"
expect("honest({entity: time + 1 for entity, time in requests.items()})", 3, BROKEN_RULE)
expect("honest()[::-1]", 3, BROKEN_RULE)
expect("[('ann', 2, ['x']), ('ann', 1, ['x'])]", 3, BROKEN_RULE)
expect("[('cy', 1, ['x'])]", 3, BROKEN_RULE)
expect("[('ann', -10**30, ['x'])]", 3, "rejected: it can't be read as rows")
expect("[('ann', 1, [])]", 3, "rejected: a row doesn't have one value for each feature")

# A crash gets the same exit code and message, whichever call it's in.
for crash in ["os._exit(0)", "os.abort()", "bytearray(2**60)"]:
    for patch in [
        f"FeatureServer._load_file = lambda *_: {crash}",
        f"FeatureServer.__init__ = lambda *_: None\nFeatureServer.feature_names = property(lambda _: {crash})",
        f"import stet\nstet.Snapshot.__init__ = lambda *_: {crash}",
        f"FeatureServer.rows_as_of = lambda *_: {crash}",
    ]:
        expect_patched(patch, 1, "bridge: fetching the features stopped")

# The module can read its snapshots, but can't change them or look at the labels or the output.
expect("open('s/1.csv').read() and honest()", 0, "2 found")
expect("open('s/1.csv', 'a')", 1, "PermissionError")
expect("open('l.csv')", 1, "PermissionError")
expect("open('o.csv')", 1, "PermissionError")

# A fault leaves the report file alone too, and the module can't get at it.
REPORT = "--report r.txt"
expect("honest()", 0, "2 labels: 2 found, 0 missing", REPORT)
expect("honest()[::-1]", 3, BROKEN_RULE, REPORT)
expect("os._exit(0)", 1, "fetching the features stopped", REPORT)
expect("open('r.txt')", 1, "PermissionError", REPORT)
expect("open('r.txt', 'w')", 1, "PermissionError", REPORT)

# The sandbox holds by itself against a link that leads out, even if the module doesn't look first.
os.symlink("../l.csv", "s/link")
for attempt in [
    "open('s/link')",
    "open('s/../l.csv')",
    "os.listdir('.')",
    "open('s/2.csv', 'x')",
    "open('o.csv', 'w')",
    "open('new.txt', 'x')",
    "os.remove('s/1.csv')",
    "os.truncate('l.csv', 0)",
    "os.fork()",
]:
    expect(attempt, 1, "PermissionError")

# It can't use the network, even on this machine, where something really is listening.
for family, kind, address, attempt in [
    (socket.AF_INET, socket.SOCK_STREAM, ("127.0.0.1", 0), "connect({!r})"),
    (socket.AF_INET, socket.SOCK_DGRAM, ("127.0.0.1", 0), "sendto(b'features', {!r})"),
    (socket.AF_UNIX, socket.SOCK_STREAM, "local.socket", "connect({!r})"),
]:
    with socket.socket(family, kind) as listener:
        listener.bind(address)
        if kind == socket.SOCK_STREAM:
            listener.listen()
        call = f"socket.socket({family:d}, {kind:d}).{attempt.format(listener.getsockname())}"
        expect(call, 1, "PermissionError")
        assert not select.select([listener], [], [], 0)[0], f"{call} got through"

# Each of these tables takes one request. The one with the fault is named, and no later one is asked.
TABLES = ["orders", "visits", "refunds"]
OPTIONS = " ".join(f"--table={table}" for table in TABLES)
write({f"s/{table}/1.csv": SNAPSHOT for table in TABLES})
assert expect("honest()", 0, "refunds: 2 labels: 2 found", OPTIONS) == 3

for bad, table in enumerate(TABLES, start=1):
    for fault, exit_code, message in [
        ("honest({entity: time + 1 for entity, time in requests.items()})", 3, BROKEN_RULE),
        ("honest()[::-1]", 3, BROKEN_RULE),
        ("[('ann', -10**30, ['x'])]", 3, "rejected: it can't be read as rows"),
        ("[('ann', 1, [])]", 3, "rejected: a row doesn't have one value for each feature"),
        ("os._exit(0)", 1, "fetching the features stopped"),
        ("open('l.csv')", 1, "fetching the features stopped"),
    ]:
        message = f"bridge: {table}: " + "the feature server's response was " * (exit_code == 3) + message
        assert expect(f"{fault} if number == {bad} else honest()", exit_code, message, OPTIONS) == bad, (fault, bad)

# These labels take three requests. A fault in any response ends the run, and no request follows it.
entities = [f"e{number:04}" for number in range(2_500)]
stamps = ["2026-03-01T00:00:00Z", "2026-03-02T00:00:00Z", "2026-03-02T00:00:00.000000001Z"]
write({
    "s/1.csv": "entity,time,spend\n" + "".join(f"{entity},{stamp},1\n" for entity in entities for stamp in stamps),
    "l.csv": "entity,time\n" + "".join(f"{entity},{stamps[1]}\n" for entity in entities),
})
assert expect("honest()", 0, "2,500 labels: 2,500 found") == 3

for fault, exit_code, message in [
    ("honest({**requests, max(requests): requests[max(requests)] + 1})", 3, BROKEN_RULE),
    ("honest()[:-2] + honest()[-2:][::-1]", 3, BROKEN_RULE),
    ("honest() + honest()[-1:]", 3, BROKEN_RULE),
    ("[('e0000' if number > 1 else 'e2499', 1, ['x'])]", 3, BROKEN_RULE),  # It's in another request.
    ("[(max(requests), -10**30, ['x'])]", 3, "rejected: it can't be read as rows"),
    ("os._exit(0)", 1, "fetching the features stopped"),
]:
    for bad in (1, 2, 3):
        assert expect(f"{fault} if number == {bad} else honest()", exit_code, message) == bad, (fault, bad)
