#!/usr/bin/env python3
"""Plants faults in a copy of the built program's Python module, and checks that the bridge holds."""
import os
import pathlib
import shutil
import subprocess

program = os.environ["PROGRAM"]
copy = shutil.copy(program, ".")
shutil.copytree(f"{program}.foreign", f"{copy}.foreign", symlinks=True)
[module] = pathlib.Path(f"{copy}.foreign").rglob("feature_server.py")
shutil.rmtree(module.parent / "__pycache__", ignore_errors=True)
original = module.read_text()

os.mkdir("snapshots")
pathlib.Path("snapshots/1.csv").write_text(
    "entity,time,spend\nann,2026-03-01T00:00:00Z,1\nann,2026-03-02T00:00:00.000000001Z,2\nbob,2026-03-01T00:00:00Z,3\n"
)
pathlib.Path("labels.csv").write_text("entity,time\nann,2026-03-02T00:00:00Z\nbob,2026-03-02T00:00:00Z\n")
training = pathlib.Path("training.csv")


def expect(answer, exit_code, message):
    """Runs the bridge with a server that returns `answer`, in which `honest` gives the right rows."""
    module.write_text(
        f"{original}\n"
        "real = FeatureServer.rows_as_of\n"
        "def faulty(self, requests):\n"
        "    honest = lambda requests=requests: list(real(self, requests))\n"
        f"    return {answer}\n"
        "FeatureServer.rows_as_of = faulty\n"
    )
    training.write_text("old")
    command = [copy, "--snapshots", "snapshots", "--labels", "labels.csv", "--out", training]
    result = subprocess.run(command, capture_output=True, text=True)
    assert result.returncode == exit_code and message in result.stdout + result.stderr, (answer, result)
    assert (training.read_text() == "old") == (exit_code != 0), answer


expect("honest()", 0, "2 labels: 2 found, 0 missing")

BROKEN_RULE = "rejected: a row wasn't requested, is after the requested time, or is out of entity-then-time order"
expect("honest({entity: time + 1 for entity, time in requests.items()})", 3, BROKEN_RULE)
expect("honest()[::-1]", 3, BROKEN_RULE)
expect("[('ann', 2, ['x']), ('ann', 1, ['x'])]", 3, BROKEN_RULE)
expect("[('cy', 1, ['x'])]", 3, BROKEN_RULE)
expect("[('ann', -10**30, ['x'])]", 3, "rejected: it can't be read as rows")
expect("[('ann', 1, [])]", 3, "rejected: a row doesn't have one value for each feature")
expect("os._exit(0)", 1, "fetching the features stopped")

# The module can read its snapshots, but can't change them or look at the labels or the output.
expect("open('snapshots/1.csv').read() and honest()", 0, "2 found")
expect("open('snapshots/1.csv', 'a')", 1, "PermissionError")
expect("open('labels.csv')", 1, "PermissionError")
expect("open('training.csv')", 1, "PermissionError")
