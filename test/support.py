"""What the scripts in this folder share: setting up a folder, running the built program in it, and reading it back."""
import collections
import csv
import functools
import os
import pathlib
import shutil
import subprocess
import tempfile
import unittest

HOME = os.getcwd()

# `printed` is None if standard output was sent somewhere else.
Run = collections.namedtuple("Run", ["exit_code", "printed", "errors"])


def write(files):
    for path, text in files.items():
        pathlib.Path(path).parent.mkdir(parents=True, exist_ok=True)
        pathlib.Path(path).write_bytes(text.encode())


def read(path):
    return pathlib.Path(path).read_bytes().decode()


def write_csv(path, rows, encoding="utf-8"):
    pathlib.Path(path).parent.mkdir(parents=True, exist_ok=True)
    with open(path, "w", encoding=encoding, newline="") as file:
        csv.writer(file).writerows(rows)


def read_csv(path):
    with open(path, encoding="utf-8", newline="") as file:
        return list(csv.reader(file))


def all_files():
    return {path: path.read_bytes() for path in pathlib.Path().rglob("*") if path.is_file()}


def start_with(files):
    """Moves to a new folder that holds just these files."""
    os.chdir(tempfile.mkdtemp(dir=HOME))
    write(files)


def switch_link(link, target):
    os.symlink(target, "new-link")
    os.replace("new-link", link)


def patched_program(patch):
    """Returns the path of a copy of the program, whose Python module ends with `patch` in place of any earlier one."""
    program, module, original = _copy_program()
    module.write_text(f"{original}\n{patch}")
    return program


@functools.cache
def _copy_program():
    built = os.environ["PROGRAM"]
    program = shutil.copy(built, HOME)
    shutil.copytree(f"{built}.foreign", f"{program}.foreign", symlinks=True)
    [module] = pathlib.Path(f"{program}.foreign").rglob("feature_server.py")
    shutil.rmtree(module.parent / "__pycache__", ignore_errors=True)
    return program, module, module.read_text()


def command(options="", snapshots="s", labels="l.csv", out="o.csv", program=None):
    program = program or os.environ["PROGRAM"]
    return [program, "--snapshots", snapshots, "--labels", labels, "--out", out, *options.split()]


def bridge(options="", *, stdin=None, input=None, stdout=subprocess.PIPE, timeout=60, **paths):
    """Runs the program to its end. `paths` go to `command`, and the other keywords to `subprocess.run`."""
    result = subprocess.run(
        command(options, **paths), stdin=stdin, input=input, stdout=stdout, stderr=subprocess.PIPE, timeout=timeout
    )
    return Run(result.returncode, None if result.stdout is None else result.stdout.decode(), result.stderr.decode())


class BridgeTest(unittest.TestCase):
    def assert_refused(self, options, exit_code, message, **arguments):
        """The run gives only this message, and neither creates nor changes a file."""
        with self.subTest(options, **arguments):
            before = all_files()
            self.assertEqual(bridge(options, **arguments), (exit_code, "", f"bridge: {message}\n"))
            self.assertEqual(all_files(), before)
