#!/usr/bin/env python3
"""Runs each of README.md's examples as it's written, and checks that the page shows what it prints and saves."""
import os
import pathlib
import re
import shutil
import subprocess
import textwrap

from support import read

PROJECT = pathlib.Path(__file__).resolve().parent.parent
README = read(PROJECT / "README.md")

shutil.copytree(PROJECT / "testdata", "testdata")
os.mkdir("out")

examples = re.findall(r"^    out/main (.*)", README.replace("\\\n", ""), re.MULTILINE)
assert len(examples) == 3, examples
for options in examples:
    printed = subprocess.check_output([os.environ["PROGRAM"], *options.split()], text=True, timeout=60)
    for text in [printed, read("out/training.csv")]:
        assert f"\n\n{textwrap.indent(text, '    ')}\n" in README, (options, text)
