#!/usr/bin/env python3
"""Runs README.md's examples in order, and checks that each prints just what's shown."""
import re
import subprocess
import textwrap
from pathlib import Path

from helpers import PROGRAM

project = Path(__file__).resolve().parent.parent
Path("examples").symlink_to(project / "examples")
Path("tmp").mkdir()
Path("tmp/revsearch").symlink_to(PROGRAM)

# An example is an indented command, and the indented or blank lines up to the next one.
readme = (project / "README.md").read_text(encoding="utf-8")
building, *examples = re.findall(r"^    \$ (.*)\n((?:    (?!\$ ).*\n|\n)*)", readme, re.MULTILINE)
assert building[0] == "stet build -o tmp/revsearch" and examples

for command, shown in examples:
    printed = subprocess.check_output(command, shell=True, stderr=subprocess.STDOUT, encoding="utf-8")
    assert printed.rstrip("\n") == textwrap.dedent(shown).rstrip("\n"), (command, printed)
