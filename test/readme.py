#!/usr/bin/env python3
"""Runs each example in README.md that begins with a $, and checks that it prints what's shown."""

import re
import subprocess
import textwrap
from pathlib import Path

PROJECT = Path(__file__).resolve().parent.parent

page = (PROJECT / "README.md").read_text(encoding="utf-8")
examples = re.findall(r"^    \$ (.*)\n((?:    .*\n|\n)+)", page, flags=re.MULTILINE)
assert examples

for command, shown in examples:
    ran = subprocess.run(
        command.replace("tmp/main", '"$PROGRAM"'),
        shell=True,
        cwd=PROJECT,
        stdout=subprocess.PIPE,
        stderr=subprocess.STDOUT,
        encoding="utf-8",
    )
    assert ran.stdout.strip() == textwrap.dedent(shown).strip(), (command, ran.stdout)
