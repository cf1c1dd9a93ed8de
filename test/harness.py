"""Draws random lengths and runs the built program, for the scripts that check its sheets."""

import os
import random
import re
import subprocess
from dataclasses import dataclass
from fractions import Fraction

rng = random.Random(1)


def inches(low, high):
    """Returns a random length in this range, in whole sixteenths."""
    return Fraction(rng.randint(int(16 * low), int(16 * high)), 16)


@dataclass
class Run:
    sheets: list[str]
    total: str
    order: str  # This is empty if there's no order.
    stderr: str


def run_plan(codes, rules_path, exit_code=0, timeout=None):
    """Returns what's under each heading. The plan needs two good walls, so that it has a total."""
    ran = subprocess.run(
        [os.environ["PROGRAM"], "--rules", rules_path],
        input="\n".join(codes),
        capture_output=True,
        encoding="utf-8",
        timeout=timeout,
    )
    assert ran.returncode == exit_code, (ran.returncode, ran.stderr)

    walls, _, rest = ran.stdout.partition("== Total for ")
    before_first, *sheets = re.split(r"^== Line \d+ ==\n", walls, flags=re.MULTILINE)
    assert not before_first and len(sheets) == len(codes), ran.stdout

    framed = sum("NO CUT LIST" not in sheet for sheet in sheets)
    count, _, rest = rest.partition(" walls ==\n")
    assert count == str(framed), count

    total, _, order = rest.partition("== Lumber order ==\n")
    return Run(sheets, total, order, ran.stderr)
