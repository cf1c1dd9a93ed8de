#!/usr/bin/env python3
"""Checks that 20,000 walls take only seconds, and that their order yields just their pieces."""

import sys
from collections import Counter
from fractions import Fraction
from pathlib import Path

PROJECT = Path(__file__).resolve().parent.parent
sys.dont_write_bytecode = True
sys.path.insert(0, str(PROJECT / "legacy"))

from harness import run_plan
from printed import read_cuts, read_order
from wallcodes import Opening, Wall, write_code

WALLS = 20_000


def wall(number):
    """The walls are up to 60 feet long, and their pieces have thousands of lengths."""

    def sweep(low, high):
        """Returns a length that's a sixteenth more in each wall, and wraps around."""
        return low + Fraction(number % (16 * (high - low) + 1), 16)

    door = Opening("D", sweep(20, 96), sweep(70, 82), {"L": sweep(9, 20)})
    window = Opening("W", sweep(12, 90), 30, {"S": sweep(4, 50), "P": sweep(12, 20)})
    return Wall(f"Wall {number}", sweep(240, 720), sweep(97, 192), [door, window])


codes = [write_code(wall(number)) for number in range(WALLS)]
run = run_plan(codes, PROJECT / "examples/crew.rules", timeout=50)
wanted, yielded = Counter(), Counter()
for (_, lumber, length), quantity in read_cuts(run.total).items():
    wanted[lumber, length] += quantity
for quantity, lumber, _, pieces in read_order(run.order):
    for piece in pieces:
        yielded[lumber, piece] += quantity

assert yielded == wanted
