#!/usr/bin/env python3
"""Checks that 20,000 walls take only seconds, and that their order yields just their pieces."""

import os
import subprocess
import sys
from collections import Counter
from fractions import Fraction
from pathlib import Path

PROJECT = Path(__file__).resolve().parent.parent
sys.dont_write_bytecode = True
sys.path.insert(0, str(PROJECT / "legacy"))

from printed import read_cuts, read_order, split_sheets
from wallcodes import Opening, Wall, write_code

WALLS = 20_000


def wall(number):
    """The walls are up to 60 feet long, and their pieces have thousands of lengths."""

    def inches(low, high):
        return low + Fraction(number % (16 * (high - low) + 1), 16)

    door = Opening("D", inches(20, 96), inches(70, 82), {"L": inches(9, 20)})
    window = Opening("W", inches(12, 90), 30, {"S": inches(4, 50), "P": inches(12, 20)})
    return Wall(f"Wall {number}", inches(240, 720), inches(97, 192), [door, window])


output = subprocess.check_output(
    [os.environ["PROGRAM"], "--rules", PROJECT / "examples/crew.rules"],
    input="\n".join(write_code(wall(number)) for number in range(WALLS)),
    text=True,
    timeout=50,
)

total, order = split_sheets(output[output.index(f"== Total for {WALLS} walls =="):])
wanted, yielded = Counter(), Counter()
for (_, lumber, length), quantity in read_cuts(total).items():
    wanted[lumber, length] += quantity
for quantity, lumber, _, pieces in read_order(order):
    for piece in pieces:
        yielded[lumber, piece] += quantity

assert yielded == wanted
