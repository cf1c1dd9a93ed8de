#!/usr/bin/env python3
"""Runs the built program on a large plan from the old writer, and checks the printed sheets."""

import sys
from collections import Counter
from dataclasses import replace
from fractions import Fraction
from itertools import pairwise
from pathlib import Path

PROJECT = Path(__file__).resolve().parent.parent
sys.dont_write_bytecode = True
sys.path.insert(0, str(PROJECT / "legacy"))

import model
from harness import inches, rng, run_plan
from model import Crew, Header, Stock
from printed import expect_sheet, read_cuts, read_marks, read_order, read_splices
from wallcodes import Opening, Wall, read_dimensions, write_code

WALLS = 2000

# These are as in examples/crew.rules.
SPACING, THICKNESS = 16, Fraction(3, 2)
HEADERS = [Header(48, "2x6", Fraction(11, 2), 2, 1), Header(96, "2x10", Fraction(37, 4), 2, 2)]
LENGTHS = {"2x4": [Fraction(741, 8), 96, 144, 192], "2x6": [96, 144], "2x10": [96, 144]}
STOCK = Stock(LENGTHS, Fraction(1, 8), 48)
CREW = Crew(SPACING, "2x4", THICKNESS, 2, 720, HEADERS, 24, 192, 10, STOCK)


def random_wall(number):
    openings, edge = [], 0
    for _ in range(rng.randint(0, 4)):
        gap, width = inches(9, 60), inches(12, 96)
        place = {"P": gap} if openings else {"L": gap}
        if rng.random() < 0.5:
            openings.append(Opening("D", width, inches(78, 82), place))
        else:
            openings.append(Opening("W", width, inches(12, 40), place | {"S": inches(12, 42)}))
        edge += gap + width

    last_gap = inches(6, 60)
    if openings:
        openings[-1].measurements["R"] = last_gap
        if rng.random() < 0.5:
            del openings[0].measurements["L"]
    return Wall(f"Wall {number}", edge + last_gap, inches(96, 120), openings)


def check_sheet(wall, sheet, crew):
    code = write_code(wall)
    assert sheet.startswith(code + "\n"), sheet
    holes = read_dimensions(code)
    expect_sheet(sheet, holes, model.frame(wall, holes, crew))

    # The rest doesn't rely on the model.
    marks = read_marks(sheet)
    under_top_plate = [at for at, role in marks if role in ("stud", "king", "cripple above")]
    assert under_top_plate[0] == 0 and under_top_plate[-1] == wall.length - THICKNESS, sheet
    assert all(THICKNESS <= b - a <= SPACING for a, b in pairwise(under_top_plate)), sheet

    tall = [at for at, role in marks if role in ("stud", "king", "jack")]
    for opening in holes:
        assert not any(opening.left - THICKNESS < at < opening.right for at in tall), sheet
        assert {(opening.left - THICKNESS, "jack"), (opening.right, "jack")} <= set(marks), sheet

    expected = Counter(role for _, role in marks) + Counter({
        "bottom plate": 1,
        "top plate": 2,
        "header": 2 * len(wall.openings),
        "sill": sum(opening.kind == "W" for opening in wall.openings),
    })
    for plate, places in read_splices(sheet):
        expected[plate.rstrip(" 12")] += len(places)
    assert Counter(role for role, _, _ in read_cuts(sheet).elements()) == expected, sheet


def check_plan(walls, rules, crew):
    run = run_plan([write_code(wall) for wall in walls], rules)
    added_up = Counter()
    for wall, sheet in zip(walls, run.sheets, strict=True):
        check_sheet(wall, sheet, crew)
        added_up.update(read_cuts(sheet))

    assert read_cuts(run.total) == added_up
    if crew.stock:
        assert read_order(run.order) == model.order(added_up, crew.stock)
    else:
        assert not run.order


walls = [random_wall(number) for number in range(WALLS)]
sample = PROJECT / "examples/crew.rules"
check_plan(walls, sample, CREW)

Path("no_stock.rules").write_text(sample.read_text().partition("\nstock ")[0])
check_plan(walls, "no_stock.rules", replace(CREW, stock=None))
