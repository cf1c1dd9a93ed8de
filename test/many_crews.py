#!/usr/bin/env python3
"""Follows many crews' rules from their files to the printed sheets, and compares with the model.

The walls lean toward tight fits, on both sides of each limit, so the test also says exactly which
walls have to be framed and which refused.
"""

import re
import sys
from collections import Counter
from fractions import Fraction
from pathlib import Path

sys.dont_write_bytecode = True
sys.path.insert(0, str(Path(__file__).resolve().parent.parent / "legacy"))

import model
from harness import inches, rng, run_plan
from model import Crew, Header, Reason, Refused, Stock
from printed import expect_sheet, read_cuts, read_order
from wallcodes import Dimensions, Opening, Wall, write_code, write_length

CREWS, WALLS = 60, 60
SIXTEENTH = Fraction(1, 16)

# The model is given placed openings, so it knows nothing of these two reasons.
CONTRADICTION, ODD_WIDTH = "contradiction", "odd width"

# A wall may have several of these faults, and NOTES.md doesn't say which one is named.
FAULT_IN_FRAME = "|".join([
    "the wall is too short for a stud at each end",
    "the crew's rules have no header as wide as .*",
    "the header of .* more room below the top plate",
    "the sill of .* has to be at least .* high",
    ".* is too small to frame",
    "for its jacks and king to fit, .*",
])

# The pattern that the program's explanation has to match, with the refusal's details filled in.
EXPLANATIONS = {
    CONTRADICTION: 'the measurements of .* disagree by 1/16": .*',
    ODD_WIDTH: ".* wide, so a C puts its edges between sixteenths of an inch, .*",
    Reason.PAST_THE_TOP: ".* past the wall's top",
    Reason.OVER_LONGEST_WALL: "the crew's longest wall is {limit}",
    Reason.UNDER_LOWEST_WALL: "the crew's lowest wall is {limit}",
    Reason.OVER_TALLEST_WALL: "the crew's tallest wall is {limit}",
    Reason.UNDER_SMALLEST_OPENING: "{opening} is under the crew's smallest opening of {limit}",
    Reason.NO_ROOM_BETWEEN_PLATES: "the wall is too low for studs between its plates",
    Reason.NO_HEADER: FAULT_IN_FRAME,
    Reason.NO_ROOM_FOR_JACKS: FAULT_IN_FRAME,
    Reason.NO_ROOM_FOR_HEADER: FAULT_IN_FRAME,
    Reason.NO_ROOM_FOR_SILL: FAULT_IN_FRAME,
    Reason.NO_ROOM_FOR_STUDS: FAULT_IN_FRAME,
    Reason.LONGER_THAN_STOCK: "no {lumber} in stock is long enough for {piece} of {length}",
    Reason.NO_SPLICE: "there's no place to splice {piece}",
}


def near(limits, usual):
    """Returns the usual length, or now and then a limit or a length that's just beside one."""
    if rng.random() < 0.75:
        return usual
    return max(SIXTEENTH, rng.choice(limits) + rng.choice([-SIXTEENTH, 0, 0, SIXTEENTH, SIXTEENTH]))


def random_crew():
    thickness = rng.choice([Fraction(3, 2), inches(SIXTEENTH, 4)])
    spacing = rng.choice([12, 16, 24, 2 * thickness, inches(2 * thickness, 48)])
    lumbers = rng.sample(["2x3", "2x4", "2x6", "2x8", "2x12", "LVL", "38×89"], 5)
    headers = [
        Header(Fraction(widest, 16), lumber, inches(1, 12), rng.randint(1, 4), rng.randint(1, 3))
        for widest, lumber in zip(rng.sample(range(200, 1600), rng.randint(0, 4)), lumbers)
    ]
    top_plates, longest_wall = rng.randint(1, 3), inches(300, 600)
    lumber = rng.choice(lumbers)
    lowest = rng.choice([None, None, inches(4, 24)])
    tallest = rng.choice([None, None, inches(96, 144)])
    smallest = rng.choice([None, None, inches(SIXTEENTH, 16)])
    return Crew(
        spacing, lumber, thickness, top_plates, longest_wall, headers, lowest, tallest, smallest
    )


def stocked_crew():
    """Its boards and its lap lean toward multiples of the spacing, which end on a stud's center."""
    crew = random_crew()
    lumbers = sorted({crew.lumber, "4x4", *(header.lumber for header in crew.headers)})
    rng.shuffle(lumbers)

    def length(low, high):
        usual = inches(low, high)
        centered = max(1, usual // crew.spacing) * crew.spacing
        return near([centered], rng.choice([usual, centered]))

    def boards():
        lengths = [length(70, 200), *(length(36, 120) for _ in range(rng.randint(0, 3)))]
        rng.shuffle(lengths)
        return list(dict.fromkeys(max(36, board) for board in lengths))

    kerf = rng.choice([0, Fraction(1, 8), inches(0, 3)])
    crew.stock = Stock({lumber: boards() for lumber in lumbers}, kerf, max(12, length(12, 50)))
    return crew


def write_rules(crew):
    lines = [
        f"spacing {write_length(crew.spacing)}",
        f"lumber {crew.lumber} thickness {write_length(crew.thickness)}",
        f"top-plates {crew.top_plates}",
        f"longest-wall {write_length(crew.longest_wall)}",
    ] + [
        f"header up-to {write_length(header.widest)} lumber {header.lumber}"
        f" depth {write_length(header.depth)} plies {header.plies} jacks {header.jacks}"
        for header in crew.headers
    ]
    for name, limit in [
        ("lowest-wall", crew.lowest_wall),
        ("tallest-wall", crew.tallest_wall),
        ("smallest-opening", crew.smallest_opening),
    ]:
        if limit:
            lines.append(f"{name} {write_length(limit)}")

    rng.shuffle(lines)
    if crew.stock:
        lines.insert(0, f"kerf {write_length(crew.stock.kerf)}")
        for lumber, lengths in crew.stock.lengths.items():
            lines.append(f"stock {lumber} {' '.join(map(write_length, lengths))}")
        lines.append(f"plate-lap {write_length(crew.stock.plate_lap)}")

    return "\n".join(lines)


def random_wall(crew):
    """Returns a wall's length, its height and its openings' Dimensions."""
    thickness, plates = crew.thickness, crew.top_plates * crew.thickness
    widths = [header.widest for header in crew.headers] or [36]
    smallest = [crew.smallest_opening] if crew.smallest_opening else []
    holes, edge, ceiling = [], 0, thickness
    for _ in range(rng.randint(0, 3)):
        width = near(widths + smallest + [thickness, 2 * thickness], inches(8, max(widths)))
        header = crew.header_for(width) or Header(width, "none", 1, 1, 1)
        reach = header.jacks * thickness
        left = edge + near([thickness, 2 * thickness], inches(8, 50)) + reach

        kind = rng.choice("DW")
        bottom = near([2 * thickness], rng.choice([0, inches(8, 48)])) if kind == "W" else 0
        top = bottom + near(smallest + [thickness], inches(12, 80))
        holes.append(Dimensions(kind, left, left + width, bottom, top))
        edge, ceiling = left + width + reach, max(ceiling, top + header.depth)

    lengths = [edge + thickness, edge + 2 * thickness, max(edge + thickness, crew.longest_wall)]
    heights = [ceiling + plates, *filter(None, [crew.lowest_wall, crew.tallest_wall])]
    height = near(heights, ceiling + plates + inches(0, 30))
    return near(lengths, edge + inches(8, 100)), height, holes


def measure(length, holes):
    """Returns Openings whose measurements are all true, with each chain tied to an end."""
    openings, is_tied = [], False
    for index, hole in enumerate(holes):
        true = {"L": hole.left, "R": length - hole.right}
        if (center := (hole.left + hole.right) / 2) % SIXTEENTH == 0:
            true["C"] = center
        given = {letter: true[letter] for letter in true if rng.random() < 0.3}
        if index > 0 and (not is_tied or rng.random() < 0.6):
            given["P"] = hole.left - holes[index - 1].right
        else:
            is_tied = False

        is_tied = is_tied or any(letter in given for letter in "LCR")
        if index == len(holes) - 1 and not is_tied:
            given["R"] = true["R"]
        if hole.kind == "W":
            given["S"] = hole.bottom
        openings.append(Opening(hole.kind, hole.right - hole.left, hole.top - hole.bottom, given))

    return openings


def random_case(name, crew):
    """Returns a code, its openings, and either its boards or why it has to be refused."""
    length, height, holes = random_wall(crew)
    wall = Wall(name, length, height, measure(length, holes))
    if holes and rng.random() < 0.1:
        index = rng.randrange(len(holes))
        hole = holes[index]
        wall.openings[index].measurements |= {"L": hole.left, "R": length - hole.right + SIXTEENTH}
        return write_code(wall), holes, Refused(CONTRADICTION)

    if holes and rng.random() < 0.05:
        index = rng.randrange(len(holes))
        hole = holes[index]
        center = (hole.left + hole.right) / 2
        next_mark = (center // SIXTEENTH + 1) * SIXTEENTH
        wall.openings[index].measurements |= {"L": hole.left, "C": next_mark}
        return write_code(wall), holes, Refused(ODD_WIDTH if center % SIXTEENTH else CONTRADICTION)

    try:
        return write_code(wall), holes, model.frame(wall, holes, crew)
    except Refused as refusal:
        return write_code(wall), holes, refusal


def expect_refusal(sheet, refusal):
    details = {
        name: re.escape(value if isinstance(value, str) else write_length(value))
        for name, value in refusal.details.items()
    }
    pattern = EXPLANATIONS[refusal.reason].format(**details)
    assert re.fullmatch(f".*\n\nNO CUT LIST: ({pattern})", sheet.strip()), (pattern, sheet)


def check_crew(crew, outcomes):
    cases = [random_case(f"Wall {number}", crew) for number in range(WALLS)]
    Path("crew.rules").write_text(write_rules(crew), encoding="utf-8")
    run = run_plan([code for code, _, _ in cases], "crew.rules", exit_code=1)

    all_boards, refused_lines = [], []
    for line, ((code, holes, expected), sheet) in enumerate(zip(cases, run.sheets), 1):
        assert sheet.startswith(code + "\n"), sheet
        if isinstance(expected, Refused):
            expect_refusal(sheet, expected)
            refused_lines.append(str(line))
            outcomes[expected.reason] += 1
            if piece := expected.details.get("piece"):
                outcomes[piece] += 1
        else:
            assert "NO CUT LIST" not in sheet, sheet
            expect_sheet(sheet, holes, expected)
            all_boards += expected
            outcomes["spliced" if model.splices(expected) else "framed"] += 1

    assert read_cuts(run.total) == model.cuts(all_boards), run.total
    numbers = ", ".join(refused_lines)
    assert run.stderr == f"wallcode: no cut list for the walls on lines {numbers}\n"
    if crew.stock:
        assert run.order.startswith(f"This leaves out the walls on lines {numbers}.\n"), run.order
        assert read_order(run.order) == model.order(model.cuts(all_boards), crew.stock), run.order
    else:
        assert not run.order, run.order


def check_crews(make_crew):
    outcomes = Counter()
    for _ in range(CREWS):
        crew = make_crew()
        try:
            check_crew(crew, outcomes)
        except AssertionError as failure:
            failure.add_note(write_rules(crew))
            raise

    return outcomes


def expect_reached(outcomes, wanted):
    missing = [outcome for outcome in wanted if not outcomes[outcome]]
    assert not missing, f"no wall reached {missing}"


# Without stock, many walls are framed, and some are refused for every reason that's possible.
outcomes = check_crews(random_crew)
assert outcomes["framed"] > CREWS * WALLS // 3, outcomes
expect_reached(outcomes, EXPLANATIONS.keys() - {Reason.LONGER_THAN_STOCK, Reason.NO_SPLICE})

# With stock, many walls are spliced, and some are refused for each plate and for long pieces.
outcomes = check_crews(stocked_crew)
assert outcomes["spliced"] > CREWS * WALLS // 10, outcomes
expect_reached(outcomes, ["the bottom plate", "top plate 1", "top plate 2", "a stud", "a header"])
