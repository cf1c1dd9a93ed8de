"""Reads the program's sheets back, for the scripts that check them."""

import re
from collections import Counter

import model
from wallcodes import Dimensions, read_length

SAW_OUT = re.compile(
    r'Once the wall stands, saw out the bottom plate from ([-/\d]+") to ([-/\d]+") for (.*)\.'
)


def rows(sheet, title):
    section = sheet[sheet.index(title):].split("\n\n")[0]
    return [re.split(r"  +", line.strip()) for line in section.splitlines()[1:]]


def read_both(in_inches, in_feet):
    assert read_length(in_inches) == read_length(in_feet), (in_inches, in_feet)
    return read_length(in_inches)


def read_openings(sheet):
    if "Rough openings" not in sheet:
        return []

    openings = []
    for number, (name, *edges) in enumerate(rows(sheet, "Rough openings")[1:], 1):
        assert name in (f"door {number}", f"window {number}"), sheet
        openings.append(Dimensions(name[0].upper(), *map(read_length, edges)))
    return openings


def read_marks(sheet):
    """Returns the marks as they're printed, but with the roles at each one sorted by name."""
    return [
        (read_both(*mark), role)
        for *mark, roles in rows(sheet, "Tape marks")
        for role in sorted(roles.split(", "))
    ]


def read_splices(sheet):
    if "Plate splices" not in sheet:
        return []

    return [
        (name, [read_length(at) for at in places.split(", ")])
        for name, places in rows(sheet, "Plate splices")
    ]


def read_cuts(sheet):
    cuts = Counter()
    for quantity, lumber, *length, role in rows(sheet, "Cut list"):
        cut = (role, lumber, read_both(*length))
        assert cut not in cuts and int(quantity) > 0, sheet
        cuts[cut] = int(quantity)
    return cuts


def read_saw_outs(sheet):
    """Reads all that follows the cut list."""
    _, _, rest = sheet[sheet.index("Cut list"):].partition("\n\n")
    matches = [SAW_OUT.fullmatch(line) for line in rest.rstrip("\n").splitlines()]
    assert all(matches), sheet
    return [(read_length(match[1]), read_length(match[2]), match[3]) for match in matches]


def expect_sheet(sheet, holes, boards):
    """Checks that a sheet has just these openings and boards."""
    assert read_openings(sheet) == holes, sheet
    assert read_marks(sheet) == model.marks(boards), sheet
    assert read_splices(sheet) == model.splices(boards), sheet
    assert read_cuts(sheet) == model.cuts(boards), sheet
    assert read_saw_outs(sheet) == model.saw_outs(holes), sheet


def read_pieces(text):
    runs = [run.split(" at ") for run in text.split(", ")]
    assert len({length for _, length in runs}) == len(runs), text
    return tuple(piece for count, length in runs for piece in [read_length(length)] * int(count))


def read_order(text):
    """Returns the rows of what's cut from each board, which the boards to buy have to match."""
    batches = [
        (int(quantity), lumber, read_length(length), read_pieces(pieces))
        for quantity, lumber, length, pieces in rows(text, "Cut from each board")
    ]
    boards = Counter()
    for quantity, lumber, length, _ in batches:
        boards[lumber, length] += quantity

    assert list(boards.items()) == [
        ((lumber, read_both(*length)), int(quantity))
        for quantity, lumber, *length in rows(text, "Boards to buy")
    ], text
    return batches
