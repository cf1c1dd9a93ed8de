"""The Python side of old_tools.stet, which converts between sixteenths and inches."""

from fractions import Fraction

import wallcodes
from stet import Area, Kind, Opening, RoughOpening, Wall

KINDS = {"D": Kind.door, "W": Kind.window}
LETTERS = {kind: letter for letter, kind in KINDS.items()}


def read_dimensions(code: str) -> list[RoughOpening]:
    return [_rough_opening(found) for found in wallcodes.read_dimensions(code)]


def write_code(wall: Wall) -> str:
    openings = [_old_opening(opening) for opening in wall.openings]
    old_wall = wallcodes.Wall(wall.name, _inches(wall.length), _inches(wall.height), openings)
    return wallcodes.write_code(old_wall)


def _rough_opening(found: wallcodes.Dimensions) -> RoughOpening:
    area = Area(
        left=_sixteenths(found.left),
        right=_sixteenths(found.right),
        bottom=_sixteenths(found.bottom),
        top=_sixteenths(found.top),
    )
    return RoughOpening(KINDS[found.kind], area)


def _old_opening(opening: Opening) -> wallcodes.Opening:
    given = {
        "S": opening.sill if opening.kind == Kind.window else None,
        "L": opening.from_left,
        "C": opening.center,
        "P": opening.from_previous,
        "R": opening.from_right,
    }
    measurements = {letter: _inches(value) for letter, value in given.items() if value is not None}
    return wallcodes.Opening(
        LETTERS[opening.kind], _inches(opening.width), _inches(opening.height), measurements
    )


def _inches(sixteenths: int) -> Fraction:
    return Fraction(sixteenths, 16)


def _sixteenths(inches: Fraction) -> int:
    sixteenths = inches * 16
    if sixteenths.denominator != 1:
        raise ValueError(f"{inches} inches isn't a whole number of sixteenths")
    return sixteenths.numerator
