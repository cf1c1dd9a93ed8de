"""The charity's older wall code tools: a code writer and a dimension reader.

A code describes one wall, with its openings from left to right:

    North: 16'x8'1-1/8" | D3'2"x6'10-1/2" L2' | W3'x4' S2'10-1/2" P4'

Every length here is a Fraction of inches. The reader only works out where the
measurements put each opening. It doesn't ask whether the wall could be built.
"""

import re
from dataclasses import dataclass, field
from fractions import Fraction

BLANKS = " \t\n\r\f"
MEASUREMENTS = "SLCPR"  # in the order that they're written

LENGTH = re.compile(
    r"""
    (?: (?P<feet>\d+) ' (?: -(?=\d) )? )?
    (?:
        (?=\d)
        (?: (?P<inches>\d+) (?: -(?=\d+/) | (?="|\Z) ) )?
        (?: (?P<numerator>\d+) / (?P<denominator>2|4|8|16) )?
        "?
    )?
    """,
    re.VERBOSE | re.ASCII,
)


class CodeError(ValueError):
    """A code can't be read, or doesn't put each opening in exactly one place."""


@dataclass
class Opening:
    kind: str  # "D" for a door, or "W" for a window
    width: Fraction
    height: Fraction
    measurements: dict[str, Fraction]  # by letter: S, L, C, P or R


@dataclass
class Wall:
    name: str
    length: Fraction
    height: Fraction
    openings: list[Opening] = field(default_factory=list)


@dataclass
class Dimensions:
    """An opening's edges, from the wall's left end and from the floor."""

    kind: str
    left: Fraction
    right: Fraction
    bottom: Fraction
    top: Fraction


def write_length(length):
    if length < 0 or (length * 16).denominator != 1:
        raise CodeError(f"{length} inches isn't on a tape")

    feet, rest = divmod(length, 12)
    inches, fraction = divmod(rest, 1)
    if not feet and not inches:
        return f'{fraction}"'
    if not rest:
        return f"{feet}'"

    feet_part = f"{feet}'" if feet else ""
    fraction_part = f"-{fraction}" if fraction else ""
    return f'{feet_part}{inches}{fraction_part}"'


def write_code(wall):
    """Returns the wall's code, in its standard spelling."""
    parts = [f"{wall.name}: {write_length(wall.length)}x{write_length(wall.height)}"]
    for opening in wall.openings:
        words = [f"{opening.kind}{write_length(opening.width)}x{write_length(opening.height)}"]
        for letter in MEASUREMENTS:
            if letter in opening.measurements:
                words.append(letter + write_length(opening.measurements[letter]))
        parts.append(" ".join(words))

    return " | ".join(parts)


def read_length(text):
    match = LENGTH.fullmatch(text)
    if not text or not match:
        raise CodeError(f"bad length: {text}")

    inches = int(match["inches"] or 0)
    fraction = Fraction(int(match["numerator"] or 0), int(match["denominator"] or 1))
    if fraction >= 1 or (match["feet"] and inches >= 12):
        raise CodeError(f"bad length: {text}")

    return 12 * int(match["feet"] or 0) + inches + fraction


def read_dimensions(code):
    """Returns the Dimensions of each opening in a code."""
    wall = _read_wall(code)
    return [found for chain in _chains(wall.openings) for found in _place(chain, wall.length)]


def _read_size(text):
    width, _, height = text.partition("x")
    size = read_length(width), read_length(height)
    if 0 in size:
        raise CodeError(f"empty size: {text}")
    return size


def _read_opening(text):
    first, *words = re.split(f"[{BLANKS}]+", text)
    kind = first[:1]
    if kind not in ("D", "W"):
        raise CodeError(f"bad opening: {text}")

    measurements = {}
    for word in words:
        letter = word[0]
        if letter not in MEASUREMENTS or letter in measurements:
            raise CodeError(f"bad measurement: {word}")
        measurements[letter] = read_length(word[1:])

    if ("S" in measurements) != (kind == "W"):
        raise CodeError("windows have sills, and doors don't")
    return Opening(kind, *_read_size(first[1:]), measurements)


def _read_wall(code):
    name, _, rest = code.partition(":")
    name = name.strip(BLANKS)
    if not name or name.isspace():
        raise CodeError("no name")

    size, *openings = (part.strip(BLANKS) for part in rest.split("|"))
    return Wall(name, *_read_size(size), [_read_opening(text) for text in openings])


def _chains(openings):
    """Splits the openings into runs that are joined by P measurements."""
    chains = []
    for opening in openings:
        if "P" not in opening.measurements:
            chains.append([])
        elif not chains:
            raise CodeError("the first opening has no previous one")
        chains[-1].append(opening)

    return chains


def _place(chain, wall_length):
    """Lays a chain out from zero, and slides it to where its L, C and R measurements put it."""
    offsets, starts, end = [], set(), 0
    for opening in chain:
        offset = end + opening.measurements.get("P", 0)
        end = offset + opening.width
        offsets.append(offset)
        if "L" in opening.measurements:
            starts.add(opening.measurements["L"] - offset)
        if "C" in opening.measurements:
            starts.add(opening.measurements["C"] - opening.width / 2 - offset)
        if "R" in opening.measurements:
            starts.add(wall_length - opening.measurements["R"] - end)

    if len(starts) != 1:
        raise CodeError("measurements disagree" if starts else "no measurement from an end")

    (start,) = starts
    for opening, offset in zip(chain, offsets):
        left = start + offset
        bottom = opening.measurements.get("S", Fraction(0))
        yield Dimensions(opening.kind, left, left + opening.width, bottom, bottom + opening.height)
