"""A plain model of a wall's frame, written from README.md and NOTES.md, for the scripts to compare
printed sheets with. It shares no code with the program's framing. Lengths are Fractions of inches.
"""

from bisect import bisect
from collections import Counter
from dataclasses import dataclass
from enum import Enum, auto
from fractions import Fraction
from itertools import pairwise

KINDS = {"D": "door", "W": "window"}
LEVEL_ROLES = ("bottom plate", "top plate", "header", "sill")
ROLES_AFTER_PLATES = ("stud", "king", "jack", "header", "sill", "cripple above", "cripple below")


@dataclass
class Header:
    widest: Fraction
    lumber: str
    depth: Fraction
    plies: int
    jacks: int


@dataclass
class Stock:
    lengths: dict[str, list[Fraction]]
    kerf: Fraction
    plate_lap: Fraction


@dataclass
class Crew:
    spacing: Fraction
    lumber: str
    thickness: Fraction
    top_plates: int
    longest_wall: Fraction
    headers: list[Header]
    lowest_wall: Fraction | None
    tallest_wall: Fraction | None
    smallest_opening: Fraction | None
    stock: Stock | None = None

    def header_for(self, width):
        enough = [header for header in self.headers if header.widest >= width]
        return min(enough, key=lambda header: header.widest, default=None)


@dataclass
class Board:
    role: str
    left: Fraction
    length: Fraction
    lumber: str
    plate: str | None = None  # the plate that it's a piece of, such as "top plate 2"


class Reason(Enum):
    PAST_THE_TOP = auto()
    OVER_LONGEST_WALL = auto()
    UNDER_LOWEST_WALL = auto()
    OVER_TALLEST_WALL = auto()
    UNDER_SMALLEST_OPENING = auto()
    NO_ROOM_BETWEEN_PLATES = auto()
    NO_HEADER = auto()
    NO_ROOM_FOR_JACKS = auto()
    NO_ROOM_FOR_HEADER = auto()
    NO_ROOM_FOR_SILL = auto()
    NO_ROOM_FOR_STUDS = auto()
    LONGER_THAN_STOCK = auto()
    NO_SPLICE = auto()


class Refused(Exception):
    """The wall can't be framed. The details are what its explanation has to name."""

    def __init__(self, reason, **details):
        super().__init__(reason, details)
        self.reason, self.details = reason, details


def need(condition, reason, **details):
    if not condition:
        raise Refused(reason, **details)


def studs_between(start, end, crew):
    thickness = crew.thickness
    left_of_center = Fraction(thickness * 16 // 2, 16)
    centers = range(start // crew.spacing, end // crew.spacing + 2)
    layout = [number * crew.spacing - left_of_center for number in centers]
    studs = [left for left in layout if start <= left <= end - thickness]

    widest_gap = crew.spacing - thickness
    is_pushed_right = any(start - thickness < left < start for left in layout)
    if is_pushed_right and (studs[0] if studs else end) - start > widest_gap:
        studs.insert(0, start)
    if end - (studs[-1] + thickness if studs else start) > widest_gap:
        studs.append(end - thickness)
    return studs


def studs_with_ends(start, end, crew):
    if end - start == crew.thickness:
        return [start]
    need(end - start >= 2 * crew.thickness, Reason.NO_ROOM_FOR_STUDS)
    last = end - crew.thickness
    return [start, *studs_between(start + crew.thickness, last, crew), last]


def frame(wall, holes, crew):
    """Returns every Board of a wall, given the Dimensions of its openings."""
    boards = []

    def add(role, lefts, length, lumber=crew.lumber):
        boards.extend(Board(role, left, length, lumber) for left in lefts)

    thickness = crew.thickness
    ceiling = wall.height - crew.top_plates * thickness
    need(all(hole.top <= wall.height for hole in holes), Reason.PAST_THE_TOP)
    need(wall.length <= crew.longest_wall, Reason.OVER_LONGEST_WALL, limit=crew.longest_wall)
    if limit := crew.lowest_wall:
        need(wall.height >= limit, Reason.UNDER_LOWEST_WALL, limit=limit)
    if limit := crew.tallest_wall:
        need(wall.height <= limit, Reason.OVER_TALLEST_WALL, limit=limit)
    if limit := crew.smallest_opening:
        for number, hole in enumerate(holes, 1):
            name = f"{KINDS[hole.kind]} {number}"
            for side in (hole.right - hole.left, hole.top - hole.bottom):
                need(side >= limit, Reason.UNDER_SMALLEST_OPENING, opening=name, limit=limit)
    need(ceiling > thickness, Reason.NO_ROOM_BETWEEN_PLATES)

    ends, kings = [0], set()
    for hole in holes:
        width = hole.right - hole.left
        header = crew.header_for(width)
        need(header, Reason.NO_HEADER)
        reach = header.jacks * thickness
        left, right = hole.left - reach, hole.right + reach
        ends += [left, right]
        kings |= {left - thickness, right}

        need(hole.top > thickness, Reason.NO_ROOM_FOR_JACKS)
        for start in (left, hole.right):
            add("jack", [start + n * thickness for n in range(header.jacks)], hole.top - thickness)

        above = ceiling - hole.top - header.depth
        need(above >= 0, Reason.NO_ROOM_FOR_HEADER)
        add("header", [left] * header.plies, right - left, header.lumber)
        if above > 0:
            add("cripple above", studs_between(left, right, crew), above)

        if hole.bottom > 0:
            below = hole.bottom - 2 * thickness
            need(below >= 0, Reason.NO_ROOM_FOR_SILL)
            add("sill", [hole.left], width)
            if below > 0:
                add("cripple below", studs_with_ends(hole.left, hole.right, crew), below)

    ends.append(wall.length)
    for start, end in zip(ends[::2], ends[1::2]):
        for left in studs_with_ends(start, end, crew):
            add("king" if left in kings else "stud", [left], ceiling - thickness)

    if crew.stock:
        check_lengths(boards, crew.stock)
    return boards + plates(wall, holes, boards, crew)


def in_inches(length):
    whole, fraction = divmod(length, 1)
    return "-".join(str(part) for part in (whole, fraction) if part) + '"'


def check_lengths(boards, stock):
    for board in sorted(boards, key=lambda it: (ROLES_AFTER_PLATES.index(it.role), -it.length)):
        if board.length > max(stock.lengths[board.lumber]):
            piece, length = f"a {board.role}", in_inches(board.length)
            raise Refused(Reason.LONGER_THAN_STOCK, lumber=board.lumber, piece=piece, length=length)


def plates(wall, holes, boards, crew):
    """Returns the pieces of every plate, given the boards that are between the plates."""
    longest = max(crew.stock.lengths[crew.lumber]) if crew.stock else wall.length
    left_of_center = Fraction(crew.thickness * 16 // 2, 16)
    pieces = []

    def lay(role, name, cripple, beneath, doorways):
        uprights = [board for board in boards if board.role in ("stud", "king", cripple)]
        ends = [0]
        while (reach := ends[-1] + longest) < wall.length:
            places = [
                center
                for center in (upright.left + left_of_center for upright in uprights)
                if ends[-1] < center <= reach
                and all(abs(center - at) >= crew.stock.plate_lap for at in [0, wall.length, *beneath])
            ] or [
                at
                for hole in doorways
                for at in (hole.right, reach)
                if hole.left <= at <= hole.right and ends[-1] < at <= reach
            ]
            need(places, Reason.NO_SPLICE, piece=f"the {name}" if name == role else name)
            ends.append(max(places))

        for left, right in pairwise([*ends, wall.length]):
            pieces.append(Board(role, left, right - left, crew.lumber, name))
        return ends[1:]

    doorways = [hole for hole in holes if hole.bottom == 0]
    lay("bottom plate", "bottom plate", "cripple below", [], doorways)
    beneath = []
    for number in range(1, crew.top_plates + 1):
        beneath = lay("top plate", f"top plate {number}", "cripple above", beneath, [])
    return pieces


def splices(boards):
    """Returns the name and the splices of each plate that has any, from the bottom up."""
    found = {}
    for board in boards:
        if board.plate and board.left > 0:
            found.setdefault(board.plate, []).append(board.left)
    return list(found.items())


def marks(boards):
    return sorted((board.left, board.role) for board in boards if board.role not in LEVEL_ROLES)


def cuts(boards):
    return Counter((board.role, board.lumber, board.length) for board in boards)


def order(all_cuts, stock):
    """Returns the quantity, lumber, length and pieces of each kind of board, in printed order."""

    def fit(pieces, length):
        return sum(pieces) + stock.kerf * (len(pieces) - 1) <= length

    rows = []
    for lumber, lengths in stock.lengths.items():
        wanted = [length for _, its_lumber, length in all_cuts.elements() if its_lumber == lumber]
        bought = Counter((piece, (piece,)) for piece in wanted if piece in lengths)
        rest = sorted(piece for piece in wanted if piece not in lengths)
        while rest:
            pieces = [rest.pop()]
            while fitting := bisect(rest, max(lengths) - sum(pieces) - stock.kerf * len(pieces)):
                pieces.append(rest.pop(fitting - 1))
            bought[min(length for length in lengths if fit(pieces, length)), tuple(pieces)] += 1

        rows += [(bought[board], lumber, *board) for board in sorted(bought, reverse=True)]
    return rows


def saw_outs(holes):
    """Returns the edges and the name of each opening that reaches the floor, from left to right."""
    return sorted(
        (hole.left, hole.right, f"{KINDS[hole.kind]} {number}")
        for number, hole in enumerate(holes, 1)
        if hole.kind == "D" or hole.bottom == 0
    )
