// Walls that get an explanation in place of a cut list.
import server/scenarios
import ../main { refused, run_plan }
import ../sample_rules { amended, example_file }

with scenarios

const contradiction = "B: 96x96 | D30x80 L10 R55"

test "a contradiction gets an explanation and nothing else" {
  expect run_plan("# Lot 7\n\n{contradiction}") == refused(
    "the wall on line 3",
    "== Line 3 ==\n{contradiction}\n\n"
      + `NO CUT LIST: the measurements of door 1 disagree by 1": `
      + `L10" puts its left edge at 10", but R55" puts its left edge at 11"`
      + "\n",
  )
}

test "the other walls are still framed, and the total has only those" {
  ran = run_plan("nonsense\nA: 3x96\n{contradiction}\nC: 3x96")
  expect ran.exit_code == 1 and ran.stderr == "wallcode: no cut list for the walls on lines 1, 3\n"
  expect ran.stdout.count("Tape marks") == 2
  expect ran.stdout.ends_with("""
    == Total for 2 walls ==
    This leaves out the walls on lines 1, 3.

    Cut list
      2  2x4  3"       3"        bottom plate
      4  2x4  3"       3"        top plate
      4  2x4  91-1/2"  7'7-1/2"  stud

    """)
}

test "a code that can't be read or placed is explained" {
  plan = """
    : 8'x8'
    Slip: 8'x8' | D30x80 L11/2
    Inches: 8'12x8'
    Fine: 8'x97-1/32
    Bar: 8'x8' |
    Door: 8'x8' | D30x80 S4 L9
    Window: 8'x8' | W30x40 L9
    First: 8'x8' | D30x80 P9

    """
  stdout = """
    == Line 1 ==
    : 8'x8'

    NO CUT LIST: the wall has no name

    == Line 2 ==
    Slip: 8'x8' | D30x80 L11/2

    NO CUT LIST: `11/2` isn't a length, such as 38, 82-1/2" or 6'10-1/2"

    == Line 3 ==
    Inches: 8'12x8'

    NO CUT LIST: `8'12` isn't a length, such as 38, 82-1/2" or 6'10-1/2"

    == Line 4 ==
    Fine: 8'x97-1/32

    NO CUT LIST: `97-1/32` isn't in halves, quarters, eighths or sixteenths of an inch

    == Line 5 ==
    Bar: 8'x8' |

    NO CUT LIST: a | has no opening after it

    == Line 6 ==
    Door: 8'x8' | D30x80 S4 L9

    NO CUT LIST: `D30x80` is a door, so it can't have a sill

    == Line 7 ==
    Window: 8'x8' | W30x40 L9

    NO CUT LIST: `W30x40` needs the height of its sill, such as S36

    == Line 8 ==
    First: 8'x8' | D30x80 P9

    NO CUT LIST: door 1 has a P measurement, but no opening comes before it

    """
  expect run_plan(plan) == refused("the walls on lines 1, 2, 3, 4, 5, 6, 7, 8", stdout)
}

test "a wall that has no room for one of its pieces is explained" {
  plan = """
    Sliver: 2x96
    Flat: 96x4-1/2
    Wide: 200x96 | D96-1/16x80 L9
    Tall: 96x96 | D30x87-9/16 L9
    Sill: 96x96 | W30x40 S2-15/16 L9
    Slit: 96x96 | W2x40 S20 L9
    End: 96x96 | D30x80 R4
    Pair: 96x96 | D30x80 L9 | W30x40 S40 P5

    """
  stdout = """
    == Line 1 ==
    Sliver: 2x96

    NO CUT LIST: the wall is too short for a stud at each end

    == Line 2 ==
    Flat: 96x4-1/2

    NO CUT LIST: the wall is too low for studs between its plates

    == Line 3 ==
    Wide: 200x96 | D96-1/16x80 L9

    NO CUT LIST: the crew's rules have no header as wide as door 1

    == Line 4 ==
    Tall: 96x96 | D30x87-9/16 L9

    NO CUT LIST: the header of door 1 needs 1/16" more room below the top plate

    == Line 5 ==
    Sill: 96x96 | W30x40 S2-15/16 L9

    NO CUT LIST: the sill of window 1 has to be at least 3" high

    == Line 6 ==
    Slit: 96x96 | W2x40 S20 L9

    NO CUT LIST: window 1 is too small to frame

    == Line 7 ==
    End: 96x96 | D30x80 R4

    NO CUT LIST: for its jacks and king to fit, door 1 has to be 1/2" farther from the wall's right end

    == Line 8 ==
    Pair: 96x96 | D30x80 L9 | W30x40 S40 P5

    NO CUT LIST: for its jacks and king to fit, window 2 has to be 1" farther from door 1

    """
  expect run_plan(plan) == refused("the walls on lines 1, 2, 3, 4, 5, 6, 7, 8", stdout)
}

test "a wall with several faults is refused for the first, in the order of NOTES.md" {
  rules = amended(example_file, ["stock 2x4 92-5/8 8' 12'", "stock 2x10 8'"])
  plan = """
    A: 61'x17' | W3x7 S17' L4
    B: 61'x17' | D3x7 L4
    C: 17'x17' | D3x7 L4
    D: 17'x13' | D30x80 L4 | D3x7 R2'
    E: 17'x13' | D30x80 L4
    F: 13'x97-1/8 | D8'x84-7/8 L24
    G: 13'x97-1/8 | D90x84-7/8 L24

    """
  stdout = """
    == Line 1 ==
    A: 61'x17' | W3x7 S17' L4

    NO CUT LIST: window 1 runs 7" past the wall's top

    == Line 2 ==
    B: 61'x17' | D3x7 L4

    NO CUT LIST: the crew's longest wall is 60'

    == Line 3 ==
    C: 17'x17' | D3x7 L4

    NO CUT LIST: the crew's tallest wall is 16'

    == Line 4 ==
    D: 17'x13' | D30x80 L4 | D3x7 R2'

    NO CUT LIST: door 2 is under the crew's smallest opening of 10"

    == Line 5 ==
    E: 17'x13' | D30x80 L4

    NO CUT LIST: for its jacks and king to fit, door 1 has to be 1/2" farther from the wall's left end

    == Line 6 ==
    F: 13'x97-1/8 | D8'x84-7/8 L24

    NO CUT LIST: no 2x10 in stock is long enough for a header of 102"

    == Line 7 ==
    G: 13'x97-1/8 | D90x84-7/8 L24

    NO CUT LIST: there's no place to splice top plate 1

    """
  expect run_plan(plan, rules) == refused("the walls on lines 1, 2, 3, 4, 5, 6, 7", stdout)
}
