// The crew's limits on a wall's size and on its openings.
import server/scenarios
import ../main { refused, run_plan }
import ../sample_rules { basic_rules, example_file, height_limits }

with scenarios

test "a wall at a limit on height is framed, and one beyond it is refused" {
  rules = basic_rules + height_limits
  plan = """
    Tall: 16'x97'
    Low: 16'x8
    Knee: 2'x2'
    Under: 2'x23-15/16
    Stair: 2'x16'
    Over: 2'x192-1/16
    Long: 61'x97'
    Flat: 4'x4

    """
  stdout = """
    == Line 1 ==
    Tall: 16'x97'

    NO CUT LIST: the crew's tallest wall is 16'

    == Line 2 ==
    Low: 16'x8

    NO CUT LIST: the crew's lowest wall is 2'

    == Line 3 ==
    Knee: 2'x2'

    Tape marks: hook the left end, and stand each piece to the right of its mark
      0"       0"         stud
      15-1/4"  1'3-1/4"   stud
      22-1/2"  1'10-1/2"  stud

    Cut list
      1  2x4  24"      2'        bottom plate
      2  2x4  24"      2'        top plate
      3  2x4  19-1/2"  1'7-1/2"  stud

    == Line 4 ==
    Under: 2'x23-15/16

    NO CUT LIST: the crew's lowest wall is 2'

    == Line 5 ==
    Stair: 2'x16'

    Tape marks: hook the left end, and stand each piece to the right of its mark
      0"       0"         stud
      15-1/4"  1'3-1/4"   stud
      22-1/2"  1'10-1/2"  stud

    Cut list
      1  2x4  24"       2'         bottom plate
      2  2x4  24"       2'         top plate
      3  2x4  187-1/2"  15'7-1/2"  stud

    == Line 6 ==
    Over: 2'x192-1/16

    NO CUT LIST: the crew's tallest wall is 16'

    == Line 7 ==
    Long: 61'x97'

    NO CUT LIST: the crew's longest wall is 60'

    == Line 8 ==
    Flat: 4'x4

    NO CUT LIST: the crew's lowest wall is 2'

    == Total for 2 walls ==
    This leaves out the walls on lines 1, 2, 4, 6, 7, 8.

    Cut list
      2  2x4  24"       2'         bottom plate
      4  2x4  24"       2'         top plate
      3  2x4  187-1/2"  15'7-1/2"  stud
      3  2x4  19-1/2"   1'7-1/2"   stud

    """
  expect run_plan(plan, rules) == refused("the walls on lines 1, 2, 4, 6, 7, 8", stdout)
}

test "without a lowest wall, a low one is framed" {
  rules = "{basic_rules}tallest-wall 109-1/8\n"
  plan = """
    Curb: 2'x8
    Over: 2'x109-3/16

    """
  stdout = """
    == Line 1 ==
    Curb: 2'x8"

    Tape marks: hook the left end, and stand each piece to the right of its mark
      0"       0"         stud
      15-1/4"  1'3-1/4"   stud
      22-1/2"  1'10-1/2"  stud

    Cut list
      1  2x4  24"     2'      bottom plate
      2  2x4  24"     2'      top plate
      3  2x4  3-1/2"  3-1/2"  stud

    == Line 2 ==
    Over: 2'x109-3/16

    NO CUT LIST: the crew's tallest wall is 9'1-1/8"

    """
  expect run_plan(plan, rules) == refused("the wall on line 2", stdout)
}

test "the sample rules refuse a door whose size was meant in feet" {
  code = "A: 8'x8' | D3x7 L2'"
  expect run_plan(code, example_file) == refused(
    "the wall on line 1",
    "== Line 1 ==\n{code}\n\n"
      + "NO CUT LIST: door 1 is under the crew's smallest opening of 10\"\n",
  )
}

test "an opening at the crew's smallest is framed, and the leftmost under it is named" {
  rules = "{basic_rules}{height_limits}smallest-opening 10\n"
  plan = """
    A: 8'x8' | D3x7 L2'
    Garage: 20'x9' | D16x7 L2'
    Den: 12'x8' | D30x80 L4 | W9-15/16x36 S40 P2' | W3x4 S3 P2'
    Low: 8'x8 | D3x7 L2'
    Vent: 3'x8' | W10x10 S60 L12

    """
  stdout = """
    == Line 1 ==
    A: 8'x8' | D3x7 L2'

    NO CUT LIST: door 1 is under the crew's smallest opening of 10"

    == Line 2 ==
    Garage: 20'x9' | D16x7 L2'

    NO CUT LIST: door 1 is under the crew's smallest opening of 10"

    == Line 3 ==
    Den: 12'x8' | D30x80 L4 | W9-15/16x36 S40 P2' | W3x4 S3 P2'

    NO CUT LIST: window 2 is under the crew's smallest opening of 10"

    == Line 4 ==
    Low: 8'x8 | D3x7 L2'

    NO CUT LIST: the crew's lowest wall is 2'

    == Line 5 ==
    Vent: 3'x8' | W10"x10" S5' L1'

    Rough openings, which the old reader agrees with
                left  right  bottom  top
      window 1  12"   22"    60"     70"

    Tape marks: hook the left end, and stand each piece to the right of its mark
      0"       0"         stud
      9"       9"         king
      10-1/2"  10-1/2"    jack
      12"      1'         cripple below
      15-1/4"  1'3-1/4"   cripple above, cripple below
      20-1/2"  1'8-1/2"   cripple below
      22"      1'10"      jack
      23-1/2"  1'11-1/2"  king
      31-1/4"  2'7-1/4"   stud
      34-1/2"  2'10-1/2"  stud

    Cut list
      1  2x4  36"      3'        bottom plate
      2  2x4  36"      3'        top plate
      3  2x4  91-1/2"  7'7-1/2"  stud
      2  2x4  91-1/2"  7'7-1/2"  king
      2  2x4  68-1/2"  5'8-1/2"  jack
      2  2x6  13"      1'1"      header
      1  2x4  10"      10"       sill
      1  2x4  17-1/2"  1'5-1/2"  cripple above
      3  2x4  57"      4'9"      cripple below

    """
  expect run_plan(plan, rules) == refused("the walls on lines 1, 2, 3, 4", stdout)
}
