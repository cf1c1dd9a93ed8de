// The lumber order.
import server/scenarios
import ../main { refused, run_plan }
import ../sample_rules { amended, basic_rules, required_lines }

with scenarios

test "walls that the stock can't make are left out of the order" {
  rules = basic_rules + """
    stock 2x10 8'
    stock 2x6 12' 8'
    stock 4x4 8'
    stock 2x4 12' 92-5/8 8'
    kerf 1/8
    plate-lap 5'
    """
  plan = """
    East: 12'x97-1/8
    Patio: 13'x97-1/8 | D8'x82-1/2 L24
    West: 13'x97-1/8
    Closet: 5'x97-1/8 | D26x82-1/2 L6
    Stair: 12'x13' | D8'x82-1/2 L24

    """
  stdout = """
    == Line 1 ==
    East: 12'x8'1-1/8"

    Tape marks: hook the left end, and stand each piece to the right of its mark
      0"        0"          stud
      15-1/4"   1'3-1/4"    stud
      31-1/4"   2'7-1/4"    stud
      47-1/4"   3'11-1/4"   stud
      63-1/4"   5'3-1/4"    stud
      79-1/4"   6'7-1/4"    stud
      95-1/4"   7'11-1/4"   stud
      111-1/4"  9'3-1/4"    stud
      127-1/4"  10'7-1/4"   stud
      142-1/2"  11'10-1/2"  stud

    Cut list
      1   2x4  144"     12'       bottom plate
      2   2x4  144"     12'       top plate
      10  2x4  92-5/8"  7'8-5/8"  stud

    == Line 2 ==
    Patio: 13'x97-1/8 | D8'x82-1/2 L24

    NO CUT LIST: no 2x10 in stock is long enough for a header of 102"

    == Line 3 ==
    West: 13'x97-1/8

    NO CUT LIST: there's no place to splice top plate 2

    == Line 4 ==
    Closet: 5'x8'1-1/8" | D2'2"x6'10-1/2" L6"

    Rough openings, which the old reader agrees with
              left  right  bottom  top
      door 1  6"    32"    0"      82-1/2"

    Tape marks: hook the left end, and stand each piece to the right of its mark
      0"       0"         stud
      3"       3"         king
      4-1/2"   4-1/2"     jack
      15-1/4"  1'3-1/4"   cripple above
      31-1/4"  2'7-1/4"   cripple above
      32"      2'8"       jack
      33-1/2"  2'9-1/2"   king
      47-1/4"  3'11-1/4"  stud
      58-1/2"  4'10-1/2"  stud

    Cut list
      1  2x4  60"      5'        bottom plate
      2  2x4  60"      5'        top plate
      3  2x4  92-5/8"  7'8-5/8"  stud
      2  2x4  92-5/8"  7'8-5/8"  king
      2  2x4  81"      6'9"      jack
      2  2x6  29"      2'5"      header
      2  2x4  6-1/8"   6-1/8"    cripple above

    Once the wall stands, saw out the bottom plate from 6" to 32" for door 1.

    == Line 5 ==
    Stair: 12'x13' | D8'x82-1/2 L24

    NO CUT LIST: no 2x4 in stock is long enough for a stud of 151-1/2"

    == Total for 2 walls ==
    This leaves out the walls on lines 2, 3, 5.

    Cut list
      1   2x4  144"     12'       bottom plate
      1   2x4  60"      5'        bottom plate
      2   2x4  144"     12'       top plate
      2   2x4  60"      5'        top plate
      13  2x4  92-5/8"  7'8-5/8"  stud
      2   2x4  92-5/8"  7'8-5/8"  king
      2   2x4  81"      6'9"      jack
      2   2x6  29"      2'5"      header
      2   2x4  6-1/8"   6-1/8"    cripple above

    == Lumber order ==
    This leaves out the walls on lines 2, 3, 5.

    Boards to buy
      1   2x6  96"      8'
      5   2x4  144"     12'
      16  2x4  92-5/8"  7'8-5/8"

    Cut from each board
      1   2x6  8'        2 at 29"
      3   2x4  12'       1 at 144"
      2   2x4  12'       1 at 81", 1 at 60"
      15  2x4  7'8-5/8"  1 at 92-5/8"
      1   2x4  7'8-5/8"  1 at 60", 2 at 6-1/8"

    """
  expect run_plan(plan, rules) == refused("the walls on lines 2, 3, 5", stdout)
}

test "pieces share a board whatever their wall or role" {
  rules = amended(required_lines, ["spacing 24", "top-plates 1"]) + """
    header up-to 4' lumber 2x4 depth 3-1/2 plies 2 jacks 1
    stock 2x4 4' 8'
    kerf 1/8
    plate-lap 50
    """
  plan = """
    Knee: 47-15/16x26-15/16
    Hatch: 32x50 | D20x40 L6
    Rail: 100x36

    """
  stdout = """
    == Line 1 ==
    Knee: 3'11-15/16"x2'2-15/16"

    Tape marks: hook the left end, and stand each piece to the right of its mark
      0"        0"          stud
      23-1/4"   1'11-1/4"   stud
      46-7/16"  3'10-7/16"  stud

    Cut list
      1  2x4  47-15/16"  3'11-15/16"  bottom plate
      1  2x4  47-15/16"  3'11-15/16"  top plate
      3  2x4  23-15/16"  1'11-15/16"  stud

    == Line 2 ==
    Hatch: 2'8"x4'2" | D1'8"x3'4" L6"

    Rough openings, which the old reader agrees with
              left  right  bottom  top
      door 1  6"    26"    0"      40"

    Tape marks: hook the left end, and stand each piece to the right of its mark
      0"       0"         stud
      3"       3"         king
      4-1/2"   4-1/2"     jack
      23-1/4"  1'11-1/4"  cripple above
      26"      2'2"       jack
      27-1/2"  2'3-1/2"   king
      30-1/2"  2'6-1/2"   stud

    Cut list
      1  2x4  32"      2'8"      bottom plate
      1  2x4  32"      2'8"      top plate
      2  2x4  47"      3'11"     stud
      2  2x4  47"      3'11"     king
      2  2x4  38-1/2"  3'2-1/2"  jack
      2  2x4  23"      1'11"     header
      1  2x4  5"       5"        cripple above

    Once the wall stands, saw out the bottom plate from 6" to 26" for door 1.

    == Line 3 ==
    Rail: 100x36

    NO CUT LIST: there's no place to splice the bottom plate

    == Total for 2 walls ==
    This leaves out the wall on line 3.

    Cut list
      1  2x4  47-15/16"  3'11-15/16"  bottom plate
      1  2x4  32"        2'8"         bottom plate
      1  2x4  47-15/16"  3'11-15/16"  top plate
      1  2x4  32"        2'8"         top plate
      2  2x4  47"        3'11"        stud
      3  2x4  23-15/16"  1'11-15/16"  stud
      2  2x4  47"        3'11"        king
      2  2x4  38-1/2"    3'2-1/2"     jack
      2  2x4  23"        1'11"        header
      1  2x4  5"         5"           cripple above

    == Lumber order ==
    This leaves out the wall on line 3.

    Boards to buy
      6  2x4  96"  8'

    Cut from each board
      1  2x4  8'  2 at 47-15/16"
      2  2x4  8'  2 at 47"
      1  2x4  8'  2 at 38-1/2", 1 at 5"
      1  2x4  8'  2 at 32", 1 at 23-15/16"
      1  2x4  8'  2 at 23-15/16", 2 at 23"

    """
  expect run_plan(plan, rules) == refused("the wall on line 3", stdout)
}
