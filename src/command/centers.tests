// Openings that are placed by their centers, with a C.
import server/scenarios { CommandResult }
import ../main { refused, run_plan }
import ../sample_rules { basic_with_stock }

with scenarios

test "a window is placed by its center" {
  plan = """
    Bed: 10'x97-1/8 | W36x48 S34-1/2 C5'

    """
  stdout = """
    == Line 1 ==
    Bed: 10'x8'1-1/8" | W3'x4' S2'10-1/2" C5'

    Rough openings, which the old reader agrees with
                left  right  bottom   top
      window 1  42"   78"    34-1/2"  82-1/2"

    Tape marks: hook the left end, and stand each piece to the right of its mark
      0"        0"         stud
      15-1/4"   1'3-1/4"   stud
      31-1/4"   2'7-1/4"   stud
      39"       3'3"       king
      40-1/2"   3'4-1/2"   jack
      42"       3'6"       cripple below
      47-1/4"   3'11-1/4"  cripple above, cripple below
      63-1/4"   5'3-1/4"   cripple above, cripple below
      76-1/2"   6'4-1/2"   cripple below
      78"       6'6"       jack, cripple above
      79-1/2"   6'7-1/2"   king
      95-1/4"   7'11-1/4"  stud
      111-1/4"  9'3-1/4"   stud
      118-1/2"  9'10-1/2"  stud

    Cut list
      1  2x4  120"     10'       bottom plate
      2  2x4  120"     10'       top plate
      6  2x4  92-5/8"  7'8-5/8"  stud
      2  2x4  92-5/8"  7'8-5/8"  king
      2  2x4  81"      6'9"      jack
      2  2x6  39"      3'3"      header
      1  2x4  36"      3'        sill
      3  2x4  6-1/8"   6-1/8"    cripple above
      4  2x4  31-1/2"  2'7-1/2"  cripple below

    """
  expect run_plan(plan) == CommandResult { stdout }
}

test "a C places its whole chain, which is spliced and ordered" {
  plan = """
    Front: 20'x97-1/8 | W24x36 S46-1/2 | D38-1/4x82-1/2 P2' C8'-6 | W30-1/2x48 S34-1/2 P3'

    """
  stdout = """
    == Line 1 ==
    Front: 20'x8'1-1/8" | W2'x3' S3'10-1/2" | D3'2-1/4"x6'10-1/2" C8'6" P2' | W2'6-1/2"x4' S2'10-1/2" P3'

    Rough openings, which the old reader agrees with
                left      right     bottom   top
      window 1  34-7/8"   58-7/8"   46-1/2"  82-1/2"
      door 2    82-7/8"   121-1/8"  0"       82-1/2"
      window 3  157-1/8"  187-5/8"  34-1/2"  82-1/2"

    Tape marks: hook the left end, and stand each piece to the right of its mark
      0"        0"          stud
      15-1/4"   1'3-1/4"    stud
      30-3/8"   2'6-3/8"    stud
      31-7/8"   2'7-7/8"    king
      33-3/8"   2'9-3/8"    jack
      34-7/8"   2'10-7/8"   cripple below
      47-1/4"   3'11-1/4"   cripple above, cripple below
      57-3/8"   4'9-3/8"    cripple below
      58-7/8"   4'10-7/8"   jack
      60-3/8"   5'0-3/8"    king
      63-1/4"   5'3-1/4"    stud
      78-3/8"   6'6-3/8"    stud
      79-7/8"   6'7-7/8"    king
      81-3/8"   6'9-3/8"    jack
      95-1/4"   7'11-1/4"   cripple above
      111-1/4"  9'3-1/4"    cripple above
      121-1/8"  10'1-1/8"   jack
      122-5/8"  10'2-5/8"   king
      127-1/4"  10'7-1/4"   stud
      143-1/4"  11'11-1/4"  stud
      154-1/8"  12'10-1/8"  king
      155-5/8"  12'11-5/8"  jack
      157-1/8"  13'1-1/8"   cripple below
      159-1/4"  13'3-1/4"   cripple above, cripple below
      175-1/4"  14'7-1/4"   cripple above, cripple below
      186-1/8"  15'6-1/8"   cripple below
      187-5/8"  15'7-5/8"   jack
      189-1/8"  15'9-1/8"   king
      191-1/4"  15'11-1/4"  stud
      207-1/4"  17'3-1/4"   stud
      223-1/4"  18'7-1/4"   stud
      238-1/2"  19'10-1/2"  stud

    Plate splices
      bottom plate  192"
      top plate 1   192"
      top plate 2   144"

    Cut list
      1   2x4  192"     16'       bottom plate
      1   2x4  48"      4'        bottom plate
      1   2x4  192"     16'       top plate
      1   2x4  144"     12'       top plate
      1   2x4  96"      8'        top plate
      1   2x4  48"      4'        top plate
      11  2x4  92-5/8"  7'8-5/8"  stud
      6   2x4  92-5/8"  7'8-5/8"  king
      6   2x4  81"      6'9"      jack
      2   2x6  41-1/4"  3'5-1/4"  header
      2   2x6  33-1/2"  2'9-1/2"  header
      2   2x6  27"      2'3"      header
      1   2x4  30-1/2"  2'6-1/2"  sill
      1   2x4  24"      2'        sill
      5   2x4  6-1/8"   6-1/8"    cripple above
      3   2x4  43-1/2"  3'7-1/2"  cripple below
      4   2x4  31-1/2"  2'7-1/2"  cripple below

    Once the wall stands, saw out the bottom plate from 82-7/8" to 121-1/8" for door 2.

    == Lumber order ==
    Boards to buy
      7   2x4  192"     16'
      1   2x4  144"     12'
      1   2x4  96"      8'
      18  2x4  92-5/8"  7'8-5/8"
      1   2x6  144"     12'
      1   2x6  96"      8'

    Cut from each board
      2   2x4  16'       1 at 192"
      1   2x4  16'       2 at 81", 1 at 24"
      1   2x4  16'       2 at 81", 4 at 6-1/8"
      1   2x4  16'       2 at 81", 1 at 6-1/8"
      1   2x4  16'       2 at 48", 2 at 43-1/2"
      1   2x4  16'       1 at 43-1/2", 4 at 31-1/2"
      1   2x4  12'       1 at 144"
      1   2x4  8'        1 at 96"
      17  2x4  7'8-5/8"  1 at 92-5/8"
      1   2x4  7'8-5/8"  1 at 30-1/2"
      1   2x6  12'       2 at 41-1/4", 1 at 33-1/2", 1 at 27"
      1   2x6  8'        1 at 33-1/2", 1 at 27"

    """
  expect run_plan(plan, basic_with_stock) == CommandResult { stdout }
}

test "a C goes with any other measurements, and is rewritten between L and P" {
  plan = """
    Hall: 9'x97-1/8 | D32x82-1/2 C22 | W24x36 R1' P34 C84 L6' S46-1/2
    Closet: 3'x97-1/8 | D30x80 C18

    """
  stdout = """
    == Line 1 ==
    Hall: 9'x8'1-1/8" | D2'8"x6'10-1/2" C1'10" | W2'x3' S3'10-1/2" L6' C7' P2'10" R1'

    Rough openings, which the old reader agrees with
                left  right  bottom   top
      door 1    6"    38"    0"       82-1/2"
      window 2  72"   96"    46-1/2"  82-1/2"

    Tape marks: hook the left end, and stand each piece to the right of its mark
      0"        0"         stud
      3"        3"         king
      4-1/2"    4-1/2"     jack
      15-1/4"   1'3-1/4"   cripple above
      31-1/4"   2'7-1/4"   cripple above
      38"       3'2"       jack
      39-1/2"   3'3-1/2"   king
      47-1/4"   3'11-1/4"  stud
      63-1/4"   5'3-1/4"   stud
      69"       5'9"       king
      70-1/2"   5'10-1/2"  jack
      72"       6'         cripple below
      79-1/4"   6'7-1/4"   cripple above, cripple below
      94-1/2"   7'10-1/2"  cripple below
      95-1/4"   7'11-1/4"  cripple above
      96"       8'         jack
      97-1/2"   8'1-1/2"   king
      106-1/2"  8'10-1/2"  stud

    Cut list
      1  2x4  108"     9'        bottom plate
      2  2x4  108"     9'        top plate
      4  2x4  92-5/8"  7'8-5/8"  stud
      4  2x4  92-5/8"  7'8-5/8"  king
      4  2x4  81"      6'9"      jack
      2  2x6  35"      2'11"     header
      2  2x6  27"      2'3"      header
      1  2x4  24"      2'        sill
      4  2x4  6-1/8"   6-1/8"    cripple above
      3  2x4  43-1/2"  3'7-1/2"  cripple below

    Once the wall stands, saw out the bottom plate from 6" to 38" for door 1.

    == Line 2 ==
    Closet: 3'x8'1-1/8" | D2'6"x6'8" C1'6"

    Rough openings, which the old reader agrees with
              left  right  bottom  top
      door 1  3"    33"    0"      80"

    Tape marks: hook the left end, and stand each piece to the right of its mark
      0"       0"         king
      1-1/2"   1-1/2"     jack
      15-1/4"  1'3-1/4"   cripple above
      31-1/4"  2'7-1/4"   cripple above
      33"      2'9"       jack
      34-1/2"  2'10-1/2"  king

    Cut list
      1  2x4  36"      3'        bottom plate
      2  2x4  36"      3'        top plate
      2  2x4  92-5/8"  7'8-5/8"  king
      2  2x4  78-1/2"  6'6-1/2"  jack
      2  2x6  33"      2'9"      header
      2  2x4  8-5/8"   8-5/8"    cripple above

    Once the wall stands, saw out the bottom plate from 3" to 33" for door 1.

    == Total for 2 walls ==
    Cut list
      1  2x4  108"     9'        bottom plate
      1  2x4  36"      3'        bottom plate
      2  2x4  108"     9'        top plate
      2  2x4  36"      3'        top plate
      4  2x4  92-5/8"  7'8-5/8"  stud
      6  2x4  92-5/8"  7'8-5/8"  king
      4  2x4  81"      6'9"      jack
      2  2x4  78-1/2"  6'6-1/2"  jack
      2  2x6  35"      2'11"     header
      2  2x6  33"      2'9"      header
      2  2x6  27"      2'3"      header
      1  2x4  24"      2'        sill
      2  2x4  8-5/8"   8-5/8"    cripple above
      4  2x4  6-1/8"   6-1/8"    cripple above
      3  2x4  43-1/2"  3'7-1/2"  cripple below

    """
  expect run_plan(plan) == CommandResult { stdout }
}

test "a C that disagrees is explained by where it puts the left edge" {
  plan = """
    Porch: 96x96 | D30x80 C26 L10
    Den: 96x96 | D30x80 R56-1/4 C25
    Hall: 12'x96 | D30x80 C25 | W24x36 S40 P2' C6'
    Bath: 96x96 | D30x80 L10 C25 R55

    """
  stdout = """
    == Line 1 ==
    Porch: 96x96 | D30x80 C26 L10

    NO CUT LIST: the measurements of door 1 disagree by 1": L10" puts its left edge at 10", but C26" puts its left edge at 11"

    == Line 2 ==
    Den: 96x96 | D30x80 R56-1/4 C25

    NO CUT LIST: the measurements of door 1 disagree by 1/4": C25" puts its left edge at 10", but R56-1/4" puts its left edge at 9-3/4"

    == Line 3 ==
    Hall: 12'x96 | D30x80 C25 | W24x36 S40 P2' C6'

    NO CUT LIST: the measurements of window 2 disagree by 4": C72" puts its left edge at 60", but P24" puts its left edge at 64"

    == Line 4 ==
    Bath: 96x96 | D30x80 L10 C25 R55

    NO CUT LIST: the measurements of door 1 disagree by 1": L10" puts its left edge at 10", but R55" puts its left edge at 11"

    """
  expect run_plan(plan) == refused("the walls on lines 1, 2, 3, 4", stdout)
}

test "a C can't put an opening past an end, or too near a neighbor" {
  plan = """
    A: 8'x96 | W36x48 S34 C10
    B: 8'x96 | W36x48 S34 C7'
    C: 8'x96 | D30x80 C17
    D: 12'x96 | D30x80 C3' | W36x48 S34 C5'

    """
  stdout = """
    == Line 1 ==
    A: 8'x96 | W36x48 S34 C10

    NO CUT LIST: window 1 runs 8" past the wall's left end

    == Line 2 ==
    B: 8'x96 | W36x48 S34 C7'

    NO CUT LIST: window 1 runs 6" past the wall's right end

    == Line 3 ==
    C: 8'x96 | D30x80 C17

    NO CUT LIST: for its jacks and king to fit, door 1 has to be 1" farther from the wall's left end

    == Line 4 ==
    D: 12'x96 | D30x80 C3' | W36x48 S34 C5'

    NO CUT LIST: window 2 starts at 42", but it's listed after door 1, which ends at 51"

    """
  expect run_plan(plan) == refused("the walls on lines 1, 2, 3, 4", stdout)
}

test "a second C, a bare one and an opening that nothing places are refused" {
  plan = """
    Twice: 8'x96 | D30x80 C4' C48
    Bare: 8'x96 | D30x80 C
    Lost: 8'x96 | D30x80

    """
  stdout = """
    == Line 1 ==
    Twice: 8'x96 | D30x80 C4' C48

    NO CUT LIST: `C48` is a second C for the same opening

    == Line 2 ==
    Bare: 8'x96 | D30x80 C

    NO CUT LIST: `C` isn't a measurement, such as L24, R24, P24 or S36

    == Line 3 ==
    Lost: 8'x96 | D30x80

    NO CUT LIST: nothing ties door 1 to an end of the wall, so it needs an L, a C or an R

    """
  expect run_plan(plan) == refused("the walls on lines 1, 2, 3", stdout)
}

test "a C that would have to be rounded gets no cut list" {
  code = "Odd: 8'x96 | D30-1/16x80 C4'"
  expect run_plan(code) == refused(
    "the wall on line 1",
    "== Line 1 ==\n{code}\n\n"
      + `NO CUT LIST: door 1 is 30-1/16" wide, so a C puts its edges between sixteenths of an `
      + "inch, and it needs an L or an R instead\n",
  )
}
