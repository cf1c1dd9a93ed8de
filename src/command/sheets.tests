// What a wall's sheet shows.
import server/scenarios { CommandResult }
import ../main { refused, run_plan }
import ../sample_rules { amended, basic_rules, example_file }

with scenarios

test "the plate is sawn out at each opening that reaches the floor, and not in the total" {
  rules = "{basic_rules}lowest-wall 97-1/8\ntallest-wall 8'1-1/8\"\n"
  plan = """
    Entry: 14'x97-1/8 | W14x82-1/2 S0 L12 | W24x36 S46-1/2 P12 | D60-1/2x82-1/2 R18
    Stub: 2'x97-1/8

    """
  stdout = """
    == Line 1 ==
    Entry: 14'x8'1-1/8" | W1'2"x6'10-1/2" S0" L1' | W2'x3' S3'10-1/2" P1' | D5'0-1/2"x6'10-1/2" R1'6"

    Rough openings, which the old reader agrees with
                left     right  bottom   top
      window 1  12"      26"    0"       82-1/2"
      window 2  38"      62"    46-1/2"  82-1/2"
      door 3    89-1/2"  150"   0"       82-1/2"

    Tape marks: hook the left end, and stand each piece to the right of its mark
      0"        0"          stud
      9"        9"          king
      10-1/2"   10-1/2"     jack
      15-1/4"   1'3-1/4"    cripple above
      26"       2'2"        jack
      27-1/2"   2'3-1/2"    king
      31-1/4"   2'7-1/4"    stud
      35"       2'11"       king
      36-1/2"   3'0-1/2"    jack
      38"       3'2"        cripple below
      47-1/4"   3'11-1/4"   cripple above, cripple below
      60-1/2"   5'0-1/2"    cripple below
      62"       5'2"        jack, cripple above
      63-1/2"   5'3-1/2"    king
      79-1/4"   6'7-1/4"    stud
      85"       7'1"        king
      86-1/2"   7'2-1/2"    jack
      88"       7'4"        jack
      95-1/4"   7'11-1/4"   cripple above
      111-1/4"  9'3-1/4"    cripple above
      127-1/4"  10'7-1/4"   cripple above
      143-1/4"  11'11-1/4"  cripple above
      150"      12'6"       jack
      151-1/2"  12'7-1/2"   jack
      153"      12'9"       king
      159-1/4"  13'3-1/4"   stud
      166-1/2"  13'10-1/2"  stud

    Cut list
      1  2x4   168"     14'       bottom plate
      2  2x4   168"     14'       top plate
      5  2x4   92-5/8"  7'8-5/8"  stud
      6  2x4   92-5/8"  7'8-5/8"  king
      8  2x4   81"      6'9"      jack
      2  2x10  66-1/2"  5'6-1/2"  header
      2  2x6   27"      2'3"      header
      2  2x6   17"      1'5"      header
      1  2x4   24"      2'        sill
      3  2x4   6-1/8"   6-1/8"    cripple above
      4  2x4   2-3/8"   2-3/8"    cripple above
      3  2x4   43-1/2"  3'7-1/2"  cripple below

    Once the wall stands, saw out the bottom plate from 12" to 26" for window 1.
    Once the wall stands, saw out the bottom plate from 89-1/2" to 150" for door 3.

    == Line 2 ==
    Stub: 2'x8'1-1/8"

    Tape marks: hook the left end, and stand each piece to the right of its mark
      0"       0"         stud
      15-1/4"  1'3-1/4"   stud
      22-1/2"  1'10-1/2"  stud

    Cut list
      1  2x4  24"      2'        bottom plate
      2  2x4  24"      2'        top plate
      3  2x4  92-5/8"  7'8-5/8"  stud

    == Total for 2 walls ==
    Cut list
      1  2x4   168"     14'       bottom plate
      1  2x4   24"      2'        bottom plate
      2  2x4   168"     14'       top plate
      2  2x4   24"      2'        top plate
      8  2x4   92-5/8"  7'8-5/8"  stud
      6  2x4   92-5/8"  7'8-5/8"  king
      8  2x4   81"      6'9"      jack
      2  2x10  66-1/2"  5'6-1/2"  header
      2  2x6   27"      2'3"      header
      2  2x6   17"      1'5"      header
      1  2x4   24"      2'        sill
      3  2x4   6-1/8"   6-1/8"    cripple above
      4  2x4   2-3/8"   2-3/8"    cripple above
      3  2x4   43-1/2"  3'7-1/2"  cripple below

    """
  expect run_plan(plan, rules) == CommandResult { stdout }
}

test "control characters from a refused code or from the rules aren't printed" {
  rules = amended(basic_rules, ["lumber 2x4\x1b[2J thickness 1-1/2"])
  ran = run_plan("A: 3x96\nB: 3\x1b[2Jx96", rules)
  expect ran.exit_code == 1 and not ran.stdout.has('\x1b')

  // They were in three rows of the cut list, the refused code and its explanation.
  expect ran.stdout.count("\u{fffd}[2J") == 5
}

test "openings may share a king, and a header or a sill may touch a plate" {
  rules = amended(example_file, ["stock 2x4 92-5/8 8' 12'", "stock 2x10 8'"])
  plan = """
    Tight: 70-1/2x96 | D30x80 L3 | W30x84-1/2 S3 P4-1/2 R3

    """
  stdout = """
    == Line 1 ==
    Tight: 5'10-1/2"x8' | D2'6"x6'8" L3" | W2'6"x7'0-1/2" S3" P4-1/2" R3"

    Rough openings, which the old reader agrees with
                left     right    bottom  top
      door 1    3"       33"      0"      80"
      window 2  37-1/2"  67-1/2"  3"      87-1/2"

    Tape marks: hook the left end, and stand each piece to the right of its mark
      0"       0"         king
      1-1/2"   1-1/2"     jack
      15-1/4"  1'3-1/4"   cripple above
      31-1/4"  2'7-1/4"   cripple above
      33"      2'9"       jack
      34-1/2"  2'10-1/2"  king
      36"      3'         jack
      67-1/2"  5'7-1/2"   jack
      69"      5'9"       king

    Cut list
      1  2x4  70-1/2"  5'10-1/2"  bottom plate
      2  2x4  70-1/2"  5'10-1/2"  top plate
      3  2x4  91-1/2"  7'7-1/2"   king
      2  2x4  86"      7'2"       jack
      2  2x4  78-1/2"  6'6-1/2"   jack
      4  2x6  33"      2'9"       header
      1  2x4  30"      2'6"       sill
      2  2x4  7-1/2"   7-1/2"     cripple above

    Once the wall stands, saw out the bottom plate from 3" to 33" for door 1.

    == Lumber order ==
    Boards to buy
      2  2x4  144"     12'
      7  2x4  92-5/8"  7'8-5/8"
      1  2x6  144"     12'

    Cut from each board
      1  2x4  12'       1 at 91-1/2", 1 at 30", 2 at 7-1/2"
      1  2x4  12'       2 at 70-1/2"
      2  2x4  7'8-5/8"  1 at 91-1/2"
      2  2x4  7'8-5/8"  1 at 86"
      2  2x4  7'8-5/8"  1 at 78-1/2"
      1  2x4  7'8-5/8"  1 at 70-1/2"
      1  2x6  12'       4 at 33"

    """
  expect run_plan(plan, rules) == CommandResult { stdout }
}

test "a # after a name is ordinary text, and only a tab of the unseen marks is printed" {
  plan = """
    Bed #2\u{1b}: 3x96
    Hall\u{200e}:\t3x96 # porch

    """
  stdout = """
    == Line 1 ==
    Bed #2\u{fffd}: 3"x8'

    Tape marks: hook the left end, and stand each piece to the right of its mark
      0"      0"      stud
      1-1/2"  1-1/2"  stud

    Cut list
      1  2x4  3"       3"        bottom plate
      2  2x4  3"       3"        top plate
      2  2x4  91-1/2"  7'7-1/2"  stud

    == Line 2 ==
    Hall\u{fffd}:\t3x96 # porch

    NO CUT LIST: `96 # porch` isn't a length, such as 38, 82-1/2" or 6'10-1/2"

    """
  expect run_plan(plan) == refused("the wall on line 2", stdout)
}
