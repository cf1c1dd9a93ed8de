// What a wall's sheet shows.
import server/scenarios { CommandResult }
import ../main { refused, run_plan }
import ../sample_rules { amended, basic_rules }

with scenarios

test "the plate is sawn out at each opening that reaches the floor, and not in the total" {
  rules = "{basic_rules}lowest-wall 97-1/8\ntallest-wall 8'1-1/8\"\n"
  plan = """
    Entry: 14'x97-1/8 | W14x82-1/2 S0 L12 | W24x36 S46-1/2 P12 | D60-1/2x82-1/2 R18
    Stub: 2'x97-1/8

    """
  stdout = """
    == Line 1 ==
    Entry: 14'x8'1-1/8" | W1'2"x6'10-1/2" S0" L1' | W2'x3' S3'10-1/2" P1' | D5'0-1/2"x6'10-1/2" R1'6"

    Rough openings, which the old reader agrees with
                left     right  bottom   top
      window 1  12"      26"    0"       82-1/2"
      window 2  38"      62"    46-1/2"  82-1/2"
      door 3    89-1/2"  150"   0"       82-1/2"

    Tape marks: hook the left end, and stand each piece to the right of its mark
      0"        0"          stud
      9"        9"          king
      10-1/2"   10-1/2"     jack
      15-1/4"   1'3-1/4"    cripple above
      26"       2'2"        jack
      27-1/2"   2'3-1/2"    king
      31-1/4"   2'7-1/4"    stud
      35"       2'11"       king
      36-1/2"   3'0-1/2"    jack
      38"       3'2"        cripple below
      47-1/4"   3'11-1/4"   cripple above, cripple below
      60-1/2"   5'0-1/2"    cripple below
      62"       5'2"        jack, cripple above
      63-1/2"   5'3-1/2"    king
      79-1/4"   6'7-1/4"    stud
      85"       7'1"        king
      86-1/2"   7'2-1/2"    jack
      88"       7'4"        jack
      95-1/4"   7'11-1/4"   cripple above
      111-1/4"  9'3-1/4"    cripple above
      127-1/4"  10'7-1/4"   cripple above
      143-1/4"  11'11-1/4"  cripple above
      150"      12'6"       jack
      151-1/2"  12'7-1/2"   jack
      153"      12'9"       king
      159-1/4"  13'3-1/4"   stud
      166-1/2"  13'10-1/2"  stud

    Cut list
      1  2x4   168"     14'       bottom plate
      2  2x4   168"     14'       top plate
      5  2x4   92-5/8"  7'8-5/8"  stud
      6  2x4   92-5/8"  7'8-5/8"  king
      8  2x4   81"      6'9"      jack
      2  2x10  66-1/2"  5'6-1/2"  header
      2  2x6   27"      2'3"      header
      2  2x6   17"      1'5"      header
      1  2x4   24"      2'        sill
      3  2x4   6-1/8"   6-1/8"    cripple above
      4  2x4   2-3/8"   2-3/8"    cripple above
      3  2x4   43-1/2"  3'7-1/2"  cripple below

    Once the wall stands, saw out the bottom plate from 12" to 26" for window 1.
    Once the wall stands, saw out the bottom plate from 89-1/2" to 150" for door 3.

    == Line 2 ==
    Stub: 2'x8'1-1/8"

    Tape marks: hook the left end, and stand each piece to the right of its mark
      0"       0"         stud
      15-1/4"  1'3-1/4"   stud
      22-1/2"  1'10-1/2"  stud

    Cut list
      1  2x4  24"      2'        bottom plate
      2  2x4  24"      2'        top plate
      3  2x4  92-5/8"  7'8-5/8"  stud

    == Total for 2 walls ==
    Cut list
      1  2x4   168"     14'       bottom plate
      1  2x4   24"      2'        bottom plate
      2  2x4   168"     14'       top plate
      2  2x4   24"      2'        top plate
      8  2x4   92-5/8"  7'8-5/8"  stud
      6  2x4   92-5/8"  7'8-5/8"  king
      8  2x4   81"      6'9"      jack
      2  2x10  66-1/2"  5'6-1/2"  header
      2  2x6   27"      2'3"      header
      2  2x6   17"      1'5"      header
      1  2x4   24"      2'        sill
      3  2x4   6-1/8"   6-1/8"    cripple above
      4  2x4   2-3/8"   2-3/8"    cripple above
      3  2x4   43-1/2"  3'7-1/2"  cripple below

    """
  expect run_plan(plan, rules) == CommandResult { stdout }
}

test "control characters from a refused code or from the rules aren't printed" {
  rules = amended(basic_rules, ["lumber 2x4\x1b[2J thickness 1-1/2"])
  ran = run_plan("A: 3x96\nB: 3\x1b[2Jx96", rules)
  expect ran.exit_code == 1 and not ran.stdout.has('\x1b')

  // They were in three rows of the cut list, the refused code and its explanation.
  expect ran.stdout.count("\u{fffd}[2J") == 5
}
