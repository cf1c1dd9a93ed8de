// Rules that can't be used, and those that only just can.
import server/scenarios { CommandResult }
import ../main { bad_input, run_plan }
import ../sample_rules {
  amended, basic_rules, basic_with_stock, commented_out, example_file, height_limits,
}

with scenarios

test "rules whose lowest wall is above their tallest can't be used" {
  rules = "{basic_rules}tallest-wall 8'\nlowest-wall 96-1/16\n"
  expect run_plan("Stub: 2'x8'\n", rules)
    == bad_input("rules: `lowest-wall` can't be above `tallest-wall`")
}

test "a repeated rule is named by its line, with blanks and comments counted" {
  rules = "{basic_with_stock}{height_limits}smallest-opening 10\n\n# again\nsmallest-opening 10\n"
  expect run_plan("A: 8'x8'\n", rules) == bad_input("rules: line 17: this rule was already given")
}

test "rules with only some of the lines about stock can't be used" {
  line = each("stock 2x10 8' 12'", "kerf 1/8")
  rules = commented_out(basic_with_stock, line)
  expect run_plan("East: 12'x97-1/8\n", rules)
    == bad_input("rules: a line like `{line}` is missing")
}

test "rules with a space in a stock length can't be used" {
  rules = amended(example_file, ["stock 2x4 92 5/8 8' 12' 16'"])
  expect run_plan("East: 12'x97-1/8\n", rules)
    == bad_input("rules: line 13: a stock length has to be at least 3', and `5/8` isn't")
}

test "rules with a stray foot mark in the spacing can't be used" {
  rules = amended(example_file, ["spacing 16'"])
  expect run_plan("A: 16'x97-1/8\n", rules)
    == bad_input("rules: line 2: `spacing` has to be at most 4', and `16'` isn't")
}

test "rules with a plate lap of only inches can't be used" {
  lap = each("4", "11-15/16")
  rules = amended(example_file, ["plate-lap {lap}"])
  expect run_plan("A: 20'x97-1/8\n", rules)
    == bad_input("rules: line 17: `plate-lap` has to be at least 1', and `{lap}` isn't")
}

test "rules that are exactly at each limit are followed" {
  rules = amended(basic_with_stock, ["spacing 4'", "stock 2x6 3' 8' 12'", "plate-lap 12"])
  plan = """
    Barn: 20'x97-1/8 | W6x6 S60 L20

    """
  stdout = """
    == Line 1 ==
    Barn: 20'x8'1-1/8" | W6"x6" S5' L1'8"

    Rough openings, which the old reader agrees with
                left  right  bottom  top
      window 1  20"   26"    60"     66"

    Tape marks: hook the left end, and stand each piece to the right of its mark
      0"        0"          stud
      17"       1'5"        king
      18-1/2"   1'6-1/2"    jack
      20"       1'8"        cripple below
      24-1/2"   2'0-1/2"    cripple below
      26"       2'2"        jack
      27-1/2"   2'3-1/2"    king
      47-1/4"   3'11-1/4"   stud
      95-1/4"   7'11-1/4"   stud
      143-1/4"  11'11-1/4"  stud
      191-1/4"  15'11-1/4"  stud
      238-1/2"  19'10-1/2"  stud

    Plate splices
      bottom plate  192"
      top plate 1   192"
      top plate 2   144"

    Cut list
      1  2x4  192"     16'       bottom plate
      1  2x4  48"      4'        bottom plate
      1  2x4  192"     16'       top plate
      1  2x4  144"     12'       top plate
      1  2x4  96"      8'        top plate
      1  2x4  48"      4'        top plate
      6  2x4  92-5/8"  7'8-5/8"  stud
      2  2x4  92-5/8"  7'8-5/8"  king
      2  2x4  64-1/2"  5'4-1/2"  jack
      2  2x6  9"       9"        header
      1  2x4  6"       6"        sill
      2  2x4  57"      4'9"      cripple below

    == Lumber order ==
    Boards to buy
      4  2x4  192"     16'
      1  2x4  144"     12'
      1  2x4  96"      8'
      8  2x4  92-5/8"  7'8-5/8"
      1  2x6  36"      3'

    Cut from each board
      2  2x4  16'       1 at 192"
      1  2x4  16'       2 at 64-1/2", 1 at 57"
      1  2x4  16'       1 at 57", 2 at 48", 1 at 6"
      1  2x4  12'       1 at 144"
      1  2x4  8'        1 at 96"
      8  2x4  7'8-5/8"  1 at 92-5/8"
      1  2x6  3'        2 at 9"

    """
  expect run_plan(plan, rules) == CommandResult { stdout }
}
