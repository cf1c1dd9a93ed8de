// Where a line ends, and a code that may have wrapped onto the next.
import server/scenarios
import ../main { refused, run_plan }
import ../sample_rules { basic_rules, commented_out, example_file }

with scenarios

test "a carriage return ends a comment, so the wall or the rule after it isn't lost" {
  rules = commented_out(basic_rules, "header up-to 4'")
    + "# Small\rheader up-to 4' lumber 2x6 depth 5-1/2 plies 2 jacks 1\n"
  ran = run_plan("# Lot 7\rA: 96x96 | D30x80 L10\nB: 3x96\n", rules)
  expect ran.stdout.contains("Total for 2 walls")
  expect ran.stdout.contains("2x6") and not ran.stdout.contains("2x10")
}

// These are the line breaks that an editor may write, and that look alike in one.
table LineBreak | chars: Str {
  lf            | "\n"
  cr_lf         | "\r\n"
  cr            | "\r"
  vertical_tab  | "\x0b"
  next_line     | "\u{85}"
  line          | "\u{2028}"
  paragraph     | "\u{2029}"
}

// Ends the lines with each of these breaks in turn. A space keeps one from joining the next.
fn with_breaks(text: Str, breaks: [LineBreak]) -> Text {
  var result = ""
  for index, line in text.lines() { result.add("{line} {breaks[index % breaks.size].chars}") }

  result
}

test "the rules and a plan mean the same, however their lines end" (
  first: LineBreak,
  others: List<LineBreak>,
) {
  breaks = [first] + others
  plan = """
    # Lot 7
    A: 96x96 | D30x80 L10

    # Porch
    B: 96x96 | D30x80 L10 R55
    C: 96x96 | D60x80 L10

    """
  expect run_plan(with_breaks(plan, breaks), with_breaks(example_file, breaks))
    == run_plan(plan, example_file)
}

test "a wrapped code gets no sheet, and adds nothing to the total" {
  plan = """
    Hall: 8'x97-1/8
      | D32x82-1/2 L24
    East: 4'x97-1/8
    West: 2'x97-1/8

    """
  stdout = """
    == Line 1 ==
    Hall: 8'x97-1/8

    NO CUT LIST: line 2 has no wall's name, so it may be the rest of this code

    == Line 2 ==
    | D32x82-1/2 L24

    NO CUT LIST: a code begins with the wall's name and a colon

    == Line 3 ==
    East: 4'x8'1-1/8"

    Tape marks: hook the left end, and stand each piece to the right of its mark
      0"       0"         stud
      15-1/4"  1'3-1/4"   stud
      31-1/4"  2'7-1/4"   stud
      46-1/2"  3'10-1/2"  stud

    Cut list
      1  2x4  48"      4'        bottom plate
      2  2x4  48"      4'        top plate
      4  2x4  92-5/8"  7'8-5/8"  stud

    == Line 4 ==
    West: 2'x8'1-1/8"

    Tape marks: hook the left end, and stand each piece to the right of its mark
      0"       0"         stud
      15-1/4"  1'3-1/4"   stud
      22-1/2"  1'10-1/2"  stud

    Cut list
      1  2x4  24"      2'        bottom plate
      2  2x4  24"      2'        top plate
      3  2x4  92-5/8"  7'8-5/8"  stud

    == Total for 2 walls ==
    This leaves out the walls on lines 1, 2.

    Cut list
      1  2x4  48"      4'        bottom plate
      1  2x4  24"      2'        bottom plate
      2  2x4  48"      4'        top plate
      2  2x4  24"      2'        top plate
      7  2x4  92-5/8"  7'8-5/8"  stud

    """
  expect run_plan(plan) == refused("the walls on lines 1, 2", stdout)
}

test "a loose line refuses the wall before it, past blanks and comments" {
  plan = """
    R10
    Porch: 96x96 | D30x80 L10

    # checked on site: yes
    R55
    | W20x20 S40 R10
    Den: 8'x97' | D30x80 L10 |
    W20x20 S40 R10
    Stub: 2'x8'

    # no colon here

    """
  stdout = """
    == Line 1 ==
    R10

    NO CUT LIST: a code begins with the wall's name and a colon

    == Line 2 ==
    Porch: 96x96 | D30x80 L10

    NO CUT LIST: line 5 has no wall's name, so it may be the rest of this code

    == Line 5 ==
    R55

    NO CUT LIST: a code begins with the wall's name and a colon

    == Line 6 ==
    | W20x20 S40 R10

    NO CUT LIST: a code begins with the wall's name and a colon

    == Line 7 ==
    Den: 8'x97' | D30x80 L10 |

    NO CUT LIST: line 8 has no wall's name, so it may be the rest of this code

    == Line 8 ==
    W20x20 S40 R10

    NO CUT LIST: a code begins with the wall's name and a colon

    == Line 9 ==
    Stub: 2'x8'

    Tape marks: hook the left end, and stand each piece to the right of its mark
      0"       0"         stud
      15-1/4"  1'3-1/4"   stud
      22-1/2"  1'10-1/2"  stud

    Cut list
      1  2x4  24"      2'        bottom plate
      2  2x4  24"      2'        top plate
      3  2x4  91-1/2"  7'7-1/2"  stud

    """
  expect run_plan(plan) == refused("the walls on lines 1, 2, 5, 6, 7, 8", stdout)
}
