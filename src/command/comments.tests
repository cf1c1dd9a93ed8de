// Comments and blank lines, and the warning about a wall that one may hide.
import server/scenarios { CommandResult }
import ../main { run_plan }
import ../sample_rules { basic_with_stock, example_file }

with scenarios

test "a wall that's commented out stays out, even after a byte order mark" {
  // These are two files that were joined, each with its own mark.
  joined = "\u{feff}A: 3x96\n" + "\u{feff}# Old porch: 96x96\n"
  expect run_plan(joined).stdout == run_plan("A: 3x96").stdout
}

test "unseen marks don't stop a line from being blank or a comment" {
  rules = "\u{200e}# Pasted rules\n\u{ad}\n{basic_with_stock}"
  plan = """
    A: 8'x8'
    \u{200e}# Old: 8'x8'
    \u{200f}
     \u{ad}\u{2066} # a plain note
    \u{fe0f}\u{3164}\u{1b}# Older: 9'x8'

    """
  stdout = """
    == Line 1 ==
    A: 8'x8'

    Tape marks: hook the left end, and stand each piece to the right of its mark
      0"       0"         stud
      15-1/4"  1'3-1/4"   stud
      31-1/4"  2'7-1/4"   stud
      47-1/4"  3'11-1/4"  stud
      63-1/4"  5'3-1/4"   stud
      79-1/4"  6'7-1/4"   stud
      94-1/2"  7'10-1/2"  stud

    Cut list
      1  2x4  96"      8'        bottom plate
      2  2x4  96"      8'        top plate
      7  2x4  91-1/2"  7'7-1/2"  stud

    == Lumber order ==
    Boards to buy
      3  2x4  192"     16'
      3  2x4  96"      8'
      1  2x4  92-5/8"  7'8-5/8"

    Cut from each board
      3  2x4  16'       2 at 91-1/2"
      3  2x4  8'        1 at 96"
      1  2x4  7'8-5/8"  1 at 91-1/2"

    """
  stderr = "wallcode: skipped what looks like the walls on lines 2, 5, since # begins a comment\n"
  expect run_plan(plan, rules) == CommandResult { stdout, stderr }
}

test "a wall whose name begins with # isn't left out without a word" {
  warning = "wallcode: skipped what looks like the wall on line 2, since # begins a comment\n"
  expect run_plan("A: 3x96\n#2 bedroom: 96x96\n# Lot 7: north\n")
    == CommandResult { ..run_plan("A: 3x96"), stderr: warning }
  expect run_plan("#1: 3x96\n# East: 3x96") == CommandResult {
    exit_code: 2,
    stderr: "wallcode: skipped what looks like the walls on lines 1, 2, "
      + "since # begins a comment\nwallcode: the plan has no walls\n",
  }
}

test "a wall that's hidden in a comment gets a warning, even if its code has a slip" {
  plan = """
    A: 2'x8'
    #2 bedroom: 8'x8' | D30x80 l10
    # studs: 2x4 precut
    # checked by: SamB: 12'x8'
    # was 8'x8' | note: ask
    # note: page 1\u{c}C: 12'x8' | D30x80 L10
    # revised: 10:30

    """
  stdout = """
    == Line 1 ==
    A: 2'x8'

    Tape marks: hook the left end, and stand each piece to the right of its mark
      0"       0"         stud
      15-1/4"  1'3-1/4"   stud
      22-1/2"  1'10-1/2"  stud

    Cut list
      1  2x4  24"      2'        bottom plate
      2  2x4  24"      2'        top plate
      3  2x4  91-1/2"  7'7-1/2"  stud

    """
  stderr =
    "wallcode: skipped what looks like the walls on lines 2, 4, 6, since # begins a comment\n"
  expect run_plan(plan) == CommandResult { stdout, stderr }
}

test "a plan whose only wall is in a comment has no walls" {
  expect run_plan("# Lot 7\n\n#1 bedroom: 8'x8'\n", example_file) == CommandResult {
    exit_code: 2,
    stderr: "wallcode: skipped what looks like the wall on line 3, "
      + "since # begins a comment\nwallcode: the plan has no walls\n",
  }
}
