// Walls that get an explanation in place of a cut list.
import server/scenarios
import ../main { refused, run_plan }

with scenarios

const contradiction = "B: 96x96 | D30x80 L10 R55"

test "a contradiction gets an explanation and nothing else" {
  expect run_plan("# Lot 7\n\n{contradiction}") == refused(
    "the wall on line 3",
    "== Line 3 ==\n{contradiction}\n\n"
      + `NO CUT LIST: the measurements of door 1 disagree by 1": `
      + `L10" puts its left edge at 10", but R55" puts its left edge at 11"`
      + "\n",
  )
}

test "the other walls are still framed, and the total has only those" {
  ran = run_plan("nonsense\nA: 3x96\n{contradiction}\nC: 3x96")
  expect ran.exit_code == 1 and ran.stderr == "wallcode: no cut list for the walls on lines 1, 3\n"
  expect ran.stdout.count("Tape marks") == 2
  expect ran.stdout.ends_with("""
    == Total for 2 walls ==
    This leaves out the walls on lines 1, 3.

    Cut list
      2  2x4  3"       3"        bottom plate
      4  2x4  3"       3"        top plate
      4  2x4  91-1/2"  7'7-1/2"  stud

    """)
}
