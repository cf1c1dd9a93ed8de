// These tests run the real main, and the real Python, on a simulated machine.
import server/scenarios { CommandResult, run_command, start_command, write_file }
import ./sample_rules { basic_rules }
import ./samples { any_height_rules, usual_rules }

// Runs the command with these rules in a file, and this plan on standard input.
pub fn run_plan(plan: Str, rules: Str = basic_rules) -> CommandResult {
  var ran = CommandResult {}
  scenarios.run(main, autostart: false, files: [("rules", rules)], () => {
    ran = run_command("--rules rules", input: plan)
  })

  ran
}

// How a run ends if it refuses some walls, such as "the wall on line 3".
pub fn refused(walls: Str, stdout: Str) -> CommandResult {
  CommandResult { exit_code: 1, stdout, stderr: "wallcode: no cut list for {walls}\n" }
}

pub fn bad_input(message: Str) -> CommandResult {
  CommandResult { exit_code: 2, stderr: "wallcode: {message}\n" }
}

fn with_tool(scene: fn()) {
  scenarios.run(main, autostart: false, files: [("rules", usual_rules), ("plan", "A: 3x96")], scene)
}

test "a plan comes from a file or from standard input" with scenarios {
  with_tool(() => {
    stdout = """
      == Line 1 ==
      A: 3"x8'

      Tape marks: hook the left end, and stand each piece to the right of its mark
        0"      0"      stud
        1-1/2"  1-1/2"  stud

      Cut list
        1  2x4  3"       3"        bottom plate
        2  2x4  3"       3"        top plate
        2  2x4  91-1/2"  7'7-1/2"  stud

      """
    expect run_command("--rules rules plan") == CommandResult { stdout }
    expect run_command("--rules rules", input: "\u{feff}A: 3x96\r\n") == CommandResult { stdout }
  })
}

const contradiction = "B: 96x96 | D30x80 L10 R55"

test "a contradiction gets an explanation and nothing else" with scenarios {
  with_tool(() => {
    expect run_command("--rules rules", input: "# Lot 7\n\n{contradiction}") == CommandResult {
      exit_code: 1,
      stdout: "== Line 3 ==\n{contradiction}\n\n"
        + `NO CUT LIST: the measurements of door 1 disagree by 1": `
        + `L10" puts its left edge at 10", but R55" puts its left edge at 11"`
        + "\n",
      stderr: "wallcode: no cut list for the wall on line 3\n",
    }
  })
}

test "the other walls are still framed, and the total has only those" with scenarios {
  with_tool(() => {
    ran = run_command("--rules rules", input: "nonsense\nA: 3x96\n{contradiction}\nC: 3x96")
    expect ran.exit_code == 1
      and ran.stderr == "wallcode: no cut list for the walls on lines 1, 3\n"
    expect ran.stdout.count("Tape marks") == 2
    expect ran.stdout.ends_with("""
      == Total for 2 walls ==
      This leaves out the walls on lines 1, 3.

      Cut list
        2  2x4  3"       3"        bottom plate
        4  2x4  3"       3"        top plate
        4  2x4  91-1/2"  7'7-1/2"  stud

      """)
  })
}

test "control characters from a refused code or from the rules aren't printed" with scenarios {
  with_tool(() => {
    write_file("rules", usual_rules.replace("2x4", "2x4\x1b[2J"))
    ran = run_command("--rules rules", input: "A: 3x96\nB: 3\x1b[2Jx96")
    expect ran.exit_code == 1 and not ran.stdout.has('\x1b')

    // They were in three rows of the cut list, the refused code and its explanation.
    expect ran.stdout.count("\u{fffd}[2J") == 5
  })
}

test "input that can't be used prints no sheets" with scenarios {
  with_tool(() => {
    write_file("latin1", [u8(0xbd)])
    expect run_command("--rules rules x") == bad_input(`"x": no such file or folder`)
    expect run_command("--rules rules latin1") == bad_input("latin1 isn't UTF-8 text")
    expect run_command("--rules plan rules") == bad_input("plan: line 1: `A: 3x96` isn't a rule")
    expect run_command("--rules rules", input: "# Lot 7\n") == bad_input("the plan has no walls")
    expect run_command("plan").exit_code == 2
  })
}

test "a reader that goes away ends the tool with 141" with scenarios {
  with_tool(() => {
    process = start_command("--rules rules plan")
    process.close_output()
    expect process.wait_for_exit(1m) == 141
  })
}

test "the plate is sawn out at each opening that reaches the floor, and not in the total"
    with scenarios {
  with_tool(() => {
    write_file("rules", "{any_height_rules}lowest-wall 97-1/8\ntallest-wall 8'1-1/8\"\n")
    input = """
      Entry: 14'x97-1/8 | W14x82-1/2 S0 L12 | W24x36 S46-1/2 P12 | D60-1/2x82-1/2 R18
      Stub: 2'x97-1/8

      """
    stdout = """
      == Line 1 ==
      Entry: 14'x8'1-1/8" | W1'2"x6'10-1/2" S0" L1' | W2'x3' S3'10-1/2" P1' | D5'0-1/2"x6'10-1/2" R1'6"

      Rough openings, which the old reader agrees with
                  left     right  bottom   top
        window 1  12"      26"    0"       82-1/2"
        window 2  38"      62"    46-1/2"  82-1/2"
        door 3    89-1/2"  150"   0"       82-1/2"

      Tape marks: hook the left end, and stand each piece to the right of its mark
        0"        0"          stud
        9"        9"          king
        10-1/2"   10-1/2"     jack
        15-1/4"   1'3-1/4"    cripple above
        26"       2'2"        jack
        27-1/2"   2'3-1/2"    king
        31-1/4"   2'7-1/4"    stud
        35"       2'11"       king
        36-1/2"   3'0-1/2"    jack
        38"       3'2"        cripple below
        47-1/4"   3'11-1/4"   cripple above, cripple below
        60-1/2"   5'0-1/2"    cripple below
        62"       5'2"        jack, cripple above
        63-1/2"   5'3-1/2"    king
        79-1/4"   6'7-1/4"    stud
        85"       7'1"        king
        86-1/2"   7'2-1/2"    jack
        88"       7'4"        jack
        95-1/4"   7'11-1/4"   cripple above
        111-1/4"  9'3-1/4"    cripple above
        127-1/4"  10'7-1/4"   cripple above
        143-1/4"  11'11-1/4"  cripple above
        150"      12'6"       jack
        151-1/2"  12'7-1/2"   jack
        153"      12'9"       king
        159-1/4"  13'3-1/4"   stud
        166-1/2"  13'10-1/2"  stud

      Cut list
        1  2x4   168"     14'       bottom plate
        2  2x4   168"     14'       top plate
        5  2x4   92-5/8"  7'8-5/8"  stud
        6  2x4   92-5/8"  7'8-5/8"  king
        8  2x4   81"      6'9"      jack
        2  2x10  66-1/2"  5'6-1/2"  header
        2  2x6   27"      2'3"      header
        2  2x6   17"      1'5"      header
        1  2x4   24"      2'        sill
        3  2x4   6-1/8"   6-1/8"    cripple above
        4  2x4   2-3/8"   2-3/8"    cripple above
        3  2x4   43-1/2"  3'7-1/2"  cripple below

      Once the wall stands, saw out the bottom plate from 12" to 26" for window 1.
      Once the wall stands, saw out the bottom plate from 89-1/2" to 150" for door 3.

      == Line 2 ==
      Stub: 2'x8'1-1/8"

      Tape marks: hook the left end, and stand each piece to the right of its mark
        0"       0"         stud
        15-1/4"  1'3-1/4"   stud
        22-1/2"  1'10-1/2"  stud

      Cut list
        1  2x4  24"      2'        bottom plate
        2  2x4  24"      2'        top plate
        3  2x4  92-5/8"  7'8-5/8"  stud

      == Total for 2 walls ==
      Cut list
        1  2x4   168"     14'       bottom plate
        1  2x4   24"      2'        bottom plate
        2  2x4   168"     14'       top plate
        2  2x4   24"      2'        top plate
        8  2x4   92-5/8"  7'8-5/8"  stud
        6  2x4   92-5/8"  7'8-5/8"  king
        8  2x4   81"      6'9"      jack
        2  2x10  66-1/2"  5'6-1/2"  header
        2  2x6   27"      2'3"      header
        2  2x6   17"      1'5"      header
        1  2x4   24"      2'        sill
        3  2x4   6-1/8"   6-1/8"    cripple above
        4  2x4   2-3/8"   2-3/8"    cripple above
        3  2x4   43-1/2"  3'7-1/2"  cripple below

      """
    expect run_command("--rules rules", input: input) == CommandResult { stdout }
  })
}
