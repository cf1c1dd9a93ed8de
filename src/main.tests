// These tests run the real main, and the real Python, on a simulated machine.
import server/scenarios { CommandResult, run_command, start_command, write_file }
import ./sample_rules { basic_rules }
import ./samples { any_height_rules, stocked_rules, usual_rules }

// Runs the command with these rules in a file, and this plan on standard input.
pub fn run_plan(plan: Str, rules: Str = basic_rules) -> CommandResult {
  var ran = CommandResult {}
  scenarios.run(main, autostart: false, files: [("rules", rules)], () => {
    ran = run_command("--rules rules", input: plan)
  })

  ran
}

// How a run ends if it refuses some walls, such as "the wall on line 3".
pub fn refused(walls: Str, stdout: Str) -> CommandResult {
  CommandResult { exit_code: 1, stdout, stderr: "wallcode: no cut list for {walls}\n" }
}

pub fn bad_input(message: Str) -> CommandResult {
  CommandResult { exit_code: 2, stderr: "wallcode: {message}\n" }
}

fn with_tool(scene: fn()) {
  scenarios.run(main, autostart: false, files: [("rules", usual_rules), ("plan", "A: 3x96")], scene)
}

test "a plan comes from a file or from standard input" with scenarios {
  with_tool(() => {
    stdout = """
      == Line 1 ==
      A: 3"x8'

      Tape marks: hook the left end, and stand each piece to the right of its mark
        0"      0"      stud
        1-1/2"  1-1/2"  stud

      Cut list
        1  2x4  3"       3"        bottom plate
        2  2x4  3"       3"        top plate
        2  2x4  91-1/2"  7'7-1/2"  stud

      """
    expect run_command("--rules rules plan") == CommandResult { stdout }
    expect run_command("--rules rules", input: "\u{feff}A: 3x96\r\n") == CommandResult { stdout }
  })
}

const contradiction = "B: 96x96 | D30x80 L10 R55"

test "a contradiction gets an explanation and nothing else" with scenarios {
  with_tool(() => {
    expect run_command("--rules rules", input: "# Lot 7\n\n{contradiction}") == CommandResult {
      exit_code: 1,
      stdout: "== Line 3 ==\n{contradiction}\n\n"
        + `NO CUT LIST: the measurements of door 1 disagree by 1": `
        + `L10" puts its left edge at 10", but R55" puts its left edge at 11"`
        + "\n",
      stderr: "wallcode: no cut list for the wall on line 3\n",
    }
  })
}

test "the other walls are still framed, and the total has only those" with scenarios {
  with_tool(() => {
    ran = run_command("--rules rules", input: "nonsense\nA: 3x96\n{contradiction}\nC: 3x96")
    expect ran.exit_code == 1
      and ran.stderr == "wallcode: no cut list for the walls on lines 1, 3\n"
    expect ran.stdout.count("Tape marks") == 2
    expect ran.stdout.ends_with("""
      == Total for 2 walls ==
      This leaves out the walls on lines 1, 3.

      Cut list
        2  2x4  3"       3"        bottom plate
        4  2x4  3"       3"        top plate
        4  2x4  91-1/2"  7'7-1/2"  stud

      """)
  })
}

test "control characters from a refused code or from the rules aren't printed" with scenarios {
  with_tool(() => {
    write_file("rules", usual_rules.replace("2x4", "2x4\x1b[2J"))
    ran = run_command("--rules rules", input: "A: 3x96\nB: 3\x1b[2Jx96")
    expect ran.exit_code == 1 and not ran.stdout.has('\x1b')

    // They were in three rows of the cut list, the refused code and its explanation.
    expect ran.stdout.count("\u{fffd}[2J") == 5
  })
}

test "input that can't be used prints no sheets" with scenarios {
  with_tool(() => {
    write_file("latin1", [u8(0xbd)])
    expect run_command("--rules rules x") == bad_input(`"x": no such file or folder`)
    expect run_command("--rules rules latin1") == bad_input("latin1 isn't UTF-8 text")
    expect run_command("--rules plan rules") == bad_input("plan: line 1: `A: 3x96` isn't a rule")
    expect run_command("--rules rules", input: "# Lot 7\n") == bad_input("the plan has no walls")
    expect run_command("plan").exit_code == 2
  })
}

test "a reader that goes away ends the tool with 141" with scenarios {
  with_tool(() => {
    process = start_command("--rules rules plan")
    process.close_output()
    expect process.wait_for_exit(1m) == 141
  })
}

test "the plate is sawn out at each opening that reaches the floor, and not in the total"
    with scenarios {
  with_tool(() => {
    write_file("rules", "{any_height_rules}lowest-wall 97-1/8\ntallest-wall 8'1-1/8\"\n")
    input = """
      Entry: 14'x97-1/8 | W14x82-1/2 S0 L12 | W24x36 S46-1/2 P12 | D60-1/2x82-1/2 R18
      Stub: 2'x97-1/8

      """
    stdout = """
      == Line 1 ==
      Entry: 14'x8'1-1/8" | W1'2"x6'10-1/2" S0" L1' | W2'x3' S3'10-1/2" P1' | D5'0-1/2"x6'10-1/2" R1'6"

      Rough openings, which the old reader agrees with
                  left     right  bottom   top
        window 1  12"      26"    0"       82-1/2"
        window 2  38"      62"    46-1/2"  82-1/2"
        door 3    89-1/2"  150"   0"       82-1/2"

      Tape marks: hook the left end, and stand each piece to the right of its mark
        0"        0"          stud
        9"        9"          king
        10-1/2"   10-1/2"     jack
        15-1/4"   1'3-1/4"    cripple above
        26"       2'2"        jack
        27-1/2"   2'3-1/2"    king
        31-1/4"   2'7-1/4"    stud
        35"       2'11"       king
        36-1/2"   3'0-1/2"    jack
        38"       3'2"        cripple below
        47-1/4"   3'11-1/4"   cripple above, cripple below
        60-1/2"   5'0-1/2"    cripple below
        62"       5'2"        jack, cripple above
        63-1/2"   5'3-1/2"    king
        79-1/4"   6'7-1/4"    stud
        85"       7'1"        king
        86-1/2"   7'2-1/2"    jack
        88"       7'4"        jack
        95-1/4"   7'11-1/4"   cripple above
        111-1/4"  9'3-1/4"    cripple above
        127-1/4"  10'7-1/4"   cripple above
        143-1/4"  11'11-1/4"  cripple above
        150"      12'6"       jack
        151-1/2"  12'7-1/2"   jack
        153"      12'9"       king
        159-1/4"  13'3-1/4"   stud
        166-1/2"  13'10-1/2"  stud

      Cut list
        1  2x4   168"     14'       bottom plate
        2  2x4   168"     14'       top plate
        5  2x4   92-5/8"  7'8-5/8"  stud
        6  2x4   92-5/8"  7'8-5/8"  king
        8  2x4   81"      6'9"      jack
        2  2x10  66-1/2"  5'6-1/2"  header
        2  2x6   27"      2'3"      header
        2  2x6   17"      1'5"      header
        1  2x4   24"      2'        sill
        3  2x4   6-1/8"   6-1/8"    cripple above
        4  2x4   2-3/8"   2-3/8"    cripple above
        3  2x4   43-1/2"  3'7-1/2"  cripple below

      Once the wall stands, saw out the bottom plate from 12" to 26" for window 1.
      Once the wall stands, saw out the bottom plate from 89-1/2" to 150" for door 3.

      == Line 2 ==
      Stub: 2'x8'1-1/8"

      Tape marks: hook the left end, and stand each piece to the right of its mark
        0"       0"         stud
        15-1/4"  1'3-1/4"   stud
        22-1/2"  1'10-1/2"  stud

      Cut list
        1  2x4  24"      2'        bottom plate
        2  2x4  24"      2'        top plate
        3  2x4  92-5/8"  7'8-5/8"  stud

      == Total for 2 walls ==
      Cut list
        1  2x4   168"     14'       bottom plate
        1  2x4   24"      2'        bottom plate
        2  2x4   168"     14'       top plate
        2  2x4   24"      2'        top plate
        8  2x4   92-5/8"  7'8-5/8"  stud
        6  2x4   92-5/8"  7'8-5/8"  king
        8  2x4   81"      6'9"      jack
        2  2x10  66-1/2"  5'6-1/2"  header
        2  2x6   27"      2'3"      header
        2  2x6   17"      1'5"      header
        1  2x4   24"      2'        sill
        3  2x4   6-1/8"   6-1/8"    cripple above
        4  2x4   2-3/8"   2-3/8"    cripple above
        3  2x4   43-1/2"  3'7-1/2"  cripple below

      """
    expect run_command("--rules rules", input: input) == CommandResult { stdout }
  })
}

test "a window is placed by its center" with scenarios {
  with_tool(() => {
    input = """
      Bed: 10'x97-1/8 | W36x48 S34-1/2 C5'

      """
    stdout = """
      == Line 1 ==
      Bed: 10'x8'1-1/8" | W3'x4' S2'10-1/2" C5'

      Rough openings, which the old reader agrees with
                  left  right  bottom   top
        window 1  42"   78"    34-1/2"  82-1/2"

      Tape marks: hook the left end, and stand each piece to the right of its mark
        0"        0"         stud
        15-1/4"   1'3-1/4"   stud
        31-1/4"   2'7-1/4"   stud
        39"       3'3"       king
        40-1/2"   3'4-1/2"   jack
        42"       3'6"       cripple below
        47-1/4"   3'11-1/4"  cripple above, cripple below
        63-1/4"   5'3-1/4"   cripple above, cripple below
        76-1/2"   6'4-1/2"   cripple below
        78"       6'6"       jack, cripple above
        79-1/2"   6'7-1/2"   king
        95-1/4"   7'11-1/4"  stud
        111-1/4"  9'3-1/4"   stud
        118-1/2"  9'10-1/2"  stud

      Cut list
        1  2x4  120"     10'       bottom plate
        2  2x4  120"     10'       top plate
        6  2x4  92-5/8"  7'8-5/8"  stud
        2  2x4  92-5/8"  7'8-5/8"  king
        2  2x4  81"      6'9"      jack
        2  2x6  39"      3'3"      header
        1  2x4  36"      3'        sill
        3  2x4  6-1/8"   6-1/8"    cripple above
        4  2x4  31-1/2"  2'7-1/2"  cripple below

      """
    write_file("rules", any_height_rules)
    expect run_command("--rules rules", input: input) == CommandResult { stdout }
  })
}

test "a C places its whole chain, which is spliced and ordered" with scenarios {
  with_tool(() => {
    input = """
      Front: 20'x97-1/8 | W24x36 S46-1/2 | D38-1/4x82-1/2 P2' C8'-6 | W30-1/2x48 S34-1/2 P3'

      """
    stdout = """
      == Line 1 ==
      Front: 20'x8'1-1/8" | W2'x3' S3'10-1/2" | D3'2-1/4"x6'10-1/2" C8'6" P2' | W2'6-1/2"x4' S2'10-1/2" P3'

      Rough openings, which the old reader agrees with
                  left      right     bottom   top
        window 1  34-7/8"   58-7/8"   46-1/2"  82-1/2"
        door 2    82-7/8"   121-1/8"  0"       82-1/2"
        window 3  157-1/8"  187-5/8"  34-1/2"  82-1/2"

      Tape marks: hook the left end, and stand each piece to the right of its mark
        0"        0"          stud
        15-1/4"   1'3-1/4"    stud
        30-3/8"   2'6-3/8"    stud
        31-7/8"   2'7-7/8"    king
        33-3/8"   2'9-3/8"    jack
        34-7/8"   2'10-7/8"   cripple below
        47-1/4"   3'11-1/4"   cripple above, cripple below
        57-3/8"   4'9-3/8"    cripple below
        58-7/8"   4'10-7/8"   jack
        60-3/8"   5'0-3/8"    king
        63-1/4"   5'3-1/4"    stud
        78-3/8"   6'6-3/8"    stud
        79-7/8"   6'7-7/8"    king
        81-3/8"   6'9-3/8"    jack
        95-1/4"   7'11-1/4"   cripple above
        111-1/4"  9'3-1/4"    cripple above
        121-1/8"  10'1-1/8"   jack
        122-5/8"  10'2-5/8"   king
        127-1/4"  10'7-1/4"   stud
        143-1/4"  11'11-1/4"  stud
        154-1/8"  12'10-1/8"  king
        155-5/8"  12'11-5/8"  jack
        157-1/8"  13'1-1/8"   cripple below
        159-1/4"  13'3-1/4"   cripple above, cripple below
        175-1/4"  14'7-1/4"   cripple above, cripple below
        186-1/8"  15'6-1/8"   cripple below
        187-5/8"  15'7-5/8"   jack
        189-1/8"  15'9-1/8"   king
        191-1/4"  15'11-1/4"  stud
        207-1/4"  17'3-1/4"   stud
        223-1/4"  18'7-1/4"   stud
        238-1/2"  19'10-1/2"  stud

      Plate splices
        bottom plate  192"
        top plate 1   192"
        top plate 2   144"

      Cut list
        1   2x4  192"     16'       bottom plate
        1   2x4  48"      4'        bottom plate
        1   2x4  192"     16'       top plate
        1   2x4  144"     12'       top plate
        1   2x4  96"      8'        top plate
        1   2x4  48"      4'        top plate
        11  2x4  92-5/8"  7'8-5/8"  stud
        6   2x4  92-5/8"  7'8-5/8"  king
        6   2x4  81"      6'9"      jack
        2   2x6  41-1/4"  3'5-1/4"  header
        2   2x6  33-1/2"  2'9-1/2"  header
        2   2x6  27"      2'3"      header
        1   2x4  30-1/2"  2'6-1/2"  sill
        1   2x4  24"      2'        sill
        5   2x4  6-1/8"   6-1/8"    cripple above
        3   2x4  43-1/2"  3'7-1/2"  cripple below
        4   2x4  31-1/2"  2'7-1/2"  cripple below

      Once the wall stands, saw out the bottom plate from 82-7/8" to 121-1/8" for door 2.

      == Lumber order ==
      Boards to buy
        7   2x4  192"     16'
        1   2x4  144"     12'
        1   2x4  96"      8'
        18  2x4  92-5/8"  7'8-5/8"
        1   2x6  144"     12'
        1   2x6  96"      8'

      Cut from each board
        2   2x4  16'       1 at 192"
        1   2x4  16'       2 at 81", 1 at 24"
        1   2x4  16'       2 at 81", 4 at 6-1/8"
        1   2x4  16'       2 at 81", 1 at 6-1/8"
        1   2x4  16'       2 at 48", 2 at 43-1/2"
        1   2x4  16'       1 at 43-1/2", 4 at 31-1/2"
        1   2x4  12'       1 at 144"
        1   2x4  8'        1 at 96"
        17  2x4  7'8-5/8"  1 at 92-5/8"
        1   2x4  7'8-5/8"  1 at 30-1/2"
        1   2x6  12'       2 at 41-1/4", 1 at 33-1/2", 1 at 27"
        1   2x6  8'        1 at 33-1/2", 1 at 27"

      """
    write_file("rules", stocked_rules)
    expect run_command("--rules rules", input: input) == CommandResult { stdout }
  })
}

test "a C goes with any other measurements, and is rewritten between L and P" with scenarios {
  with_tool(() => {
    input = """
      Hall: 9'x97-1/8 | D32x82-1/2 C22 | W24x36 R1' P34 C84 L6' S46-1/2
      Closet: 3'x97-1/8 | D30x80 C18

      """
    stdout = """
      == Line 1 ==
      Hall: 9'x8'1-1/8" | D2'8"x6'10-1/2" C1'10" | W2'x3' S3'10-1/2" L6' C7' P2'10" R1'

      Rough openings, which the old reader agrees with
                  left  right  bottom   top
        door 1    6"    38"    0"       82-1/2"
        window 2  72"   96"    46-1/2"  82-1/2"

      Tape marks: hook the left end, and stand each piece to the right of its mark
        0"        0"         stud
        3"        3"         king
        4-1/2"    4-1/2"     jack
        15-1/4"   1'3-1/4"   cripple above
        31-1/4"   2'7-1/4"   cripple above
        38"       3'2"       jack
        39-1/2"   3'3-1/2"   king
        47-1/4"   3'11-1/4"  stud
        63-1/4"   5'3-1/4"   stud
        69"       5'9"       king
        70-1/2"   5'10-1/2"  jack
        72"       6'         cripple below
        79-1/4"   6'7-1/4"   cripple above, cripple below
        94-1/2"   7'10-1/2"  cripple below
        95-1/4"   7'11-1/4"  cripple above
        96"       8'         jack
        97-1/2"   8'1-1/2"   king
        106-1/2"  8'10-1/2"  stud

      Cut list
        1  2x4  108"     9'        bottom plate
        2  2x4  108"     9'        top plate
        4  2x4  92-5/8"  7'8-5/8"  stud
        4  2x4  92-5/8"  7'8-5/8"  king
        4  2x4  81"      6'9"      jack
        2  2x6  35"      2'11"     header
        2  2x6  27"      2'3"      header
        1  2x4  24"      2'        sill
        4  2x4  6-1/8"   6-1/8"    cripple above
        3  2x4  43-1/2"  3'7-1/2"  cripple below

      Once the wall stands, saw out the bottom plate from 6" to 38" for door 1.

      == Line 2 ==
      Closet: 3'x8'1-1/8" | D2'6"x6'8" C1'6"

      Rough openings, which the old reader agrees with
                left  right  bottom  top
        door 1  3"    33"    0"      80"

      Tape marks: hook the left end, and stand each piece to the right of its mark
        0"       0"         king
        1-1/2"   1-1/2"     jack
        15-1/4"  1'3-1/4"   cripple above
        31-1/4"  2'7-1/4"   cripple above
        33"      2'9"       jack
        34-1/2"  2'10-1/2"  king

      Cut list
        1  2x4  36"      3'        bottom plate
        2  2x4  36"      3'        top plate
        2  2x4  92-5/8"  7'8-5/8"  king
        2  2x4  78-1/2"  6'6-1/2"  jack
        2  2x6  33"      2'9"      header
        2  2x4  8-5/8"   8-5/8"    cripple above

      Once the wall stands, saw out the bottom plate from 3" to 33" for door 1.

      == Total for 2 walls ==
      Cut list
        1  2x4  108"     9'        bottom plate
        1  2x4  36"      3'        bottom plate
        2  2x4  108"     9'        top plate
        2  2x4  36"      3'        top plate
        4  2x4  92-5/8"  7'8-5/8"  stud
        6  2x4  92-5/8"  7'8-5/8"  king
        4  2x4  81"      6'9"      jack
        2  2x4  78-1/2"  6'6-1/2"  jack
        2  2x6  35"      2'11"     header
        2  2x6  33"      2'9"      header
        2  2x6  27"      2'3"      header
        1  2x4  24"      2'        sill
        2  2x4  8-5/8"   8-5/8"    cripple above
        4  2x4  6-1/8"   6-1/8"    cripple above
        3  2x4  43-1/2"  3'7-1/2"  cripple below

      """
    write_file("rules", any_height_rules)
    expect run_command("--rules rules", input: input) == CommandResult { stdout }
  })
}

test "a C that disagrees is explained by where it puts the left edge" with scenarios {
  with_tool(() => {
    input = """
      Porch: 96x96 | D30x80 C26 L10
      Den: 96x96 | D30x80 R56-1/4 C25
      Hall: 12'x96 | D30x80 C25 | W24x36 S40 P2' C6'
      Bath: 96x96 | D30x80 L10 C25 R55

      """
    stdout = """
      == Line 1 ==
      Porch: 96x96 | D30x80 C26 L10

      NO CUT LIST: the measurements of door 1 disagree by 1": L10" puts its left edge at 10", but C26" puts its left edge at 11"

      == Line 2 ==
      Den: 96x96 | D30x80 R56-1/4 C25

      NO CUT LIST: the measurements of door 1 disagree by 1/4": C25" puts its left edge at 10", but R56-1/4" puts its left edge at 9-3/4"

      == Line 3 ==
      Hall: 12'x96 | D30x80 C25 | W24x36 S40 P2' C6'

      NO CUT LIST: the measurements of window 2 disagree by 4": C72" puts its left edge at 60", but P24" puts its left edge at 64"

      == Line 4 ==
      Bath: 96x96 | D30x80 L10 C25 R55

      NO CUT LIST: the measurements of door 1 disagree by 1": L10" puts its left edge at 10", but R55" puts its left edge at 11"

      """
    write_file("rules", any_height_rules)
    stderr = "wallcode: no cut list for the walls on lines 1, 2, 3, 4\n"
    expect run_command("--rules rules", input: input)
      == CommandResult { exit_code: 1, stdout, stderr }
  })
}

test "a C can't put an opening past an end, or too near a neighbor" with scenarios {
  with_tool(() => {
    input = """
      A: 8'x96 | W36x48 S34 C10
      B: 8'x96 | W36x48 S34 C7'
      C: 8'x96 | D30x80 C17
      D: 12'x96 | D30x80 C3' | W36x48 S34 C5'

      """
    stdout = """
      == Line 1 ==
      A: 8'x96 | W36x48 S34 C10

      NO CUT LIST: window 1 runs 8" past the wall's left end

      == Line 2 ==
      B: 8'x96 | W36x48 S34 C7'

      NO CUT LIST: window 1 runs 6" past the wall's right end

      == Line 3 ==
      C: 8'x96 | D30x80 C17

      NO CUT LIST: for its jacks and king to fit, door 1 has to be 1" farther from the wall's left end

      == Line 4 ==
      D: 12'x96 | D30x80 C3' | W36x48 S34 C5'

      NO CUT LIST: window 2 starts at 42", but it's listed after door 1, which ends at 51"

      """
    write_file("rules", any_height_rules)
    stderr = "wallcode: no cut list for the walls on lines 1, 2, 3, 4\n"
    expect run_command("--rules rules", input: input)
      == CommandResult { exit_code: 1, stdout, stderr }
  })
}

test "a second C, a bare one and an opening that nothing places are refused" with scenarios {
  with_tool(() => {
    input = """
      Twice: 8'x96 | D30x80 C4' C48
      Bare: 8'x96 | D30x80 C
      Lost: 8'x96 | D30x80

      """
    stdout = """
      == Line 1 ==
      Twice: 8'x96 | D30x80 C4' C48

      NO CUT LIST: `C48` is a second C for the same opening

      == Line 2 ==
      Bare: 8'x96 | D30x80 C

      NO CUT LIST: `C` isn't a measurement, such as L24, R24, P24 or S36

      == Line 3 ==
      Lost: 8'x96 | D30x80

      NO CUT LIST: nothing ties door 1 to an end of the wall, so it needs an L, a C or an R

      """
    write_file("rules", any_height_rules)
    stderr = "wallcode: no cut list for the walls on lines 1, 2, 3\n"
    expect run_command("--rules rules", input: input)
      == CommandResult { exit_code: 1, stdout, stderr }
  })
}

test "a C that would have to be rounded gets no cut list" with scenarios {
  with_tool(() => {
    code = "Odd: 8'x96 | D30-1/16x80 C4'"
    expect run_command("--rules rules", input: code) == CommandResult {
      exit_code: 1,
      stdout: "== Line 1 ==\n{code}\n\n"
        + `NO CUT LIST: door 1 is 30-1/16" wide, so a C puts its edges between sixteenths of an `
        + "inch, and it needs an L or an R instead\n",
      stderr: "wallcode: no cut list for the wall on line 1\n",
    }
  })
}
