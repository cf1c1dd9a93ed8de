// These tests run the real main, and the real Python, on a simulated machine.
import server/scenarios { CommandResult, run_command, start_command, write_file }
import ./samples { any_height_rules, stocked_rules, usual_rules }

fn with_tool(scene: fn()) {
  scenarios.run(main, autostart: false, files: [("rules", usual_rules), ("plan", "A: 3x96")], scene)
}

test "a plan comes from a file or from standard input" with scenarios {
  with_tool(() => {
    stdout = """
      == Line 1 ==
      A: 3"x8'

      Tape marks: hook the left end, and stand each piece to the right of its mark
        0"      0"      stud
        1-1/2"  1-1/2"  stud

      Cut list
        1  2x4  3"       3"        bottom plate
        2  2x4  3"       3"        top plate
        2  2x4  91-1/2"  7'7-1/2"  stud

      """
    expect run_command("--rules rules plan") == CommandResult { stdout }
    expect run_command("--rules rules", input: "\u{feff}A: 3x96\r\n") == CommandResult { stdout }
  })
}

const contradiction = "B: 96x96 | D30x80 L10 R55"

test "a contradiction gets an explanation and nothing else" with scenarios {
  with_tool(() => {
    expect run_command("--rules rules", input: "# Lot 7\n\n{contradiction}") == CommandResult {
      exit_code: 1,
      stdout: "== Line 3 ==\n{contradiction}\n\n"
        + `NO CUT LIST: the measurements of door 1 disagree by 1": `
        + `L10" puts its left edge at 10", but R55" puts its left edge at 11"`
        + "\n",
      stderr: "wallcode: no cut list for the wall on line 3\n",
    }
  })
}

test "the other walls are still framed, and the total has only those" with scenarios {
  with_tool(() => {
    ran = run_command("--rules rules", input: "nonsense\nA: 3x96\n{contradiction}\nC: 3x96")
    expect ran.exit_code == 1
      and ran.stderr == "wallcode: no cut list for the walls on lines 1, 3\n"
    expect ran.stdout.count("Tape marks") == 2
    expect ran.stdout.ends_with("""
      == Total for 2 walls ==
      This leaves out the walls on lines 1, 3.

      Cut list
        2  2x4  3"       3"        bottom plate
        4  2x4  3"       3"        top plate
        4  2x4  91-1/2"  7'7-1/2"  stud

      """)
  })
}

test "control characters from a refused code or from the rules aren't printed" with scenarios {
  with_tool(() => {
    write_file("rules", usual_rules.replace("2x4", "2x4\x1b[2J"))
    ran = run_command("--rules rules", input: "A: 3x96\nB: 3\x1b[2Jx96")
    expect ran.exit_code == 1 and not ran.stdout.has('\x1b')

    // They were in three rows of the cut list, the refused code and its explanation.
    expect ran.stdout.count("\u{fffd}[2J") == 5
  })
}

fn bad_input(message: Str) -> CommandResult {
  CommandResult { exit_code: 2, stderr: "wallcode: {message}\n" }
}

test "input that can't be used prints no sheets" with scenarios {
  with_tool(() => {
    write_file("latin1", [u8(0xbd)])
    expect run_command("--rules rules x") == bad_input(`"x": no such file or folder`)
    expect run_command("--rules rules latin1") == bad_input("latin1 isn't UTF-8 text")
    expect run_command("--rules plan rules") == bad_input("plan: line 1: `A: 3x96` isn't a rule")
    expect run_command("--rules rules", input: "# Lot 7\n") == bad_input("the plan has no walls")
    expect run_command("plan").exit_code == 2
  })
}

test "a reader that goes away ends the tool with 141" with scenarios {
  with_tool(() => {
    process = start_command("--rules rules plan")
    process.close_output()
    expect process.wait_for_exit(1m) == 141
  })
}

test "a carriage return ends a comment, so the wall or the rule after it isn't lost"
    with scenarios {
  with_tool(() => {
    write_file("rules", usual_rules.replace("header up-to 4'", "# Small\rheader up-to 4'"))
    ran = run_command("--rules rules", input: "# Lot 7\rA: 96x96 | D30x80 L10\nB: 3x96\n")
    expect ran.stdout.contains("Total for 2 walls")
    expect ran.stdout.contains("2x6") and not ran.stdout.contains("2x10")
  })
}

// These are the line breaks that an editor may write, and that look alike in one.
table LineBreak | chars: Str {
  lf            | "\n"
  cr_lf         | "\r\n"
  cr            | "\r"
  vertical_tab  | "\x0b"
  next_line     | "\u{85}"
  line          | "\u{2028}"
  paragraph     | "\u{2029}"
}

// Ends the lines with each of these breaks in turn. A space keeps one from joining the next.
fn with_breaks(text: Str, breaks: [LineBreak]) -> Text {
  var result = ""
  for index, line in text.lines() { result.add("{line} {breaks[index % breaks.size].chars}") }

  result
}

test "the rules and a plan mean the same, however their lines end" (
  first: LineBreak,
  others: List<LineBreak>,
) with scenarios {
  breaks = [first] + others
  plan = "# Lot 7\nA: 96x96 | D30x80 L10\n\n# Porch\n{contradiction}\nC: 96x96 | D60x80 L10\n"
  with_tool(() => {
    expected = run_command("--rules rules", input: plan)
    write_file("rules", with_breaks(usual_rules, breaks))
    expect run_command("--rules rules", input: with_breaks(plan, breaks)) == expected
  })
}

test "a wall that's commented out stays out, even after a byte order mark" with scenarios {
  with_tool(() => {
    // These are two files that were joined, each with its own mark.
    joined = "\u{feff}A: 3x96\n" + "\u{feff}# Old porch: 96x96\n"
    expect run_command("--rules rules", input: joined).stdout
      == run_command("--rules rules plan").stdout
  })
}

test "a wall whose name begins with # isn't left out without a word" with scenarios {
  with_tool(() => {
    warning = "wallcode: skipped what looks like the wall on line 2, since # begins a comment\n"
    expect run_command("--rules rules", input: "A: 3x96\n#2 bedroom: 96x96\n# Lot 7: north\n")
      == CommandResult { ..run_command("--rules rules plan"), stderr: warning }
    expect run_command("--rules rules", input: "#1: 3x96\n# East: 3x96") == CommandResult {
      exit_code: 2,
      stderr: "wallcode: skipped what looks like the walls on lines 1, 2, "
        + "since # begins a comment\nwallcode: the plan has no walls\n",
    }
  })
}

test "a wrapped code gets no sheet, and adds nothing to the total" with scenarios {
  with_tool(() => {
    input = """
      Hall: 8'x97-1/8
        | D32x82-1/2 L24
      East: 4'x97-1/8
      West: 2'x97-1/8

      """
    stdout = """
      == Line 1 ==
      Hall: 8'x97-1/8

      NO CUT LIST: line 2 has no wall's name, so it may be the rest of this code

      == Line 2 ==
      | D32x82-1/2 L24

      NO CUT LIST: a code begins with the wall's name and a colon

      == Line 3 ==
      East: 4'x8'1-1/8"

      Tape marks: hook the left end, and stand each piece to the right of its mark
        0"       0"         stud
        15-1/4"  1'3-1/4"   stud
        31-1/4"  2'7-1/4"   stud
        46-1/2"  3'10-1/2"  stud

      Cut list
        1  2x4  48"      4'        bottom plate
        2  2x4  48"      4'        top plate
        4  2x4  92-5/8"  7'8-5/8"  stud

      == Line 4 ==
      West: 2'x8'1-1/8"

      Tape marks: hook the left end, and stand each piece to the right of its mark
        0"       0"         stud
        15-1/4"  1'3-1/4"   stud
        22-1/2"  1'10-1/2"  stud

      Cut list
        1  2x4  24"      2'        bottom plate
        2  2x4  24"      2'        top plate
        3  2x4  92-5/8"  7'8-5/8"  stud

      == Total for 2 walls ==
      This leaves out the walls on lines 1, 2.

      Cut list
        1  2x4  48"      4'        bottom plate
        1  2x4  24"      2'        bottom plate
        2  2x4  48"      4'        top plate
        2  2x4  24"      2'        top plate
        7  2x4  92-5/8"  7'8-5/8"  stud

      """
    stderr = "wallcode: no cut list for the walls on lines 1, 2\n"
    expect run_command("--rules rules", input: input)
      == CommandResult { exit_code: 1, stdout, stderr }
  })
}

test "a loose line refuses the wall before it, past blanks and comments" with scenarios {
  with_tool(() => {
    input = """
      R10
      Porch: 96x96 | D30x80 L10

      # checked on site: yes
      R55
      | W20x20 S40 R10
      Den: 8'x97' | D30x80 L10 |
      W20x20 S40 R10
      Stub: 2'x8'

      # no colon here

      """
    stdout = """
      == Line 1 ==
      R10

      NO CUT LIST: a code begins with the wall's name and a colon

      == Line 2 ==
      Porch: 96x96 | D30x80 L10

      NO CUT LIST: line 5 has no wall's name, so it may be the rest of this code

      == Line 5 ==
      R55

      NO CUT LIST: a code begins with the wall's name and a colon

      == Line 6 ==
      | W20x20 S40 R10

      NO CUT LIST: a code begins with the wall's name and a colon

      == Line 7 ==
      Den: 8'x97' | D30x80 L10 |

      NO CUT LIST: line 8 has no wall's name, so it may be the rest of this code

      == Line 8 ==
      W20x20 S40 R10

      NO CUT LIST: a code begins with the wall's name and a colon

      == Line 9 ==
      Stub: 2'x8'

      Tape marks: hook the left end, and stand each piece to the right of its mark
        0"       0"         stud
        15-1/4"  1'3-1/4"   stud
        22-1/2"  1'10-1/2"  stud

      Cut list
        1  2x4  24"      2'        bottom plate
        2  2x4  24"      2'        top plate
        3  2x4  91-1/2"  7'7-1/2"  stud

      """
    stderr = "wallcode: no cut list for the walls on lines 1, 2, 5, 6, 7, 8\n"
    expect run_command("--rules rules", input: input)
      == CommandResult { exit_code: 1, stdout, stderr }
  })
}

test "a wall at a limit on height is framed, and one beyond it is refused" with scenarios {
  with_tool(() => {
    input = """
      Tall: 16'x97'
      Low: 16'x8
      Knee: 2'x2'
      Under: 2'x23-15/16
      Stair: 2'x16'
      Over: 2'x192-1/16
      Long: 61'x97'
      Flat: 4'x4

      """
    stdout = """
      == Line 1 ==
      Tall: 16'x97'

      NO CUT LIST: the crew's tallest wall is 16'

      == Line 2 ==
      Low: 16'x8

      NO CUT LIST: the crew's lowest wall is 2'

      == Line 3 ==
      Knee: 2'x2'

      Tape marks: hook the left end, and stand each piece to the right of its mark
        0"       0"         stud
        15-1/4"  1'3-1/4"   stud
        22-1/2"  1'10-1/2"  stud

      Cut list
        1  2x4  24"      2'        bottom plate
        2  2x4  24"      2'        top plate
        3  2x4  19-1/2"  1'7-1/2"  stud

      == Line 4 ==
      Under: 2'x23-15/16

      NO CUT LIST: the crew's lowest wall is 2'

      == Line 5 ==
      Stair: 2'x16'

      Tape marks: hook the left end, and stand each piece to the right of its mark
        0"       0"         stud
        15-1/4"  1'3-1/4"   stud
        22-1/2"  1'10-1/2"  stud

      Cut list
        1  2x4  24"       2'         bottom plate
        2  2x4  24"       2'         top plate
        3  2x4  187-1/2"  15'7-1/2"  stud

      == Line 6 ==
      Over: 2'x192-1/16

      NO CUT LIST: the crew's tallest wall is 16'

      == Line 7 ==
      Long: 61'x97'

      NO CUT LIST: the crew's longest wall is 60'

      == Line 8 ==
      Flat: 4'x4

      NO CUT LIST: the crew's lowest wall is 2'

      == Total for 2 walls ==
      This leaves out the walls on lines 1, 2, 4, 6, 7, 8.

      Cut list
        2  2x4  24"       2'         bottom plate
        4  2x4  24"       2'         top plate
        3  2x4  187-1/2"  15'7-1/2"  stud
        3  2x4  19-1/2"   1'7-1/2"   stud

      """
    stderr = "wallcode: no cut list for the walls on lines 1, 2, 4, 6, 7, 8\n"
    expect run_command("--rules rules", input: input)
      == CommandResult { exit_code: 1, stdout, stderr }
  })
}

test "without a lowest wall, a low one is framed" with scenarios {
  with_tool(() => {
    write_file("rules", "{any_height_rules}tallest-wall 109-1/8\n")
    input = """
      Curb: 2'x8
      Over: 2'x109-3/16

      """
    stdout = """
      == Line 1 ==
      Curb: 2'x8"

      Tape marks: hook the left end, and stand each piece to the right of its mark
        0"       0"         stud
        15-1/4"  1'3-1/4"   stud
        22-1/2"  1'10-1/2"  stud

      Cut list
        1  2x4  24"     2'      bottom plate
        2  2x4  24"     2'      top plate
        3  2x4  3-1/2"  3-1/2"  stud

      == Line 2 ==
      Over: 2'x109-3/16

      NO CUT LIST: the crew's tallest wall is 9'1-1/8"

      """
    stderr = "wallcode: no cut list for the wall on line 2\n"
    expect run_command("--rules rules", input: input)
      == CommandResult { exit_code: 1, stdout, stderr }
  })
}

test "rules whose lowest wall is above their tallest can't be used" with scenarios {
  with_tool(() => {
    write_file("rules", "{any_height_rules}tallest-wall 8'\nlowest-wall 96-1/16\n")
    expect run_command("--rules rules", input: "Stub: 2'x8'\n")
      == bad_input("rules: `lowest-wall` can't be above `tallest-wall`")
  })
}

test "the plate is sawn out at each opening that reaches the floor, and not in the total"
    with scenarios {
  with_tool(() => {
    write_file("rules", "{any_height_rules}lowest-wall 97-1/8\ntallest-wall 8'1-1/8\"\n")
    input = """
      Entry: 14'x97-1/8 | W14x82-1/2 S0 L12 | W24x36 S46-1/2 P12 | D60-1/2x82-1/2 R18
      Stub: 2'x97-1/8

      """
    stdout = """
      == Line 1 ==
      Entry: 14'x8'1-1/8" | W1'2"x6'10-1/2" S0" L1' | W2'x3' S3'10-1/2" P1' | D5'0-1/2"x6'10-1/2" R1'6"

      Rough openings, which the old reader agrees with
                  left     right  bottom   top
        window 1  12"      26"    0"       82-1/2"
        window 2  38"      62"    46-1/2"  82-1/2"
        door 3    89-1/2"  150"   0"       82-1/2"

      Tape marks: hook the left end, and stand each piece to the right of its mark
        0"        0"          stud
        9"        9"          king
        10-1/2"   10-1/2"     jack
        15-1/4"   1'3-1/4"    cripple above
        26"       2'2"        jack
        27-1/2"   2'3-1/2"    king
        31-1/4"   2'7-1/4"    stud
        35"       2'11"       king
        36-1/2"   3'0-1/2"    jack
        38"       3'2"        cripple below
        47-1/4"   3'11-1/4"   cripple above, cripple below
        60-1/2"   5'0-1/2"    cripple below
        62"       5'2"        jack, cripple above
        63-1/2"   5'3-1/2"    king
        79-1/4"   6'7-1/4"    stud
        85"       7'1"        king
        86-1/2"   7'2-1/2"    jack
        88"       7'4"        jack
        95-1/4"   7'11-1/4"   cripple above
        111-1/4"  9'3-1/4"    cripple above
        127-1/4"  10'7-1/4"   cripple above
        143-1/4"  11'11-1/4"  cripple above
        150"      12'6"       jack
        151-1/2"  12'7-1/2"   jack
        153"      12'9"       king
        159-1/4"  13'3-1/4"   stud
        166-1/2"  13'10-1/2"  stud

      Cut list
        1  2x4   168"     14'       bottom plate
        2  2x4   168"     14'       top plate
        5  2x4   92-5/8"  7'8-5/8"  stud
        6  2x4   92-5/8"  7'8-5/8"  king
        8  2x4   81"      6'9"      jack
        2  2x10  66-1/2"  5'6-1/2"  header
        2  2x6   27"      2'3"      header
        2  2x6   17"      1'5"      header
        1  2x4   24"      2'        sill
        3  2x4   6-1/8"   6-1/8"    cripple above
        4  2x4   2-3/8"   2-3/8"    cripple above
        3  2x4   43-1/2"  3'7-1/2"  cripple below

      Once the wall stands, saw out the bottom plate from 12" to 26" for window 1.
      Once the wall stands, saw out the bottom plate from 89-1/2" to 150" for door 3.

      == Line 2 ==
      Stub: 2'x8'1-1/8"

      Tape marks: hook the left end, and stand each piece to the right of its mark
        0"       0"         stud
        15-1/4"  1'3-1/4"   stud
        22-1/2"  1'10-1/2"  stud

      Cut list
        1  2x4  24"      2'        bottom plate
        2  2x4  24"      2'        top plate
        3  2x4  92-5/8"  7'8-5/8"  stud

      == Total for 2 walls ==
      Cut list
        1  2x4   168"     14'       bottom plate
        1  2x4   24"      2'        bottom plate
        2  2x4   168"     14'       top plate
        2  2x4   24"      2'        top plate
        8  2x4   92-5/8"  7'8-5/8"  stud
        6  2x4   92-5/8"  7'8-5/8"  king
        8  2x4   81"      6'9"      jack
        2  2x10  66-1/2"  5'6-1/2"  header
        2  2x6   27"      2'3"      header
        2  2x6   17"      1'5"      header
        1  2x4   24"      2'        sill
        3  2x4   6-1/8"   6-1/8"    cripple above
        4  2x4   2-3/8"   2-3/8"    cripple above
        3  2x4   43-1/2"  3'7-1/2"  cripple below

      """
    expect run_command("--rules rules", input: input) == CommandResult { stdout }
  })
}

test "rules with only some of the lines about stock can't be used" with scenarios {
  line = each("stock 2x10 8' 12'", "kerf 1/8")
  with_tool(() => {
    write_file("rules", stocked_rules.replace(line, ""))
    expect run_command("--rules rules", input: "East: 12'x97-1/8\n")
      == bad_input("rules: a line like `{line}` is missing")
  })
}
