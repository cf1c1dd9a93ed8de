// These tests run the real main, and the real Python, on a simulated machine. This file tests its
// files and streams, and command/ has a file for each other subject.
import server/scenarios { CommandResult, run_command, start_command, write_file }
import ./sample_rules { basic_rules }

with scenarios

// Runs the command with these rules in a file, and this plan on standard input.
pub fn run_plan(plan: Str, rules: Str = basic_rules) -> CommandResult {
  var ran = CommandResult {}
  scenarios.run(main, autostart: false, files: [("rules", rules)], () => {
    ran = run_command("--rules rules", input: plan)
  })

  ran
}

// How a run ends if it refuses some walls, such as "the wall on line 3".
pub fn refused(walls: Str, stdout: Str) -> CommandResult {
  CommandResult { exit_code: 1, stdout, stderr: "wallcode: no cut list for {walls}\n" }
}

pub fn bad_input(message: Str) -> CommandResult {
  CommandResult { exit_code: 2, stderr: "wallcode: {message}\n" }
}

// Gives the scene a file named rules, and one named plan.
fn with_files(scene: fn()) {
  scenarios.run(main, autostart: false, files: [("rules", basic_rules), ("plan", "A: 3x96")], scene)
}

test "a plan comes from a file or from standard input" {
  with_files(() => {
    stdout = """
      == Line 1 ==
      A: 3"x8'

      Tape marks: hook the left end, and stand each piece to the right of its mark
        0"      0"      stud
        1-1/2"  1-1/2"  stud

      Cut list
        1  2x4  3"       3"        bottom plate
        2  2x4  3"       3"        top plate
        2  2x4  91-1/2"  7'7-1/2"  stud

      """
    expect run_command("--rules rules plan") == CommandResult { stdout }
    expect run_command("--rules rules", input: "\u{feff}A: 3x96\r\n") == CommandResult { stdout }
  })
}

test "a plan's file may be in a folder, and mix its line breaks" {
  plan = "\u{feff}# Lot 7\rStub: 2'x8'\r\n# again\u{2028}Stub:\t24x96\x0b\u{85}Wing: 33x8'"
  stdout = """
    == Line 2 ==
    Stub: 2'x8'

    Tape marks: hook the left end, and stand each piece to the right of its mark
      0"       0"         stud
      15-1/4"  1'3-1/4"   stud
      22-1/2"  1'10-1/2"  stud

    Cut list
      1  2x4  24"      2'        bottom plate
      2  2x4  24"      2'        top plate
      3  2x4  91-1/2"  7'7-1/2"  stud

    == Line 4 ==
    Stub: 2'x8'

    Tape marks: hook the left end, and stand each piece to the right of its mark
      0"       0"         stud
      15-1/4"  1'3-1/4"   stud
      22-1/2"  1'10-1/2"  stud

    Cut list
      1  2x4  24"      2'        bottom plate
      2  2x4  24"      2'        top plate
      3  2x4  91-1/2"  7'7-1/2"  stud

    == Line 6 ==
    Wing: 2'9"x8'

    Tape marks: hook the left end, and stand each piece to the right of its mark
      0"       0"        stud
      15-1/4"  1'3-1/4"  stud
      30"      2'6"      stud
      31-1/2"  2'7-1/2"  stud

    Cut list
      1  2x4  33"      2'9"      bottom plate
      2  2x4  33"      2'9"      top plate
      4  2x4  91-1/2"  7'7-1/2"  stud

    == Total for 3 walls ==
    Cut list
      1   2x4  33"      2'9"      bottom plate
      2   2x4  24"      2'        bottom plate
      2   2x4  33"      2'9"      top plate
      4   2x4  24"      2'        top plate
      10  2x4  91-1/2"  7'7-1/2"  stud

    """
  with_files(() => {
    write_file("lot 7/house.plan", plan)
    expect run_command("--rules rules 'lot 7/house.plan'") == CommandResult { stdout }
  })
}

test "input that can't be used prints no sheets" {
  with_files(() => {
    write_file("latin1", [u8(0xbd)])
    expect run_command("--rules rules x") == bad_input(`"x": no such file or folder`)
    expect run_command("--rules rules latin1") == bad_input("latin1 isn't UTF-8 text")
    expect run_command("--rules plan rules") == bad_input("plan: line 1: `A: 3x96` isn't a rule")
    expect run_command("--rules rules", input: "# Lot 7\n") == bad_input("the plan has no walls")
    expect run_command("plan").exit_code == 2
  })
}

test "a reader that goes away ends the tool with 141" {
  with_files(() => {
    process = start_command("--rules rules plan")
    process.close_output()
    expect process.wait_for_exit(1m) == 141
  })
}
