// These tests call the real Python, apart from the answers that they set themselves.
import glue
import ./areas { Area }
import ./sample_rules { amended, basic_rules, basic_with_stock, example_file, height_limits }
import ./samples { Sketch }

// Returns the rewritten code, or the explanation.
fn outcome(code: Str, rules_text: Str = basic_rules + height_limits) -> Text {
  rules = crew.parse(rules_text)
  work_out(code, rules).rewritten_code catch refused { refused.explanation }
}

expect outcome("Café wall:192x97-2/16|D38x82-1/2 L24|W36x48 R46 P4' S34-1/2")
  == `Café wall: 16'x8'1-1/8" | D3'2"x6'10-1/2" L2' | W3'x4' S2'10-1/2" P4' R3'10"`

expect outcome("Hall: 108x96 | D32x80 C22 | W24x36 R12 P34 C84 L72 S40")
  == `Hall: 9'x8' | D2'8"x6'8" C1'10" | W2'x3' S3'4" L6' C7' P2'10" R1'`

const one_door = "A: 96x96 | D30x80 L10"

test "a wall is refused if the old reader differs in any way" {
  door = RoughOpening { kind: :door, area: Area { left: 160, right: 640, bottom: 0, top: 1280 } }
  var wrong = door
  match each(0..5) {
    0 => wrong.area.left += 1
    1 => wrong.area.right += 1
    2 => wrong.area.bottom += 1
    3 => wrong.area.top += 1
    else => wrong.kind = :window
  }

  OldTools.read_dimensions.answer_next([door])
  expect outcome(one_door) == `A: 8'x8' | D2'6"x6'8" L10"`
  OldTools.read_dimensions.answer_next([wrong])
  expect outcome(one_door) == "the old reader disagrees about door 1"
  OldTools.read_dimensions.answer_next([door, wrong])
  expect outcome(one_door) == "the old reader finds 2 openings, and not 1"
}

test "a wall is refused if the old writer changes it" {
  OldTools.write_code.answer_next("A: 96x96")
  expect outcome(one_door) == "the old writer changes this wall to `A: 96x96`"
  OldTools.write_code.answer_next(": 96x96")
  expect outcome(one_door) == "the old writer's code can't be read: the wall has no name"
}

test "the old writer can't change a name or a measurement, however slightly" {
  changed = each(
    "B: 96x96 | D30x80 L10",
    "A: 96x96-1/16 | D30x80 L10",
    "A: 96x96 | D30x80 R56",
    "A: 96x96 | D30x80 C25",
    "A: 96x96 | D30x80 L10 C25",
    "A: 96x96 | W30x80 S0 L10",
  )

  OldTools.write_code.answer_next(changed)
  expect outcome(one_door) == "the old writer changes this wall to `{changed}`"
}

test "the old writer's refusal comes after a fault in the frame" {
  with OldTools = BrokenTools { can_read: true } {
    expect outcome("A: 2x96") == "the wall is too short for a stud at each end"
  }
}

test "the old writer's refusal comes before one about stock" {
  (code, rules) = ("A: 96x96 | D36x80 L10", amended(basic_with_stock, ["stock 2x6 3'"]))
  expect outcome(code, rules) == `no 2x6 in stock is long enough for a header of 39"`
  OldTools.write_code.answer_next("A: 96x96")
  expect outcome(code, rules) == "the old writer changes this wall to `A: 96x96`"
}

type BrokenTools { can_read: Bool }

BrokenTools is OldTools {
  fn read_dimensions(self, _code: Str) -> List<RoughOpening> {
    if not @can_read { fail glue.LibraryError { message: "no" } }
    []
  }

  fn write_code(self, _wall: Wall) -> Text { fail glue.LibraryError { message: "no" } }
}

test "a wall is refused if an old tool fails" {
  with OldTools = BrokenTools { can_read: false } {
    expect outcome("A: 96x96") == "the old reader refuses this code: no"
  }

  with OldTools = BrokenTools { can_read: true } {
    expect outcome("A: 96x96") == "the old writer refuses this wall: no"
  }
}

test "the old tools read and rewrite any real wall" (sketch: Sketch) {
  rewritten = rewrite(codes.parse(sketch.code()))
  for code in [sketch.code(), rewritten] {
    if sketch.is_located() {
      expect OldTools.read_dimensions(code) == sketch.rough_openings()
    } else {
      expect OldTools.read_dimensions(code) fails glue.LibraryError { .. }
    }
  }
}

fn expect_readers_agree(code: Str) {
  wall = codes.parse(code) catch _ {
    expect OldTools.read_dimensions(code) fails glue.LibraryError { .. }
    return
  }

  elevation = elevations.resolve(wall) catch problem {
    // The other problems are about whether the openings fit, which the old reader doesn't ask.
    if problem is :disagreement(_, _, _)
        | :no_previous
        | :edges_between_sixteenths(_)
        | :unlocated(_) {
      expect OldTools.read_dimensions(code) fails glue.LibraryError { .. }
    }

    return
  }

  expect OldTools.read_dimensions(code) == elevation.openings
}

test "after any slip of one key, both readers agree, and there's a frame or an explanation" {
  code = each(
    `A: 16'x8'-1-1/8" | D38x82-1/2 L2' | W3'x48 S34-1/2 P4'1/2" R45-8/16`,
    `A: 16'x96 | D38x80 | W36-2/16x9 S34 P4' C10'8`,
  )

  keys = `0129'"-/x|: DWSLCPR.é٣`.char_list().map(key => "{key}") + ["", "\t", "\x0b", "\u{a0}"]
  for at in 0..code.size {
    for key in keys {
      for slipped in ["{code[..at]}{key}{code[at..]}", "{code[..at]}{key}{code[at + 1..]}"] {
        expect_readers_agree(slipped)
        expect not outcome(slipped).starts_with("the old")
      }
    }
  }
}

test "an explanation names the opening that's at fault, wherever it's listed" {
  index = each(0..3)
  (left, door, window) = (20 + 120 * index, "door {index + 1}", "window {index + 1}")
  (faulty, expected) = each(
    ("D30x80 L{left} R{369 - left}", "the measurements of {door} disagree by 1\": "),
    ("D30x80 L371", "{door} runs 1\" past the wall's right end"),
    ("D30x80 R371", "{door} runs 1\" past the wall's left end"),
    ("W30x60 S40 L{left}", "{window} runs 4\" past the wall's top"),
    ("D30-1/16x80 C{left + 15}", "{door} is 30-1/16\" wide, so a C puts its edges between"),
    ("D30x80", "nothing ties {door} to an end of the wall"),
    ("D97x80 L{left}", "the crew's rules have no header as wide as {door}"),
    ("D60x88 L{left}", "the header of {door} needs 4-1/4\" more room"),
    ("W30x40 S2 L{left}", "the sill of {window} has to be"),
    ("W2x40 S20 L{left}", "{window} is too small to frame"),
    ("D30x1 L{left}", "{door} is too small to frame"),
  )

  var openings: List<Text> = ["D30x80 L20", "D30x80 L140", "D30x80 L260"]
  openings[index] = faulty
  expect outcome("A: 400x96 | {openings.join(" | ")}").starts_with(expected)
}

test "an explanation names the right neighbors among several openings" {
  two_doors = "A: 400x96 | D30x80 L20 | D30x80 L140"
  expect outcome("{two_doors} | D30x80 L169")
    == `door 3 starts at 169", but it's listed after door 2, which ends at 170"`
  expect outcome("{two_doors} | D30x80 P4")
    == `for its jacks and king to fit, door 3 has to be 1/2" farther from door 2`
  expect outcome("{two_doors} | D30x80 R1")
    == `for its jacks and king to fit, door 3 has to be 2" farther from the wall's right end`

  var found = OldTools.read_dimensions(two_doors)
  found[1].area.top += 1
  OldTools.read_dimensions.answer_next(found)
  expect outcome(two_doors) == "the old reader disagrees about door 2"
}

test "a wall's height is explained after contradictions and its length, and before its framing" {
  (height, limit) = each(("23", "lowest wall is 2'"), ("97'", "tallest wall is 16'"))
  expect outcome("A: 96x{height} | D30x9 L10 R55").starts_with("the measurements of door 1")
  expect outcome("A: 96x{height} | D30x98' L10").ends_with("past the wall's top")
  expect outcome("A: 96x{height} | D30x9").starts_with("nothing ties door 1")
  expect outcome("A: 61'x{height}") == "the crew's longest wall is 60'"
  expect outcome("A: 2x{height}") == "the crew's {limit}"
  for opening in ["D97x9 L9", "D30x9 L1", "D30x1 L9", "W30x9 S2 L9", "D30x{height} L9"] {
    expect outcome("A: 200x{height} | {opening}") == "the crew's {limit}"
  }
}

test "a small opening is explained straight after the wall's height" {
  expect outcome("A: 96x96 | D3x7 L10 R10", example_file).starts_with("the measurements of door 1")
  expect outcome("A: 61'x96 | D3x7 L10", example_file) == "the crew's longest wall is 60'"
  expect outcome("A: 96x23 | D3x7 L10", example_file) == "the crew's lowest wall is 2'"
  expect outcome("A: 96x17' | D3x7 L10", example_file) == "the crew's tallest wall is 16'"

  rules = "{basic_rules}smallest-opening 10"
  refusal = `is under the crew's smallest opening of 10"`
  expect outcome("A: 96x4 | D3x1 L10", rules) == "door 1 {refusal}"
  for faulty in ["D97x80 L9", "D30x80 L1", "W30x40 S2 L9", "D30x96 L9"] {
    expect outcome("A: 200x96 | {faulty} | D3x7 R9", rules) == "door 2 {refusal}"
  }
}
