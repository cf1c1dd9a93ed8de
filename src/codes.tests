import ./samples { Sketch }

expect parse("Hall closet:4'x8'")
  == Wall { name: "Hall closet", length: 768, height: 1536, openings: [] }

test "openings keep every measurement, in any order" {
  expect parse(" North : 16'x8' |D2x5 L1|\tW3x4  R7 P1/2 S6 ").openings == [
    Opening { kind: :door, width: 32, height: 80, from_left: 16 },
    Opening { kind: :window, width: 48, height: 64, sill: 96, from_previous: 8, from_right: 112 },
  ]
}

// The old reader reports only the openings' edges, so it wouldn't catch a slip in the rest.
test "any wall's size and measurements are read exactly" (sketch: Sketch) {
  wall = parse(sketch.code())
  expect wall.name == "Sample" and wall.length == sketch.length() and wall.height == sketch.height()
  expect wall.openings.size == sketch.openings.size
  for index, placed in sketch.rough_openings() {
    (drawn, area) = (sketch.openings[index], placed.area)
    expect wall.openings[index] == Opening {
      kind: placed.kind,
      width: drawn.width,
      height: drawn.height,
      sill: drawn.sill else 0,
      from_left: if drawn.has_left { area.left } else { none },
      center: if drawn.has_center() { (area.left + area.right) / 2 } else { none },
      from_previous: if drawn.has_previous and index > 0 { drawn.gap_before } else { none },
      from_right: if drawn.has_right { sketch.length() - area.right } else { none },
    }
  }
}

fn explanation(code: Str) -> Text {
  _ = parse(code) catch bad { return bad.explanation }
  "accepted"
}

test "a bad code is explained" {
  expect explanation("8'x8'") == "a code begins with the wall's name and a colon"
  expect explanation(" : 8'x8'") == "the wall has no name"
  expect explanation("A: 8'") == "`8'` isn't a size, such as 38x82-1/2"
  expect explanation("A: 0x8'") == "`0` has to be more than zero"
  expect explanation("A: 8'x8' |") == "a | has no opening after it"
  expect explanation("A: 8'x8' | é3x4") == "`é3x4` isn't a door (D) or a window (W)"
  expect explanation("A: 8'x8' | W3x4 L9") == "`W3x4` needs the height of its sill, such as S36"
  expect explanation("A: 8'x8' | D3x4 S9") == "`D3x4` is a door, so it can't have a sill"
  expect explanation("A: 8'x8' | D3x4 L9 L8") == "`L8` is a second L for the same opening"
  expect explanation("A: 8'x8' | D3x4 L9 1/2")
    == "`1/2` isn't a measurement, such as L24, R24, P24 or S36"
  expect explanation("A: 8'x8' | D3x4 L9-1/32")
    == "`9-1/32` isn't in halves, quarters, eighths or sixteenths of an inch"
}

test "a bad C is explained as a bad L is" {
  word = each("L", "Lx", "L-3", "L9-1/32", "L11/2", "L99999999999999999999", "L9 L9")
  as_left = explanation("A: 8'x8' | D3x4 {word}")
  expect as_left != "accepted"
  expect explanation("A: 8'x8' | D3x4 {word.replace("L", "C")}")
    == as_left.replace("`L", "`C").replace("second L", "second C")
}

test "a size is found quickly after millions of colons" {
  expect mentions_wall("#" + ":".repeat(3_000_000) + "3x96")
}
