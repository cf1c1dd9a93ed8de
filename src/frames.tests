import ./lengths { in_inches }
import ./pieces { Role }
import ./sample_frames { explanation, frame_of }
import ./sample_rules { amended, basic_rules, basic_with_stock }
import ./samples { Sketch }
import ./wall_limits { WallLimits }
import ./walls

// Lists the pieces in a role, each as its left face, its bottom, its width and its height.
fn pieces_of(code: Str, role: Role) -> Text {
  frame_of(code).pieces
    .filter(piece => piece.role == role)
    .map(piece => {
      area = piece.area
      [area.left, area.bottom, area.width(), area.height()]
        .map(length => in_inches(length))
        .join(" ")
    })
    .join(", ")
    .replace("\"", "")
}

test "a plain wall has plates and studs" {
  expect pieces_of("32x96", :bottom_plate) == "0 0 32 1-1/2"
  expect pieces_of("32x96", :top_plate) == "0 93 32 1-1/2, 0 94-1/2 32 1-1/2"
  expect pieces_of("32x96", :stud)
    == "0 1-1/2 1-1/2 91-1/2, 15-1/4 1-1/2 1-1/2 91-1/2, 30-1/2 1-1/2 1-1/2 91-1/2"
}

test "a window has kings, jacks, a header, a sill and cripples" {
  code = "64x96 | W24x40 S40 L20"
  expect pieces_of(code, :king) == "17 1-1/2 1-1/2 91-1/2, 45-1/2 1-1/2 1-1/2 91-1/2"
  expect pieces_of(code, :jack) == "18-1/2 1-1/2 1-1/2 78-1/2, 44 1-1/2 1-1/2 78-1/2"
  expect pieces_of(code, :header) == "18-1/2 80 27 5-1/2"
  expect pieces_of(code, :sill) == "20 38-1/2 24 1-1/2"
  expect pieces_of(code, :cripple_above) == "31-1/4 85-1/2 1-1/2 7-1/2"
  expect pieces_of(code, :cripple_below)
    == "20 1-1/2 1-1/2 37, 31-1/4 1-1/2 1-1/2 37, 42-1/2 1-1/2 1-1/2 37"
}

test "a wide door has a deeper header on more jacks, and no sill" {
  code = "96x96 | D60x80 L20"
  expect pieces_of(code, :header) == "17 80 66 9-1/4"
  expect pieces_of(code, :jack).split(',').count() == 4
  expect pieces_of(code, :sill) == ""
}

test "a king can be shared, or be the wall's end" {
  expect pieces_of("70-1/2x96 | D30x80 L3 | D30x80 P4-1/2 R3", :king)
    == "0 1-1/2 1-1/2 91-1/2, 34-1/2 1-1/2 1-1/2 91-1/2, 69 1-1/2 1-1/2 91-1/2"
}

test "a header or a sill that touches a plate has no cripples" {
  expect pieces_of("64x96 | W24x84-1/2 S3 L20", each(Role.cripple_above, Role.cripple_below)) == ""
}

test "a wall that can't be framed is explained" {
  expect explanation("2x96") == "the wall is too short for a stud at each end"
  expect explanation("96x4-1/2") == "the wall is too low for studs between its plates"
  expect explanation("200x96 | D97x80 L9") == "the crew's rules have no header as wide as door 1"
  expect explanation("96x96 | D30x88 L9")
    == `the header of door 1 needs 1/2" more room below the top plate`
  expect explanation("96x96 | W30x40 S2 L9") == `the sill of window 1 has to be at least 3" high`
  expect explanation("96x96 | W2x40 S20 L9") == "window 1 is too small to frame"
  expect explanation("96x96 | D30x1-1/2 L9") == "door 1 is too small to frame"
  expect explanation("96x96 | D30x80 L1")
    == `for its jacks and king to fit, door 1 has to be 2" farther from the wall's left end`
  expect explanation("96x96 | D30x80 R4")
    == `for its jacks and king to fit, door 1 has to be 1/2" farther from the wall's right end`
  expect explanation("96x96 | D30x80 L9 | D30x80 P5")
    == `for its jacks and king to fit, door 2 has to be 1" farther from door 1`
}

test "a piece may be as long as its lumber's longest board, but no longer" {
  rules = amended(basic_with_stock, ["stock 2x4 92-5/8 8' 12'", "stock 2x10 8' 6'"])
  expect explanation("12'x148-1/2 | D90x80 L24", rules) == "framed"
  expect explanation("12'x148-9/16 | D90x80 L24", rules)
    == `no 2x4 in stock is long enough for a stud of 144-1/16"`
  expect explanation("12'x148-1/2 | D90-1/16x80 L24", rules)
    == `no 2x10 in stock is long enough for a header of 96-1/16"`
}

test "of the pieces that are too long, the cut list's first is named" {
  rules = amended(basic_with_stock, ["stock 2x6 3'"])
  openings = "D36x80 L9 | D40x80 P9 | D60x80 P9"
  expect explanation("16'x96 | {openings}", rules)
    == `no 2x6 in stock is long enough for a header of 43"`
  expect explanation("16'x96 | {openings}", amended(rules, ["stock 2x4 3'"]))
    == `no 2x4 in stock is long enough for a stud of 91-1/2"`
}

fn rests_on(upper: Area, lower: Area) -> Bool {
  upper.bottom == lower.top and upper.left < lower.right and lower.left < upper.right
}

type Thickness = Int where 20 <= it <= 32
type Spacing = Int where 64 <= it <= 400
type Plates = Int where 1 <= it <= 3

test "a wall with room is framed, with no piece inside another or hanging loose" (
  sketch: Sketch,
  thickness: Thickness,
  spacing: Spacing,
  top_plates: Plates,
) {
  rules = Rules {
    ..crew.parse(basic_rules),
    thickness,
    spacing,
    top_plates,
    limits: WallLimits { longest_wall: 20_000 },
  }

  var sound = sketch.roomy(6, rules)
  for edit opening in sound.openings {
    opening.has_left = true
    if opening.sill is some(sill) { opening.sill = max(sill, 2 * thickness) }
  }

  checked = walls.work_out(sound.code(), rules)
  (wall, pieces) = (checked.wall, checked.frame.pieces)
  boards = pieces.map(piece => piece.area)
  for index, a in boards {
    expect 0 <= a.left < a.right <= wall.length and 0 <= a.bottom < a.top <= wall.height
    expect a.bottom == 0 or boards.any(b => rests_on(a, b))

    // A sill has a window above it, and a short header may fall between two cripples' places.
    if a.top < wall.height and pieces[index].role is not :sill | :header {
      expect boards.any(b => rests_on(b, a))
    }

    expect boards[..index].all(
      b => a.right <= b.left or b.right <= a.left or a.top <= b.bottom or b.top <= a.bottom
    )
  }
}
