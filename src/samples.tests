// Generated walls for the other tests. The openings are placed first and measured afterward, so
// the right answer is known without any of the program's code.
import unicode
import ./areas { Area }
import ./crew { Rules }
import ./elevations { RoughOpening }

// Each character that leaves a line blank.
pub const blanks: List<Text> = all_blanks()

fn all_blanks() -> List<Text> {
  var found = List<Text>()
  for code in 0..=0x10ffff {
    char = Char.of(u32(code)) else continue
    is_unseen = code < 32 or 127 <= code < 160 or unicode.is_default_ignorable(char)
    if char != '\n' and (is_unseen or "{char}".is_blank()) { found.push("{char}") }
  }

  found
}

// All of these are in sixteenths of an inch.
pub type Gap = Int where 0 <= it <= 1000
pub type Side = Int where 1 <= it <= 1400

pub data OpeningSketch {
  gap_before: Gap,
  width: Side,
  height: Side,
  sill: Gap?,  // A door has none.
  has_left: Bool,
  wants_center: Bool,
  has_previous: Bool,
  has_right: Bool,
}

// An odd width has no true C, since its center is between sixteenths.
pub fn OpeningSketch.has_center(self) -> Bool { @wants_center and @width % 2 == 0 }

pub data Sketch { openings: List<OpeningSketch>, last_gap: Gap, headroom: Gap }

pub fn Sketch.rough_openings(self) -> List<RoughOpening> {
  var found = List<RoughOpening>(), right = 0
  for opening in @openings {
    left = right + opening.gap_before
    right = left + opening.width
    bottom = opening.sill else 0
    area = Area { left, right, bottom, top: bottom + opening.height }
    found.push(RoughOpening { kind: if opening.sill is none { :door } else { :window }, area })
  }

  found
}

pub fn Sketch.length(self) -> Int {
  max(1, @openings.sum(opening => opening.gap_before + opening.width) + @last_gap)
}

pub fn Sketch.height(self) -> Int {
  (@rough_openings().map(opening => opening.area.top).max() else 1) + @headroom
}

// Whether each opening has an L, a C or an R, or is linked to one that does.
pub fn Sketch.is_located(self) -> Bool {
  var is_anchored = true
  for index, opening in @openings {
    if index == 0 or not opening.has_previous {
      if not is_anchored { return false }
      is_anchored = false
    }

    if opening.has_left or opening.has_center() or opening.has_right { is_anchored = true }
  }

  is_anchored
}

const deepest_sample_header = 148

// Keeps the first few openings, and makes room for their jacks, kings and headers.
pub fn Sketch.roomy(take self, most_openings: Size, rules: Rules) -> Sketch {
  @openings.truncate(most_openings)
  for edit opening in @openings {
    opening.gap_before = max(opening.gap_before, 6 * rules.thickness)
    opening.width = max(opening.width, 2 * rules.thickness)
    opening.height = max(opening.height, rules.thickness + 1)
  }

  @last_gap = max(@last_gap, 4 * rules.thickness)
  @headroom = max(@headroom, deepest_sample_header + rules.top_plates * rules.thickness)
  self
}

fn spelled(length: Int) -> Text { "{length / 16}-{length % 16}/16" }

pub fn Sketch.code(self) -> Text {
  var code = "Sample: {spelled(@length())}x{spelled(@height())}"
  for index, placed in @rough_openings() {
    opening = @openings[index]
    size = "{spelled(opening.width)}x{spelled(opening.height)}"
    code += if opening.sill is some(sill) { " | W{size} S{spelled(sill)}" } else { " | D{size}" }
    if opening.has_right { code += " R{spelled(@length() - placed.area.right)}" }
    if opening.has_center() {
      code += " C{spelled((placed.area.left + placed.area.right) / 2)}"
    }

    if opening.has_left { code += " L{spelled(placed.area.left)}" }
    if opening.has_previous and index > 0 { code += " P{spelled(opening.gap_before)}" }
  }

  code
}
