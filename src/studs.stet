// Spaces uprights along a stretch of wall. A position is that of an upright's left face.
//
// The layout is the row of positions that are centered on multiples of the crew's spacing, from the
// wall's left end. Sheets of sheathing meet there, so every such position that's free gets a stud.
import ./crew { Rules }

// Whether a stretch fits exactly one upright, or else one at each end.
pub fn has_room(from: Int, to: Int, rules: Rules) -> Bool {
  to - from == rules.thickness or to - from >= 2 * rules.thickness
}

// Fills a stretch that needs an upright at each of its ends.
pub fn including_ends(from: Int, to: Int, rules: Rules) -> List<Int> {
  require has_room(from, to, rules)
  claim stand_apart(result, from, to, rules)
  claim result.has(from) and result.has(to - rules.thickness)
  claim keep_spacing(result, from, to, rules)
  claim follow_layout(result, from + rules.thickness, to - rules.thickness, rules)
  claim result.size < 2
    or are_needed(result[1..result.size - 1], from + rules.thickness, to - rules.thickness, rules)

  last = to - rules.thickness
  if last == from { return [from] }
  [from] + between(from + rules.thickness, last, rules) + [last]
}

// Fills a stretch that already has an upright on either side.
pub fn between(from: Int, to: Int, rules: Rules) -> List<Int> {
  claim stand_apart(result, from, to, rules)
  claim keep_spacing(result, from, to, rules)
  claim follow_layout(result, from, to, rules) and are_needed(result, from, to, rules)

  widest_gap = rules.spacing - rules.thickness
  last = to - rules.thickness
  var positions = List<Int>(), edge = from
  loop {
    invariant keep_spacing(positions, from, edge, rules)
    invariant every left: Int {
      if is_on_layout(left, rules) and from <= left < edge and left <= last { positions.has(left) }
    }

    invariant edge
      == if positions.last() is some(previous) { previous + rules.thickness } else { from }

    // Only the first stud can be pushed to the right, so the next one can be foreseen.
    spec upcoming = edge + (-rules.thickness / 2 - edge).floor_mod(rules.spacing)
    spec next = if upcoming <= last {
      upcoming
    } else if to - edge <= widest_gap {
      to
    } else {
      last
    }

    invariant positions.is_empty() or edge == to or upcoming - edge <= widest_gap
    invariant are_needed(positions, from, next, rules)

    on_layout = next_on_layout(edge, rules)
    if on_layout > last and to - edge <= widest_gap { return positions }

    // If a neighbor takes up part of a layout position and leaves too wide a gap, the stud moves
    // over to stand against that neighbor.
    position = if on_layout - edge > widest_gap { edge } else { min(on_layout, last) }
    positions.push(position)
    edge = position + rules.thickness
  }
}

// If the thickness is an odd number of sixteenths, the extra one is on the right of the center.
fn next_on_layout(from: Int, rules: Rules) -> Int {
  claim is_on_layout(result, rules) and from <= result < from + rules.spacing
  claim every left: Int {
    if is_on_layout(left, rules) and from <= left { result <= left }
  }

  from + (-rules.thickness / 2 - from).floor_mod(rules.spacing)
}

spec fn is_on_layout(position: Int, rules: Rules) -> Bool {
  (position + rules.thickness / 2) % rules.spacing == 0
}

// There's an upright at each layout position that fits in the stretch.
spec fn follow_layout(positions: [Int], from: Int, to: Int, rules: Rules) -> Bool {
  every left: Int {
    if is_on_layout(left, rules) and from <= left <= to - rules.thickness { positions.has(left) }
  }
}

// An upright is off the layout only if its gap would be too wide without it.
spec fn are_needed(positions: [Int], from: Int, to: Int, rules: Rules) -> Bool {
  every i, position in positions {
    gap_start = if i == 0 { from } else { positions[i - 1] + rules.thickness }
    gap_end = positions.get(i + 1) else to
    is_on_layout(position, rules) or gap_end - gap_start > rules.spacing - rules.thickness
  }
}

// The uprights are within the stretch and in order, and no two overlap.
pub spec fn stand_apart(positions: [Int], from: Int, to: Int, rules: Rules) -> Bool {
  every position in positions { from <= position <= to - rules.thickness }
    and every i in 0..positions.size {
      every j in 0..i { positions[j] + rules.thickness <= positions[i] }
    }
}

// Any part of the stretch that's wider than the gap between two layout studs has an upright in it.
pub spec fn keep_spacing(positions: [Int], from: Int, to: Int, rules: Rules) -> Bool {
  every left: Int, right: Int {
    if from <= left and right <= to and right - left > rules.spacing - rules.thickness {
      reach_into(positions, left, right, rules)
    }
  }
}

// At least one of the uprights is wholly or partly between left and right.
pub spec fn reach_into(positions: [Int], left: Int, right: Int, rules: Rules) -> Bool {
  any position in positions { left < position + rules.thickness and position < right }
}
