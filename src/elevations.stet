// Resolves a wall's chained measurements into an elevation: its face, with each opening in place.
import ./areas { Area }
import ./codes { Kind, Opening, Wall }
import ./lengths { Extent, in_inches }

pub data RoughOpening { kind: Kind, area: Area }

pub type Elevation {
  pub readonly length: Extent,
  pub readonly height: Extent,
  pub readonly openings: List<RoughOpening>,
}
  claim every opening in @openings {
    0 <= opening.area.left < opening.area.right <= @length
      and 0 <= opening.area.bottom < opening.area.top <= @height
  }
  claim every i in 0..@openings.size {
    every j in 0..i { @openings[j].area.right <= @openings[i].area.left }
  }

// Where one measurement puts an opening's left edge.
pub data Reading { letter: Char, distance: Int, left: Int }

// Each index is an opening's.
pub type Problem =
  | disagreement(index: Int, first: Reading, second: Reading)
  | past_left_end(index: Int, excess: Int)
  | past_right_end(index: Int, excess: Int)
  | past_top(index: Int, excess: Int)
  | before_previous(index: Int, left: Int, previous_right: Int)
  | no_previous
  | edges_between_sixteenths(index: Int)
  | unlocated(index: Int)

pub fn resolve(wall: Wall) -> Elevation {
  // Every measurement is true of the result, so a wall whose measurements can't all be true fails.
  claim if succeeds { is_described_by(result, wall) and is_located(wall) }

  // If they can all be true, and they place every opening, this finds the one way that they are.
  claim every drawn: Elevation {
    if is_described_by(drawn, wall) and is_located(wall) { succeeds and result == drawn }
  }

  var openings = List<RoughOpening>()
  edges = left_edges(wall)
  for index, left in edges {
    invariant openings.size == index
    invariant every i, placed in openings {
      is_at(placed, wall.openings[i], edges[i]) and placed.area.top <= wall.height
    }

    opening = wall.openings[index]
    area = Area {
      left,
      right: left + opening.width,
      bottom: opening.sill,
      top: opening.sill + opening.height,
    }

    if area.top > wall.height { fail Problem.past_top(index, area.top - wall.height) }
    if openings.last() is some(previous) and left < previous.area.right {
      fail Problem.before_previous(index, left, previous.area.right)
    }

    openings.push(RoughOpening { kind: opening.kind, area })
  }

  Elevation { length: wall.length, height: wall.height, openings }
}

pub spec fn is_described_by(elevation: Elevation, wall: Wall) -> Bool {
  elevation.length == wall.length
    and elevation.height == wall.height
    and elevation.openings.size == wall.openings.size
    and every i, opening in wall.openings {
      area = elevation.openings[i].area
      elevation.openings[i].kind == opening.kind
        and area.right - area.left == opening.width
        and area.top - area.bottom == opening.height
        and area.bottom == opening.sill
        and (if opening.from_left is some(distance) { area.left == distance })
        and (if opening.center is some(distance) { distance - area.left == area.right - distance })
        and (if opening.from_right is some(distance) { wall.length - area.right == distance })
        and (if opening.from_previous is some(distance) {
          i > 0 and area.left - elevation.openings[i - 1].area.right == distance
        })
    }
}

// The opening has an L, a C or an R, or P measurements lead to it from one that does.
spec fn is_tied(wall: Wall, index: Int) -> Bool {
  wall.openings.get(index) is some(opening)
    and (opening.from_left is not none
      or opening.center is not none
      or opening.from_right is not none
      or (opening.from_previous is not none and index > 0 and is_tied(wall, index - 1)))
}

// Every chain is tied by the time that it ends.
spec fn is_located(wall: Wall) -> Bool {
  every i in 0..wall.openings.size {
    is_tied(wall, i) or wall.openings.get(i + 1)?.from_previous is not none
  }
}

// Swapping any Cs for the matching Ls changes neither whether a wall resolves, nor its elevation.
pub proof fn center_is_like_left(by_center: Wall, by_left: Wall) {
  require has_lefts_for_centers(by_left, by_center)

  claim if resolve(by_center) returns found { resolve(by_left) returns other and other == found }
  claim if resolve(by_left) returns found { resolve(by_center) returns other and other == found }
}

// The walls are the same, but some openings have the matching L in place of a C.
pub spec fn has_lefts_for_centers(by_left: Wall, by_center: Wall) -> Bool {
  by_left.length == by_center.length
    and by_left.height == by_center.height
    and by_left.openings.size == by_center.openings.size
    and every i, opening in by_center.openings {
      other = by_left.openings[i]
      other == opening
        or (opening.center is some(center)
          and other.from_left is some(left)
          and 2 * left + opening.width == 2 * center
          and opening == Opening { ..other, from_left: none, center }
          and other.center is none)
    }
}

spec fn is_at(placed: RoughOpening, opening: Opening, left: Int) -> Bool {
  placed.kind == opening.kind
    and placed.area.left == left
    and placed.area.right == left + opening.width
    and placed.area.bottom == opening.sill
    and placed.area.top == opening.sill + opening.height
}

// The opening is between the wall's ends, and its L, its C and its R are true.
spec fn suits_ends(wall: Wall, opening: Opening, left: Int) -> Bool {
  0 <= left <= wall.length - opening.width
    and (if opening.from_left is some(distance) { left == distance })
    and (if opening.center is some(distance) { 2 * left + opening.width == 2 * distance })
    and (if opening.from_right is some(distance) { left + opening.width + distance == wall.length })
}

// A known edge suits the opening's L, C and R, and has been carried along its P.
spec fn is_followed(wall: Wall, known: [Int?], index: Int) -> Bool {
  (if known[index] is some(left) { suits_ends(wall, wall.openings[index], left) })
    and (if wall.openings[index].from_previous is some(gap) {
      index > 0
        and if known[index - 1] is some(start) {
          known[index] is some(left) and left == start + wall.openings[index - 1].width + gap
        }
    })
}

spec fn is_linked(wall: Wall, edges: [Int], index: Int) -> Bool {
  if wall.openings[index].from_previous is some(gap) {
    index > 0 and edges[index] == edges[index - 1] + wall.openings[index - 1].width + gap
  }
}

// Follows each chain of P measurements forward from its first L, C or R, and then back to its
// start.
fn left_edges(wall: Wall) -> List<Int> {
  claim if succeeds {
    result.size == wall.openings.size
      and every i, left in result { suits_ends(wall, wall.openings[i], left) }
      and every i in 0..result.size { is_linked(wall, result, i) }
  }

  claim if succeeds { is_located(wall) }
  claim every drawn: Elevation {
    if is_described_by(drawn, wall) and is_located(wall) {
      succeeds and every i, left in result { left == drawn.openings[i].area.left }
    }
  }

  var known = List<Int?>()
  for index in 0..wall.openings.size {
    invariant known.size == index and every i in 0..index { is_followed(wall, known, i) }
    invariant every i in 0..index { (known[i] is not none) == is_tied(wall, i) }
    invariant every drawn: Elevation {
      if is_described_by(drawn, wall) {
        every i in 0..index {
          if known[i] is some(left) { left == drawn.openings[i].area.left }
        }
      }
    }

    known.push(agreed_left_edge(wall, index, if index == 0 { none } else { known[index - 1] }))
  }

  var edges = List.filled(known.size, 0)
  for index in reverse 0..known.size {
    invariant every i in index..known.size { suits_ends(wall, wall.openings[i], edges[i]) }
    invariant every i in index..known.size {
      if known[i] is some(left) { edges[i] == left }
    }

    // Every P to the right of here is already true.
    invariant every i in index + 1..known.size { is_linked(wall, edges, i) }
    invariant every i in index..known.size {
      is_tied(wall, i) or wall.openings.get(i + 1)?.from_previous is not none
    }

    invariant every drawn: Elevation {
      if is_described_by(drawn, wall) {
        every i in index..known.size { edges[i] == drawn.openings[i].area.left }
      }
    }

    if known[index] is some(left) {
      edges[index] = left
    } else {
      gap = wall.openings.get(index + 1)?.from_previous else fail Problem.unlocated(index)
      edges[index] = edges[index + 1] - gap - wall.openings[index].width
      check_between_ends(wall, index, edges[index])
    }
  }

  edges
}

// Returns none if nothing so far locates the opening.
fn agreed_left_edge(wall: Wall, index: Int, previous_left: Int?) -> Int? {
  opening = wall.openings[index]
  var readings = List<Reading>()
  if opening.from_left is some(distance) {
    readings.push(Reading { letter: 'L', distance, left: distance })
  }

  if opening.center is some(distance) {
    // Half of an odd width would have to be rounded.
    if opening.width % 2 != 0 { fail Problem.edges_between_sixteenths(index) }
    readings.push(Reading { letter: 'C', distance, left: distance - opening.width / 2 })
  }

  if opening.from_previous is some(distance) {
    if index == 0 { fail Problem.no_previous }
    if previous_left is some(start) {
      left = start + wall.openings[index - 1].width + distance
      readings.push(Reading { letter: 'P', distance, left })
    }
  }

  if opening.from_right is some(distance) {
    readings.push(Reading { letter: 'R', distance, left: wall.length - distance - opening.width })
  }

  first = try readings.first()
  if readings.first_where(reading => reading.left != first.left) is some(second) {
    fail Problem.disagreement(index, first, second)
  }

  check_between_ends(wall, index, first.left)
  first.left
}

// Each link of a chain is checked as it's found, so that a long chain can't overflow.
fn check_between_ends(wall: Wall, index: Int, left: Int) {
  right = left + wall.openings[index].width
  if left < 0 { fail Problem.past_left_end(index, -left) }
  if right > wall.length { fail Problem.past_right_end(index, right - wall.length) }
}

pub fn Problem.explanation(self, wall: Wall) -> Text {
  match self {
    :disagreement(index, first, second) => "the measurements of {wall.opening_name(index)} "
      + "disagree by {in_inches((first.left - second.left).abs())}: "
      + "{first.description()}, but {second.description()}"
    :past_left_end(index, excess) =>
      "{wall.opening_name(index)} runs {in_inches(excess)} past the wall's left end"
    :past_right_end(index, excess) =>
      "{wall.opening_name(index)} runs {in_inches(excess)} past the wall's right end"
    :past_top(index, excess) =>
      "{wall.opening_name(index)} runs {in_inches(excess)} past the wall's top"
    :before_previous(index, left, previous_right) =>
      "{wall.opening_name(index)} starts at {in_inches(left)}, but it's listed after "
        + "{wall.opening_name(index - 1)}, which ends at {in_inches(previous_right)}"
    :no_previous => "{wall.opening_name(0)} has a P measurement, but no opening comes before it"
    :edges_between_sixteenths(index) =>
      "{wall.opening_name(index)} is {in_inches(wall.openings[index].width)} wide, so a C puts its "
        + "edges between sixteenths of an inch, and it needs an L or an R instead"
    :unlocated(index) => "nothing ties {wall.opening_name(index)} to an end of the wall, "
      + "so it needs an L, a C or an R"
  }
}

fn Reading.description(self) -> Text {
  place = if @left < 0 { "{in_inches(-@left)} outside the wall" } else { "at {in_inches(@left)}" }
  "{@letter}{in_inches(@distance)} puts its left edge {place}"
}
