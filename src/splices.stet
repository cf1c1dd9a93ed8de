// Chooses where a long plate's pieces meet. Each position is measured from the wall's left end.
import ./areas { Area }
import ./carpentry { are_a_lap_apart, has_long_enough, is_center, is_in_doorway, may_splice }
import ./crew { Rules }
import ./elevations { Elevation }
import ./lengths { Extent }
import ./pieces { Piece, Role }

// These two return a plate's splices from left to right, or none if a piece has nowhere to end.
pub fn in_bottom_plate(elevation: Elevation, pieces: [Piece], rules: Rules) -> List<Int>? {
  claim if result is some(splices) { suit_stock(splices, elevation.length, rules) }
  claim if result is some(splices) {
    every at in splices {
      may_splice(at, :cripple_below, pieces, elevation.length, rules)
        or is_in_doorway(at, elevation)
    }
  }

  stock = rules.stock else return []
  places = centers(pieces, :cripple_below, elevation.length, stock.plate_lap)
  doorways = elevation.openings.map(opening => opening.area).filter(area => area.bottom == 0)
  lay_out(elevation.length, stock.longest_board(rules.lumber), places, doorways)
}

pub fn in_top_plate(length: Int, pieces: [Piece], beneath: [Int], rules: Rules) -> List<Int>? {
  proved require divide(beneath, length)
  claim if result is some(splices) { suit_stock(splices, length, rules) }
  claim if result is some(splices) {
    every at in splices {
      may_splice(at, :cripple_above, pieces, length, rules)
        and every other in beneath { are_a_lap_apart(other, at, rules) }
    }
  }

  stock = rules.stock else return []
  places = centers(pieces, :cripple_above, length, stock.plate_lap)
    .filter(place => is_clear_of(beneath, place, stock.plate_lap))
  lay_out(length, stock.longest_board(rules.lumber), places, [])
}

// The splices are in order, and leave no piece empty.
pub spec fn divide(splices: [Int], length: Int) -> Bool {
  every at in splices { 0 < at < length } and every i in 0..splices.size {
    every j in 0..i { splices[j] < splices[i] }
  }
}

// There's a board for each piece, and there's no splice if one board would do.
pub spec fn suit_stock(splices: [Int], length: Int, rules: Rules) -> Bool {
  divide(splices, length)
    and every i, at in splices {
      has_long_enough(rules, rules.lumber, at - start_of(i, splices))
    }
    and has_long_enough(rules, rules.lumber, length - start_of(splices.size, splices))
    and (splices.is_empty() or not has_long_enough(rules, rules.lumber, length))
}

pub spec fn start_of(piece_index: Int, splices: [Int]) -> Int {
  splices.get(piece_index - 1) else 0
}

// Returns the centers of the studs, the kings and these cripples, but not within a lap of an end.
fn centers(pieces: [Piece], cripple: Role, length: Int, lap: Int) -> List<Int> {
  claim every at in result {
    lap <= at <= length - lap and any piece in pieces {
      (piece.role is :stud | :king or piece.role == cripple) and is_center(at, piece.area)
    }
  }

  pieces
    .filter(piece => piece.role is :stud | :king or piece.role == cripple)
    .map(piece => piece.area.left + piece.area.width().floor_div(2))
    .filter(center => lap <= center <= length - lap)
    .sorted()
}

fn is_clear_of(splices: [Int], place: Int, lap: Int) -> Bool {
  proved require splices.is_sorted()
  claim if result {
    every splice in splices { splice <= place - lap or splice >= place + lap }
  }

  next = splices.partition_point(splice => splice <= place - lap)
  next == splices.size or splices[next] >= place + lap
}

// Lays boards from the left, and ends each as far along as it may. Both lists go from left to
// right.
fn lay_out(length: Int, board: Extent, places: [Int], doorways: [Area]) -> List<Int>? {
  proved require every doorway in doorways { doorway.left <= doorway.right }
  claim if result is some(found) {
    divide(found, length)
      and every i, at in found { at - start_of(i, found) <= board }
      and length - start_of(found.size, found) <= board
      and (found.is_empty() or board < length)
      and every at in found { is_among(at, places, doorways) }
  }

  var splices = List<Int>(), start = 0
  while start + board < length {
    invariant 0 <= start == start_of(splices.size, splices) and divide(splices, length)

    reach = start + board
    start = try (last_place(places, start, reach) else last_in_doorway(doorways, start, reach))
    splices.push(start)
  }

  splices
}

spec fn is_among(at: Int, places: [Int], doorways: [Area]) -> Bool {
  places.has(at) or any doorway in doorways { doorway.left <= at <= doorway.right }
}

fn last_place(places: [Int], start: Int, reach: Int) -> Int? {
  place = try places[..places.partition_point(each => each <= reach)].last()
  if place > start { place } else { none }
}

fn last_in_doorway(doorways: [Area], start: Int, reach: Int) -> Int? {
  doorway = try doorways[..doorways.partition_point(each => each.left <= reach)].last()
  if doorway.right > start { min(doorway.right, reach) } else { none }
}
