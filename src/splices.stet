// Chooses where a long plate's pieces meet. Each position is measured from the wall's left end.
import ./areas { Area }
import ./crew { Rules }
import ./elevations { Elevation }
import ./frames { Piece, Role }

// These two return a plate's splices from left to right, or none if a piece has nowhere to end.
pub fn in_bottom_plate(elevation: Elevation, pieces: [Piece], rules: Rules) -> List<Int>? {
  stock = rules.stock else return []
  places = centers(pieces, :cripple_below, elevation.length, stock.plate_lap)
  doorways = elevation.openings.map(opening => opening.area).filter(area => area.bottom == 0)
  lay_out(elevation.length, stock.longest_board(rules.lumber), places, doorways)
}

pub fn in_top_plate(length: Int, pieces: [Piece], beneath: [Int], rules: Rules) -> List<Int>? {
  stock = rules.stock else return []
  places = centers(pieces, :cripple_above, length, stock.plate_lap)
    .filter(place => is_clear_of(beneath, place, stock.plate_lap))
  lay_out(length, stock.longest_board(rules.lumber), places, [])
}

// Returns the centers of the studs, the kings and these cripples, but not within a lap of an end.
fn centers(pieces: [Piece], cripple: Role, length: Int, lap: Int) -> List<Int> {
  pieces
    .filter(piece => piece.role is :stud | :king or piece.role == cripple)
    .map(piece => piece.area.left + piece.area.width() / 2)
    .filter(center => lap <= center <= length - lap)
    .sorted()
}

fn is_clear_of(splices: [Int], place: Int, lap: Int) -> Bool {
  next = splices.partition_point(splice => splice <= place - lap)
  next == splices.size or splices[next] >= place + lap
}

// Lays boards from the left, and ends each as far along as it may.
fn lay_out(length: Int, board: Int, places: [Int], doorways: [Area]) -> List<Int>? {
  var splices = List<Int>(), start = 0
  while start + board < length {
    reach = start + board
    start = try (last_place(places, start, reach) else last_in_doorway(doorways, start, reach))
    splices.push(start)
  }

  splices
}

fn last_place(places: [Int], start: Int, reach: Int) -> Int? {
  place = try places[..places.partition_point(each => each <= reach)].last()
  if place > start { place } else { none }
}

fn last_in_doorway(doorways: [Area], start: Int, reach: Int) -> Int? {
  doorway = try doorways[..doorways.partition_point(each => each.left <= reach)].last()
  if doorway.right > start { min(doorway.right, reach) } else { none }
}
