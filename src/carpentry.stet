// What the crew's rules ask of a frame's pieces, in terms for the claims on a Frame. None of this
// runs. It's kept apart from the code that places the pieces, so that one slip can't change both.
import ./areas { Area, is_within, overlap }
import ./crew { HeaderRule, Rules }
import ./elevations { Elevation, RoughOpening }
import ./pieces { Piece, Role }
import ./studs
import ./wall_limits { WallLimits }

pub spec fn is_within_limits(elevation: Elevation, limits: WallLimits) -> Bool {
  (if limits.longest_wall is some(longest) { elevation.length <= longest })
    and (if limits.lowest_wall is some(lowest) { lowest <= elevation.height })
    and (if limits.tallest_wall is some(tallest) { elevation.height <= tallest })
    and if limits.smallest_opening is some(smallest) {
      every opening in elevation.openings {
        area = opening.area
        area.right - area.left >= smallest and area.top - area.bottom >= smallest
      }
    }
}

pub spec fn is_on_wall(area: Area, elevation: Elevation) -> Bool {
  0 <= area.left < area.right <= elevation.length
    and 0 <= area.bottom < area.top <= elevation.height
}

// The centers of studs on either side of this space would be more than the spacing apart.
pub spec fn is_too_wide(space: Area, rules: Rules) -> Bool {
  space.right - space.left + rules.thickness > rules.spacing
}

pub spec fn meets_lumber(space: Area, pieces: [Piece]) -> Bool {
  any piece in pieces { overlap(piece.area, space) }
}

pub spec fn meets_opening(space: Area, openings: [RoughOpening]) -> Bool {
  any opening in openings { overlap(opening.area, space) }
}

pub spec fn stay_within(pieces: [Piece], region: Area) -> Bool {
  every piece in pieces { is_within(piece.area, region) }
}

pub spec fn lie_apart(pieces: [Piece]) -> Bool {
  every i in 0..pieces.size {
    every j in 0..i { not overlap(pieces[j].area, pieces[i].area) }
  }
}

pub spec fn stand_across(pieces: [Piece], role: Role, row: Area) -> Bool {
  every piece in pieces {
    piece.role == role and piece.area.bottom == row.bottom and piece.area.top == row.top
  }
}

pub spec fn leave_no_gap(pieces: [Piece], region: Area, rules: Rules) -> Bool {
  every space: Area {
    if is_within(space, region) and is_too_wide(space, rules) { meets_lumber(space, pieces) }
  }
}

pub spec fn is_clear_of_plates(hole: Area, inside: Area) -> Bool {
  hole.top <= inside.top and (hole.bottom <= 0 or inside.bottom <= hole.bottom)
}

pub spec fn is_filled(
  region: Area,
  pieces: [Piece],
  openings: [RoughOpening],
  rules: Rules,
) -> Bool {
  stay_within(pieces, region)
    and lie_apart(pieces)
    and every piece in pieces { not meets_opening(piece.area, openings) }
    and every space: Area {
      if is_within(space, region) and is_too_wide(space, rules) {
        meets_lumber(space, pieces) or meets_opening(space, openings)
      }
    }
}

// A header is the one for its opening. Anything else is a single board of the crew's lumber.
pub spec fn has_right_lumber(piece: Piece, openings: [RoughOpening], rules: Rules) -> Bool {
  is_plain_board(piece, rules) or any opening in openings {
    header_rule(opening.area, rules) is some(header)
      and is_header(piece, opening.area, header, rules)
  }
}

pub spec fn is_plain_board(piece: Piece, rules: Rules) -> Bool {
  area = piece.area
  piece.lumber == rules.lumber and piece.plies == 1 and match piece.role {
    :stud | :king | :jack | :cripple_above | :cripple_below =>
      area.right - area.left == rules.thickness
    :bottom_plate | :top_plate | :sill => area.top - area.bottom == rules.thickness
    :header => false
  }
}

pub spec fn are_plain_boards(pieces: [Piece], rules: Rules) -> Bool {
  every piece in pieces { is_plain_board(piece, rules) }
}

// The claims on header_for say which rule this is.
pub spec fn header_rule(hole: Area, rules: Rules) -> HeaderRule? {
  if 0 <= hole.left <= hole.right { rules.header_for(hole.right - hole.left) } else { none }
}

// An opening's bay is the space between its kings, which is wider by the jacks on each side.
pub spec fn bay_left(hole: Area, header: HeaderRule, rules: Rules) -> Int {
  hole.left - header.jacks * rules.thickness
}

pub spec fn bay_right(hole: Area, header: HeaderRule, rules: Rules) -> Int {
  hole.right + header.jacks * rules.thickness
}

// A header sits straight on its opening, and spans the bay.
pub spec fn is_header(piece: Piece, hole: Area, header: HeaderRule, rules: Rules) -> Bool {
  piece.role == :header
    and piece.lumber == header.lumber
    and piece.plies == header.plies
    and piece.area.left == bay_left(hole, header, rules)
    and piece.area.right == bay_right(hole, header, rules)
    and piece.area.bottom == hole.top
    and piece.area.top == hole.top + header.depth
}

// The underside of the top plates.
pub spec fn ceiling_of(elevation: Elevation, rules: Rules) -> Int {
  elevation.height - rules.top_plates * rules.thickness
}

pub spec fn has_plates(pieces: [Piece], elevation: Elevation, rules: Rules) -> Bool {
  has_plate(pieces, :bottom_plate, elevation.length, 0) and every layer in 0..rules.top_plates {
    bottom = ceiling_of(elevation, rules) + layer * rules.thickness
    has_plate(pieces, :top_plate, elevation.length, bottom)
  }
}

// Each sixteenth of the wall's length has a piece of the plate that lies at this height.
pub spec fn has_plate(pieces: [Piece], role: Role, length: Int, bottom: Int) -> Bool {
  every at in 0..length { has_plate_at(pieces, role, at, bottom) }
}

pub spec fn has_plate_at(pieces: [Piece], role: Role, at: Int, bottom: Int) -> Bool {
  any piece in pieces {
    piece.role == role and piece.area.bottom == bottom and piece.area.left <= at < piece.area.right
  }
}

// Without any stock in the rules, boards come in every length.
pub spec fn has_long_enough(rules: Rules, lumber: Str, length: Int) -> Bool {
  if rules.stock is some(stock) {
    stock.boards.get(lumber) is some(boards) and any board in boards { length <= board }
  }
}

pub spec fn fit_stock(pieces: [Piece], rules: Rules) -> Bool {
  every piece in pieces {
    area = piece.area
    length = if piece.role.is_upright { area.top - area.bottom } else { area.right - area.left }
    has_long_enough(rules, piece.lumber, length)
  }
}

// A plate is in one piece if there's a board as long as the wall.
pub spec fn is_whole_if_it_can_be(area: Area, length: Int, rules: Rules) -> Bool {
  if has_long_enough(rules, rules.lumber, length) { area.left == 0 and area.right == length }
}

// Each piece of a plate begins at the wall's left end or at a splice that has something to hold it.
pub spec fn starts_soundly(
  piece: Piece,
  pieces: [Piece],
  elevation: Elevation,
  rules: Rules,
) -> Bool {
  at = piece.area.left
  at == 0 or match piece.role {
    :bottom_plate => may_splice(at, :cripple_below, pieces, elevation.length, rules)
      or is_in_doorway(at, elevation)
    :top_plate => may_splice(at, :cripple_above, pieces, elevation.length, rules)
    else => true
  }
}

// The place is a lap from both ends, at the center of a stud, a king or this kind of cripple.
pub spec fn may_splice(at: Int, cripple: Role, pieces: [Piece], length: Int, rules: Rules) -> Bool {
  rules.stock is some(stock)
    and stock.plate_lap <= at <= length - stock.plate_lap
    and any piece in pieces {
      (piece.role is :stud | :king or piece.role == cripple) and is_center(at, piece.area)
    }
}

// As much lies to the right as to the left, or else one sixteenth more.
pub spec fn is_center(at: Int, area: Area) -> Bool {
  0 <= (area.right - at) - (at - area.left) <= 1
}

pub spec fn is_in_doorway(at: Int, elevation: Elevation) -> Bool {
  any opening in elevation.openings {
    opening.area.bottom == 0 and opening.area.left <= at <= opening.area.right
  }
}

// Where one top plate lies on another, their splices are at least a lap apart.
pub spec fn are_lapped(pieces: [Piece], rules: Rules) -> Bool {
  every lower in pieces {
    every upper in pieces {
      if follows_top_splice(lower)
          and follows_top_splice(upper)
          and lower.area.top == upper.area.bottom {
        are_a_lap_apart(lower.area.left, upper.area.left, rules)
      }
    }
  }
}

spec fn follows_top_splice(piece: Piece) -> Bool {
  piece.role == :top_plate and piece.area.left > 0
}

pub spec fn are_a_lap_apart(a: Int, b: Int, rules: Rules) -> Bool {
  rules.stock is some(stock) and (a - b >= stock.plate_lap or b - a >= stock.plate_lap)
}

// A full-height stud stands at this position. It may also be an opening's king.
pub spec fn has_post(pieces: [Piece], left: Int, ceiling: Int, rules: Rules) -> Bool {
  has_upright(pieces, :stud, left, rules.thickness, ceiling)
    or has_king(pieces, left, ceiling, rules)
}

// The opening has all that the rule for its width calls for, with a king on each side.
pub spec fn is_framed(hole: Area, pieces: [Piece], ceiling: Int, rules: Rules) -> Bool {
  header_rule(hole, rules) is some(header)
    and has_bay(pieces, hole, header, rules)
    and has_king(pieces, bay_left(hole, header, rules) - rules.thickness, ceiling, rules)
    and has_king(pieces, bay_right(hole, header, rules), ceiling, rules)
}

// The opening is framed, apart from a right king at the edge, which comes with the next stretch.
pub spec fn is_framed_up_to(
  edge: Int,
  hole: Area,
  pieces: [Piece],
  inside: Area,
  rules: Rules,
) -> Bool {
  header_rule(hole, rules) is some(header)
    and has_bay(pieces, hole, header, rules)
    and has_king(pieces, bay_left(hole, header, rules) - rules.thickness, inside.top, rules)
    and (bay_right(hole, header, rules) == edge > 0
      or has_king(pieces, bay_right(hole, header, rules), inside.top, rules))
}

pub spec fn has_king(pieces: [Piece], left: Int, ceiling: Int, rules: Rules) -> Bool {
  has_upright(pieces, :king, left, rules.thickness, ceiling)
}

// Between the kings are the jacks, the header, and a sill if the opening is above the floor.
pub spec fn has_bay(pieces: [Piece], hole: Area, header: HeaderRule, rules: Rules) -> Bool {
  has_jacks(pieces, bay_left(hole, header, rules), header.jacks, hole.top, rules)
    and has_jacks(pieces, hole.right, header.jacks, hole.top, rules)
    and (any piece in pieces { is_header(piece, hole, header, rules) })
    and (if hole.bottom > 0 { has_sill(pieces, hole.left, hole.right, hole.bottom, rules) })
}

// The jacks stand side by side on the bottom plate.
pub spec fn has_jacks(pieces: [Piece], left: Int, count: Int, top: Int, rules: Rules) -> Bool {
  every number in 0..count {
    has_upright(pieces, :jack, left + number * rules.thickness, rules.thickness, top)
  }
}

// The sill has a cripple under each end, unless it lies on the bottom plate.
pub spec fn has_sill(pieces: [Piece], left: Int, right: Int, top: Int, rules: Rules) -> Bool {
  thickness = rules.thickness
  underside = top - thickness
  has_level(pieces, :sill, left, right, underside)
    and if underside != thickness {
      has_upright(pieces, :cripple_below, left, thickness, underside)
        and has_upright(pieces, :cripple_below, right - thickness, thickness, underside)
    }
}

pub spec fn has_upright(pieces: [Piece], role: Role, left: Int, bottom: Int, top: Int) -> Bool {
  any piece in pieces {
    area = piece.area
    piece.role == role and area.left == left and area.bottom == bottom and area.top == top
  }
}

pub spec fn has_level(pieces: [Piece], role: Role, left: Int, right: Int, bottom: Int) -> Bool {
  any piece in pieces {
    area = piece.area
    piece.role == role and area.left == left and area.right == right and area.bottom == bottom
  }
}

// The piece is where its role belongs, and reaches from what it stands on to what it holds up.
pub spec fn is_in_place(piece: Piece, elevation: Elevation, rules: Rules) -> Bool {
  area = piece.area
  ceiling = ceiling_of(elevation, rules)
  is_plate_length = is_whole_if_it_can_be(area, elevation.length, rules)
  is_full_height = area.bottom == rules.thickness and area.top == ceiling
  match piece.role {
    :bottom_plate => is_plate_length and area.bottom == 0
    :top_plate => is_plate_length and area.bottom >= ceiling
    :stud => is_full_height
    :king => is_full_height and any opening in elevation.openings {
      header_rule(opening.area, rules) is some(header)
        and (area.right == bay_left(opening.area, header, rules)
          or area.left == bay_right(opening.area, header, rules))
    }
    else => any opening in elevation.openings {
      header_rule(opening.area, rules) is some(header)
        and is_in_bay(piece, opening.area, header, ceiling, rules)
    }
  }
}

pub spec fn is_in_bay(
  piece: Piece,
  hole: Area,
  header: HeaderRule,
  ceiling: Int,
  rules: Rules,
) -> Bool {
  area = piece.area
  is_on_plate = area.bottom == rules.thickness
  bay_left(hole, header, rules) <= area.left
    and area.right <= bay_right(hole, header, rules)
    and match piece.role {
      :jack => is_on_plate and area.top == hole.top
      :header => is_header(piece, hole, header, rules)
      :sill => area.left == hole.left and area.right == hole.right and area.top == hole.bottom
      :cripple_above => area.bottom == hole.top + header.depth and area.top == ceiling
      :cripple_below => is_on_plate and area.top == hole.bottom - rules.thickness
      :bottom_plate | :top_plate | :stud | :king => false
    }
}

// More pieces on either side don't undo an opening's frame.
pub proof fn stays_framed(
  hole: Area,
  first: [Piece],
  middle: [Piece],
  last: [Piece],
  ceiling: Int,
  rules: Rules,
) {
  require is_framed(hole, middle, ceiling, rules)
  claim is_framed(hole, first + middle + last, ceiling, rules)
}

// Uprights whose positions keep to the spacing leave no gap in their row.
pub proof fn uprights_are_lumber(pieces: [Piece], positions: [Int], row: Area, rules: Rules) {
  require pieces.size == positions.size
  require every i, left in positions {
    area = pieces[i].area
    area.left == left
      and area.right == left + rules.thickness
      and area.bottom == row.bottom
      and area.top == row.top
  }

  require studs.keep_spacing(positions, row.left, row.right, rules)
  claim leave_no_gap(pieces, row, rules)

  prove every space: Area {
    if is_within(space, row) and is_too_wide(space, rules) { meets_lumber(space, pieces) }
  } by {
    prove studs.reach_into(positions, space.left, space.right, rules)
  }
}
