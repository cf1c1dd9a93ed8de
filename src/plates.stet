// Lays a wall's plates, in pieces that meet at their splices. Here `middle` is all that stands
// between the plates.
import ./areas { Area, overlap }
import ./carpentry {
  are_lapped, are_plain_boards, fit_stock, has_plate, is_whole_if_it_can_be, leave_no_gap,
  lie_apart, may_splice, meets_lumber, stand_across, stay_within,
}
import ./crew { Rules }
import ./elevations { Elevation }
import ./faults { ShortStock }
import ./pieces { Piece, Role, board }
import ./splices { in_bottom_plate, in_top_plate, start_of, suit_stock }

// The bottom plate runs across doorways, to hold the wall together until it stands.
pub fn bottom_plate(
  strip: Area,
  middle: [Piece],
  elevation: Elevation,
  rules: Rules,
) -> List<Piece> {
  require strip.right == elevation.length

  splices = in_bottom_plate(elevation, middle, rules) else fail ShortStock.for_bottom_plate
  plate(:bottom_plate, strip, splices, rules)
}

pub fn top_plates(region: Area, middle: [Piece], rules: Rules) -> List<Piece> {
  require 0 == region.left < region.right and region.height() == rules.top_plates * rules.thickness
  claim if succeeds {
    stay_within(result, region) and leave_no_gap(result, region, rules)
  }

  claim if succeeds { are_plain_boards(result, rules) and lie_apart(result) }
  claim if succeeds {
    every layer in 0..rules.top_plates {
      has_plate(result, :top_plate, region.right, region.bottom + layer * rules.thickness)
    }
  }

  claim if succeeds {
    every piece in result {
      piece.role == :top_plate and is_whole_if_it_can_be(piece.area, region.right, rules)
    }
  }

  claim if succeeds { fit_stock(result, rules) and are_lapped(result, rules) }

  claim if succeeds {
    every piece in result {
      piece.area.left == 0
        or may_splice(piece.area.left, :cripple_above, middle, region.right, rules)
    }
  }

  var pieces = List<Piece>(), bottom = region.bottom, splices = List<Int>()
  for layer in 0..rules.top_plates {
    invariant bottom == region.bottom + layer * rules.thickness
    invariant stay_within(pieces, Area { ..region, top: bottom }) and lie_apart(pieces)
    invariant leave_no_gap(pieces, Area { ..region, top: bottom }, rules)

    // The splices are those of the plate that was laid last.
    invariant every piece in pieces {
      if piece.area.top == bottom and piece.area.left > 0 { splices.has(piece.area.left) }
    }

    splices =
      in_top_plate(region.right, middle, splices, rules) else fail ShortStock.for_top_plate(layer)
    strip = Area { ..region, bottom, top: bottom + rules.thickness }
    pieces.append(plate(:top_plate, strip, splices, rules))
    bottom += rules.thickness
  }

  pieces
}

// Returns the pieces of one plate, which meet at these splices.
fn plate(role: Role, strip: Area, splices: [Int], rules: Rules) -> List<Piece> {
  require 0 == strip.left < strip.right and strip.height() == rules.thickness and role.is_plate()
  proved require suit_stock(splices, strip.right, rules)
  claim stay_within(result, strip) and stand_across(result, role, strip)
  claim are_plain_boards(result, rules) and lie_apart(result) and fit_stock(result, rules)
  claim has_plate(result, role, strip.right, strip.bottom)
  claim every space: Area {
    if space.left < space.right and overlap(space, strip) { meets_lumber(space, result) }
  }

  claim every piece in result {
    is_whole_if_it_can_be(piece.area, strip.right, rules)
      and (piece.area.left == 0 or splices.has(piece.area.left))
  }

  var pieces = List<Piece>(), left = strip.left
  for index, right in splices {
    invariant left == start_of(index, splices)
    invariant stay_within(pieces, Area { ..strip, right: left })
      and stand_across(pieces, role, strip)
    invariant are_plain_boards(pieces, rules) and lie_apart(pieces) and fit_stock(pieces, rules)

    pieces.push(board(role, Area { ..strip, left, right }, rules))
    left = right
  }

  pieces.push(board(role, Area { ..strip, left }, rules))
  pieces
}
