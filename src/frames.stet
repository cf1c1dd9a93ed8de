// A wall's whole frame, and all that's proved of one. carpentry.stet defines the claims' terms.
import ./areas { Area, overlap }
import ./carpentry {
  are_lapped, ceiling_of, fit_stock, has_plates, has_post, has_right_lumber, is_framed, is_in_place,
  is_on_wall, is_too_wide, is_within_limits, lie_apart, meets_lumber, meets_opening, starts_soundly,
  stays_framed,
}
import ./crew { Rules }
import ./elevations { Elevation }
import ./faults { ShortStock }
import ./infills { Infill }
import ./pieces { Piece }
import ./plates

pub type Frame {
  pub readonly elevation: Elevation,
  pub readonly rules: Rules,
  pub readonly pieces: List<Piece>,
}
  // The wall and its openings are within the crew's limits.
  claim is_within_limits(@elevation, @rules.limits)
  // Nothing passes through an opening, apart from the bottom plate across a doorway.
  claim every piece in @pieces {
    every opening in @elevation.openings {
      if overlap(piece.area, opening.area) {
        piece.role == :bottom_plate and opening.area.bottom == 0
      }
    }
  }
  // At any height, a space that's too wide for the crew's spacing runs into lumber or an opening.
  claim every space: Area {
    if is_on_wall(space, @elevation) and is_too_wide(space, @rules) {
      meets_lumber(space, @pieces) or meets_opening(space, @elevation.openings)
    }
  }
  // Every piece has a length, and none sticks out of the wall.
  claim every piece in @pieces { is_on_wall(piece.area, @elevation) }
  // Every piece has the lumber, the plies and the thickness or depth that the rules give it.
  claim every piece in @pieces { has_right_lumber(piece, @elevation.openings, @rules) }
  // No two pieces overlap, so none is there twice.
  claim lie_apart(@pieces)
  // The plates are all there, and each opening has its kings, jacks, header and sill.
  claim has_plates(@pieces, @elevation, @rules)
  claim every opening in @elevation.openings {
    is_framed(opening.area, @pieces, ceiling_of(@elevation, @rules), @rules)
  }
  // A full-height stud closes each end of the wall.
  claim has_post(@pieces, 0, ceiling_of(@elevation, @rules), @rules)
    and has_post(
      @pieces,
      @elevation.length - @rules.thickness,
      ceiling_of(@elevation, @rules),
      @rules,
    )
  // Every piece is where its role belongs, and is neither too long nor too short for that place.
  claim every piece in @pieces { is_in_place(piece, @elevation, @rules) }
  // Every piece can be cut from a board in stock.
  claim fit_stock(@pieces, @rules)
  // Every splice is centered on an upright, or is sawn out with a doorway.
  claim every piece in @pieces { starts_soundly(piece, @pieces, @elevation, @rules) }
  // Splices in neighboring top plates are at least a lap apart.
  claim are_lapped(@pieces, @rules)

// Completes a wall with its plates. This only fails if the stock is too short.
pub fn frame(take infill: Infill) -> Frame {
  claim if succeeds {
    result.elevation == old infill.elevation and result.rules == old infill.rules
  }

  Infill { elevation, rules, inside, .. } = infill
  middle = infill.into_pieces()
  check_lengths(middle, rules)

  below = Area { ..inside, bottom: 0, top: inside.bottom }
  above = Area { ..inside, bottom: inside.top, top: elevation.height }
  bottom = plates.bottom_plate(below, middle, elevation, rules)
  top = plates.top_plates(above, middle, rules)
  prove every space: Area {
    if is_on_wall(space, elevation) and is_too_wide(space, rules) {
      meets_lumber(space, bottom + middle + top) or meets_opening(space, elevation.openings)
    }
  } by {
    prove if space.top > inside.top {
      meets_lumber(Area { ..space, bottom: max(space.bottom, inside.top) }, top)
    }
  }

  // Without this step, the proof takes a long search.
  prove every opening in elevation.openings {
    is_framed(opening.area, bottom + middle + top, inside.top, rules)
  } by {
    stays_framed(opening.area, bottom, middle, top, inside.top, rules)
  }

  Frame { elevation, rules, pieces: bottom + middle + top }
}

// Fails with the piece that a cut list would have first, of those that are too long.
fn check_lengths(pieces: [Piece], rules: Rules) {
  claim if succeeds { fit_stock(pieces, rules) }

  stock = rules.stock else return
  too_long = pieces.filter(piece => not stock.can_supply(piece.lumber, piece.length()))
  if too_long.min_by(piece => (Int(piece.role), -piece.length())) is some(first) {
    fail ShortStock.for_piece(first)
  }
}
