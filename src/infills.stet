// Places everything that goes between a wall's plates.
//
// From left to right, a wall alternates between solid stretches and openings. A stretch has a
// full-height stud at each end, which is a king where it meets an opening's bay.
import ./areas { Area, overlap }
import ./bays
import ./carpentry {
  are_plain_boards, bay_right, ceiling_of, has_king, has_post, has_right_lumber, has_upright,
  is_clear_of_plates, is_filled, is_framed, is_framed_up_to, is_in_place, is_too_wide,
  is_within_limits, lie_apart, meets_lumber, stay_within, uprights_are_lumber,
}
import ./crew { Rules }
import ./elevations { Elevation }
import ./faults { Misfit }
import ./pieces { Piece, upright }
import ./studs

// A wall that has room for all its pieces. They haven't been compared with the stock yet.
pub type Infill {
  pub readonly elevation: read Elevation,
  pub readonly rules: read Rules,
  pub readonly inside: Area,  // the space between the plates
  pub readonly pieces: List<Piece>,
}
  claim is_within_limits(@elevation, @rules.limits)
  claim @inside.left == 0 and @inside.right == @elevation.length
  claim @rules.thickness == @inside.bottom < @inside.top == ceiling_of(@elevation, @rules)
  claim is_filled(@inside, @pieces, @elevation.openings, @rules)
  claim every piece in @pieces {
    has_right_lumber(piece, @elevation.openings, @rules) and is_in_place(piece, @elevation, @rules)
  }
  claim every opening in @elevation.openings { is_clear_of_plates(opening.area, @inside) }
  claim every opening in @elevation.openings {
    is_framed(opening.area, @pieces, @inside.top, @rules)
  }
  claim has_post(@pieces, 0, @inside.top, @rules)
    and has_post(@pieces, @inside.right - @rules.thickness, @inside.top, @rules)

pub fn Infill.into_pieces(take self) -> List<Piece> { @pieces }

pub fn fill(elevation: Elevation, rules: Rules) -> Infill {
  proved require is_within_limits(elevation, rules.limits)
  claim if succeeds { result.elevation == elevation and result.rules == rules }

  inside = Area {
    left: 0,
    right: elevation.length,
    bottom: rules.thickness,
    top: elevation.height - rules.top_plates * rules.thickness,
  }

  if inside.top <= inside.bottom { fail Misfit.no_room_between_plates }

  var pieces = List<Piece>(), edge = 0
  for index, opening in elevation.openings {
    invariant edge >= 0 and every done in elevation.openings[..index] {
      done.area.right <= edge and is_clear_of_plates(done.area, inside)
    }

    invariant is_filled(Area { ..inside, right: edge }, pieces, elevation.openings[..index], rules)
    invariant every piece in pieces { has_right_lumber(piece, elevation.openings, rules) }
    invariant every piece in pieces { is_in_place(piece, elevation, rules) }

    invariant index == 0 or has_post(pieces, 0, inside.top, rules)

    // The edge is the wall's left end, or else that of the last opening's bay.
    invariant if index == 0 {
      edge == 0
    } else {
      hole = elevation.openings[index - 1].area
      carpentry.header_rule(hole, rules) is some(rule) and edge == bay_right(hole, rule, rules)
    }

    invariant every done in elevation.openings[..index] {
      is_framed_up_to(edge, done.area, pieces, inside, rules)
    }

    header = rules.header_for(opening.area.width()) else fail Misfit.no_header(index)
    jacks_width = header.jacks * rules.thickness
    bay = Area {
      ..inside,
      left: opening.area.left - jacks_width,
      right: opening.area.right + jacks_width,
    }

    if not studs.has_room(edge, bay.left, rules) {
      fail Misfit.no_room_before(index, shortfall(bay.left - edge, rules))
    }

    pieces.append(solid_stretch(Area { ..inside, left: edge, right: bay.left }, inside, rules))

    // That stretch brought the king that the previous opening lacked.
    prove every done in elevation.openings[..index] {
      is_framed(done.area, pieces, inside.top, rules)
    }

    pieces.append(bays.frame_opening(index, opening.area, bay, header, rules))
    edge = bay.right

    // The proof is quicker with a step for this opening alone.
    prove is_framed_up_to(edge, opening.area, pieces, inside, rules)
  }

  if not studs.has_room(edge, inside.right, rules) {
    if elevation.openings.is_empty() { fail Misfit.no_room_for_end_studs }
    fail Misfit.no_room_after(elevation.openings.size - 1, shortfall(inside.right - edge, rules))
  }

  pieces.append(solid_stretch(Area { ..inside, left: edge }, inside, rules))

  // The last stretch brought the last opening's right king.
  prove elevation.openings.is_empty() or has_king(pieces, edge, inside.top, rules)
  prove every opening in elevation.openings {
    is_framed_up_to(edge, opening.area, pieces, inside, rules)
  }

  Infill { elevation, rules, inside, pieces }
}

// How much wider a stretch has to be, to fit exactly one stud or else two.
fn shortfall(width: Int, rules: Rules) -> Int {
  if width < rules.thickness { rules.thickness - width } else { 2 * rules.thickness - width }
}

fn solid_stretch(stretch: Area, inside: Area, rules: Rules) -> List<Piece> {
  require rules.thickness == stretch.bottom < stretch.top
  claim stay_within(result, stretch)
  claim are_plain_boards(result, rules) and lie_apart(result)

  claim every piece in result {
    area = piece.area
    meets_bay =
      inside.left < area.left == stretch.left or area.right == stretch.right < inside.right
    area.bottom == stretch.bottom
      and area.top == stretch.top
      and piece.role == if meets_bay { :king } else { :stud }
  }

  claim has_post(result, stretch.left, stretch.top, rules)
    and has_post(result, stretch.right - rules.thickness, stretch.top, rules)

  // An end that isn't the wall's meets an opening, and has its king.
  claim if inside.left < stretch.left {
    has_upright(result, :king, stretch.left, stretch.bottom, stretch.top)
  }

  claim if stretch.right < inside.right {
    has_upright(result, :king, stretch.right - rules.thickness, stretch.bottom, stretch.top)
  }

  // A space that's only partly in the stretch meets the stud at its end.
  claim every space: Area {
    if overlap(space, stretch) and is_too_wide(space, rules) { meets_lumber(space, result) }
  }

  positions = studs.including_ends(stretch.left, stretch.right, rules)
  pieces = positions.map(left => {
    is_king =
      inside.left < left == stretch.left or left + rules.thickness == stretch.right < inside.right
    upright(if is_king { :king } else { :stud }, left, stretch, rules)
  })

  prove every space: Area {
    if overlap(space, stretch) and is_too_wide(space, rules) { meets_lumber(space, pieces) }
  } by {
    uprights_are_lumber(pieces, positions, stretch, rules)
    prove if stretch.left <= space.left and space.right <= stretch.right {
      meets_lumber(Area { ..stretch, left: space.left, right: space.right }, pieces)
    }
  }

  pieces
}
