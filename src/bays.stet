// Frames one opening. Its bay is the space between its two kings, and has the jacks that carry a
// header, a sill, and short studs called cripples.
import ./areas { Area, is_within, overlap }
import ./carpentry {
  are_plain_boards, has_bay, has_sill, has_upright, is_clear_of_plates, is_header, is_in_bay,
  is_plain_board, is_too_wide, leave_no_gap, lie_apart, meets_lumber, stand_across, stay_within,
  uprights_are_lumber,
}
import ./crew { HeaderRule, Rules }
import ./faults { Misfit }
import ./pieces { Piece, board, upright }
import ./rule_values { Count }
import ./studs

// Fills the bay, apart from the hole itself.
pub fn frame_opening(
  index: Int,
  hole: Area,
  bay: Area,
  header: HeaderRule,
  rules: Rules,
) -> List<Piece> {
  require bay.bottom == rules.thickness and hole.left < hole.right and hole.bottom < hole.top
  require hole.left - bay.left == header.jacks * rules.thickness == bay.right - hole.right
  claim if succeeds {
    stay_within(result, bay)
      and lie_apart(result)
      and is_clear_of_plates(hole, bay)
      and not meets_lumber(hole, result)
      and every space: Area {
        if is_within(space, bay) and is_too_wide(space, rules) {
          meets_lumber(space, result) or overlap(space, hole)
        }
      }
  }

  claim if succeeds {
    every piece in result {
      is_plain_board(piece, rules) or is_header(piece, hole, header, rules)
    }
  }

  claim if succeeds { has_bay(result, hole, header, rules) }
  claim if succeeds {
    every piece in result { is_in_bay(piece, hole, header, bay.top, rules) }
  }

  if hole.top <= bay.bottom { fail Misfit.too_low_for_jacks(index) }
  beam = Area { ..bay, bottom: hole.top, top: hole.top + header.depth }
  if beam.top > bay.top { fail Misfit.no_room_for_header(index, beam.top - bay.top) }

  var pieces = jacks(Area { ..bay, right: hole.left, top: hole.top }, header.jacks, rules)
  pieces.append(jacks(Area { ..bay, left: hole.right, top: hole.top }, header.jacks, rules))
  pieces.push(Piece { role: :header, area: beam, lumber: header.lumber, plies: header.plies })
  pieces.append(above_header(Area { ..bay, bottom: beam.top }, rules))
  if hole.bottom > 0 {
    pieces.append(below_window(index, Area { ..hole, bottom: bay.bottom, top: hole.bottom }, rules))
  }

  pieces
}

fn jacks(space: Area, count: Count, rules: Rules) -> List<Piece> {
  require space.width() == count * rules.thickness and space.bottom < space.top
  claim stay_within(result, space) and stand_across(result, :jack, space)
  claim are_plain_boards(result, rules) and lie_apart(result)
  claim every number in 0..count {
    has_upright(result, :jack, space.left + number * rules.thickness, space.bottom, space.top)
  }

  claim every other: Area {
    if other.left < other.right and overlap(other, space) { meets_lumber(other, result) }
  }

  var pieces = List<Piece>()
  for number in 0..count {
    invariant stay_within(pieces, Area { ..space, right: space.left + number * rules.thickness })
    invariant every other: Area {
      if other.left < other.right
          and overlap(other, space)
          and number > 0
          and other.left < space.left + number * rules.thickness {
        meets_lumber(other, pieces)
      }
    }

    pieces.push(upright(:jack, space.left + number * rules.thickness, space, rules))
  }

  pieces
}

fn above_header(space: Area, rules: Rules) -> List<Piece> {
  require space.bottom <= space.top
  claim stay_within(result, space) and leave_no_gap(result, space, rules)
  claim are_plain_boards(result, rules) and lie_apart(result)
  claim stand_across(result, :cripple_above, space)

  if space.bottom == space.top { return [] }
  positions = studs.between(space.left, space.right, rules)
  cripples = positions.map(left => upright(:cripple_above, left, space, rules))
  proof uprights_are_lumber(cripples, positions, space, rules)
  cripples
}

// A sill rests on a cripple at each end, or else straight on the bottom plate.
fn below_window(index: Int, space: Area, rules: Rules) -> List<Piece> {
  require space.left < space.right and space.bottom == rules.thickness
  claim if succeeds {
    stay_within(result, space) and leave_no_gap(result, space, rules)
  }

  claim if succeeds { are_plain_boards(result, rules) and lie_apart(result) }

  claim if succeeds { has_sill(result, space.left, space.right, space.top, rules) }

  claim if succeeds {
    every piece in result {
      area = piece.area
      if piece.role == :sill {
        area.left == space.left and area.right == space.right and area.top == space.top
      } else {
        piece.role == :cripple_below
          and area.bottom == space.bottom
          and area.top == space.top - rules.thickness
      }
    }
  }

  under_sill = Area { ..space, top: space.top - rules.thickness }
  if under_sill.top < under_sill.bottom { fail Misfit.no_room_for_sill(index) }
  sill = board(:sill, Area { ..space, bottom: under_sill.top }, rules)
  if under_sill.top == under_sill.bottom { return [sill] }

  if not studs.has_room(space.left, space.right, rules) {
    fail Misfit.too_narrow_for_cripples(index)
  }

  positions = studs.including_ends(space.left, space.right, rules)
  cripples = positions.map(left => upright(:cripple_below, left, under_sill, rules))
  proof uprights_are_lumber(cripples, positions, under_sill, rules)

  cripples + [sill]
}
