// What the crew's rules ask of a frame's pieces, in terms for the claims on a Frame. None of this
// runs. It's kept apart from the code that places the pieces, so that one slip can't change both.
import ./areas { Area }
import ./crew { HeaderRule, Rules }
import ./elevations { RoughOpening }
import ./frames { Piece }

// A header is the one for its opening. Anything else is a single board of the crew's lumber.
pub spec fn has_right_lumber(piece: Piece, openings: [RoughOpening], rules: Rules) -> Bool {
  is_plain_board(piece, rules) or any opening in openings {
    header_rule(opening.area, rules) is some(header)
      and is_header(piece, opening.area, header, rules)
  }
}

pub spec fn is_plain_board(piece: Piece, rules: Rules) -> Bool {
  area = piece.area
  piece.lumber == rules.lumber and piece.plies == 1 and match piece.role {
    :stud | :king | :jack | :cripple_above | :cripple_below =>
      area.right - area.left == rules.thickness
    :bottom_plate | :top_plate | :sill => area.top - area.bottom == rules.thickness
    :header => false
  }
}

// The claims on header_for say which rule this is.
pub spec fn header_rule(hole: Area, rules: Rules) -> HeaderRule? {
  if 0 <= hole.left <= hole.right { rules.header_for(hole.right - hole.left) } else { none }
}

// A header sits straight on its opening, and reaches across the jacks at each end.
pub spec fn is_header(piece: Piece, hole: Area, header: HeaderRule, rules: Rules) -> Bool {
  piece.role == :header
    and piece.lumber == header.lumber
    and piece.plies == header.plies
    and piece.area.left == hole.left - header.jacks * rules.thickness
    and piece.area.right == hole.right + header.jacks * rules.thickness
    and piece.area.bottom == hole.top
    and piece.area.top == hole.top + header.depth
}
