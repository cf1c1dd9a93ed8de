// Counts the boards to cut, for a wall or for a whole house.
import ./pieces { Piece, Role }

pub data Cut { role: Role, lumber: Text, length: Int }

pub type CutList { pub readonly counts: Map<Cut, Int> }
  claim every _, count in @counts { count > 0 }

pub fn CutList.new() -> CutList {
  claim result.counts.is_empty()

  CutList { counts: Map() }
}

pub fn CutList.add(edit self, pieces: [Piece]) {
  // Each count goes up by the number of boards of just that kind and length.
  claim every cut: Cut {
    @quantity(cut) == (old self).quantity(cut) + boards_like(cut, pieces)
  }

  for done, piece in pieces {
    invariant every cut: Cut {
      @quantity(cut) == (old self).quantity(cut) + boards_like(cut, pieces[..done])
    }

    length = piece.length()
    @counts.get_or_insert(Cut { role: piece.role, lumber: piece.lumber, length }, 0) += piece.plies
  }
}

pub spec fn CutList.quantity(self, cut: Cut) -> Int { @counts.get(cut) else 0 }

pub spec fn boards_like(cut: Cut, pieces: [Piece]) -> Int {
  pieces.sum(piece => if makes(cut, piece) { piece.plies } else { 0 })
}

spec fn makes(cut: Cut, piece: Piece) -> Bool {
  is_level = piece.role is :bottom_plate | :top_plate | :header | :sill
  length = if is_level {
    piece.area.right - piece.area.left
  } else {
    piece.area.top - piece.area.bottom
  }

  cut.role == piece.role and cut.lumber == piece.lumber and cut.length == length
}

// Returns each cut and its quantity, by role and then longest first.
pub fn CutList.rows(self) -> List<(Cut, Int)> {
  // Each cut that has any boards is in exactly one row, with its whole quantity.
  claim every cut: Cut {
    result.count(row => row.0 == cut) == if @quantity(cut) > 0 { 1 } else { 0 }
  }

  claim every row in result { row.1 == @quantity(row.0) }

  @counts
    .map((cut, quantity) => (cut, quantity))
    .sorted_by(((cut, _)) => (Int(cut.role), -cut.length))
}
