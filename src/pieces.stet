// The pieces of lumber that make up a wall.
import ./areas { Area }
import ./crew { Rules }
import ./rule_values { Count }

// A cut list has these in this order.
pub table Role  | title: Str      | is_upright: Bool {
  bottom_plate  | "bottom plate"  | false
  top_plate     | "top plate"     | false
  stud          | "stud"          | true
  king          | "king"          | true
  jack          | "jack"          | true
  header        | "header"        | false
  sill          | "sill"          | false
  cripple_above | "cripple above" | true
  cripple_below | "cripple below" | true
}

pub fn Role.is_plate(self) -> Bool { self is :bottom_plate | :top_plate }

// A piece with several plies is that many boards, one behind another.
pub data Piece { role: Role, area: Area, lumber: Text, plies: Count = 1 }

pub fn Piece.length(self) -> Int {
  if @role.is_upright { @area.height() } else { @area.width() }
}

// Returns one board of the crew's lumber.
pub fn board(role: Role, area: Area, rules: Rules) -> Piece {
  Piece { role, area, lumber: rules.lumber }
}

// Returns a board that stands at this position, and is as tall as the space.
pub fn upright(role: Role, left: Int, space: Area, rules: Rules) -> Piece {
  board(role, Area { ..space, left, right: left + rules.thickness }, rules)
}
