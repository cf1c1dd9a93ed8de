// Why a wall that's within the crew's limits still can't be framed, and how to tell the crew.
import ./codes { Wall }
import ./crew { Rules }
import ./lengths { in_inches }
import ./pieces { Piece }

// The wall can't take a piece that the rules call for. Each index is an opening's.
pub type Misfit =
  | no_room_for_end_studs
  | no_room_between_plates
  | no_header(index: Int)
  | no_room_for_header(index: Int, shortfall: Int)
  | no_room_for_sill(index: Int)
  | too_low_for_jacks(index: Int)
  | too_narrow_for_cripples(index: Int)
  | no_room_before(index: Int, shortfall: Int)
  | no_room_after(index: Int, shortfall: Int)

pub fn Misfit.explanation(self, wall: Wall, rules: Rules) -> Text {
  match self {
    :no_room_for_end_studs => "the wall is too short for a stud at each end"
    :no_room_between_plates => "the wall is too low for studs between its plates"
    :no_header(index) => "the crew's rules have no header as wide as {wall.opening_name(index)}"
    :no_room_for_header(index, more) => "the header of {wall.opening_name(index)} "
      + "needs {in_inches(more)} more room below the top plate"
    :no_room_for_sill(index) => "the sill of {wall.opening_name(index)} "
      + "has to be at least {in_inches(2 * rules.thickness)} high"
    :too_low_for_jacks(index) | :too_narrow_for_cripples(index) =>
      "{wall.opening_name(index)} is too small to frame"
    :no_room_before(0, more) => crowding(wall.opening_name(0), more, "the wall's left end")
    :no_room_before(index, more) =>
      crowding(wall.opening_name(index), more, wall.opening_name(index - 1))
    :no_room_after(index, more) => crowding(wall.opening_name(index), more, "the wall's right end")
  }
}

fn crowding(opening: Str, more: Int, neighbor: Str) -> Text {
  "for its jacks and king to fit, {opening} has to be {in_inches(more)} farther from {neighbor}"
}

// The boards in stock are too short for the wall.
pub type ShortStock = for_piece(Piece) | for_bottom_plate | for_top_plate(layer: Int)

pub fn ShortStock.explanation(self) -> Text {
  match self {
    :for_piece(piece) => "no {piece.lumber} in stock is long enough "
      + "for a {piece.role.title} of {in_inches(piece.length())}"
    :for_bottom_plate => "there's no place to splice the bottom plate"
    :for_top_plate(layer) => "there's no place to splice top plate {layer + 1}"
  }
}
