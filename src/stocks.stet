// The boards that a crew can buy, and its rules for cutting and joining them.
import ./lengths { Extent, Length }
import ./rule_values { BoardLengths, PlateLap }

pub data Stock {
  boards: Map<Text, BoardLengths>,  // by lumber, in the order of the `stock` lines
  kerf: Length,                     // what a saw cut takes out of a board
  plate_lap: PlateLap,
}

pub fn Stock.longest_board(self, lumber: Str) -> Extent {
  claim @boards.get(lumber) is some(boards)
    and boards.has(result)
    and every board in boards { board <= result }

  @boards.get(lumber)?.max() else panic("the rules have stock for each lumber that they name")
}

pub fn Stock.can_supply(self, lumber: Str, length: Int) -> Bool {
  @boards.get(lumber) is some(boards) and boards.any(board => board >= length)
}
