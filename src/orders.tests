import ./areas { Area }
import ./pieces { Piece }
import ./rule_values { BoardLength }

const yard = 3 * lengths.foot

// Orders pieces of one lumber, whose roles alternate. Its arguments are in yards, so that any
// number will do for a board.
fn batches_for(pieces: [Int], boards: [Int], kerf: Int) -> List<Batch> {
  var cut_list = CutList.new()
  for index, length in pieces {
    area = Area { left: 0, right: length * yard, bottom: 0, top: length * yard }
    cut_list.add([Piece { role: if index % 2 == 0 { :stud } else { :sill }, area, lumber: "2x4" }])
  }

  var stock = Stock { boards: Map(), kerf: kerf * yard, plate_lap: yard }
  stock.boards["2x4"] = boards.map(length => BoardLength(length * yard))
  order(cut_list, stock)
}

fn ordered(pieces: [Int], boards: [Int], kerf: Int) -> Text {
  batches_for(pieces, boards, kerf)
    .map(batch => {
      board = batch.board
      "{batch.quantity} of {board.length / yard}: {board.pieces.map(piece => piece / yard)}"
    })
    .join("; ")
}

test "a piece of a stock length gets its own board" {
  expect ordered([40, 40, 10], [100, 40], 0) == "2 of 40: [40]; 1 of 40: [10]"
}

test "there's a kerf between pieces, but none after the last" {
  expect ordered([49, 49], [100], 2) == "1 of 100: [49, 49]"
  expect ordered([49, 49], [100], 3) == "2 of 100: [49]"
}

test "a board is bought at the shortest length that its pieces fit" {
  expect ordered([29, 29], [60, 100, 80], 2) == "1 of 60: [29, 29]"
  expect ordered([29, 29], [60, 100, 80], 3) == "1 of 80: [29, 29]"
}

test "boards of one length go by their pieces, and any piece comes before none" {
  expect ordered([60, 60, 60, 20, 30, 90], [100], 0)
    == "1 of 100: [90]; 1 of 100: [60, 30]; 1 of 100: [60, 20]; 1 of 100: [60]"
}

type Short = Int where 1 <= it <= 30
type Kerf = Int where 0 <= it <= 40

test "an order yields just its pieces, and lists each way of cutting once" (
  drawn: List<Short>,
  other_boards: List<Short>,
  kerf: Kerf,
) {
  pieces = drawn.map(length => Int(length))
  var boards: List<Int> = [30]
  for length in other_boards { _ = boards.push_unique(length) }

  batches = batches_for(pieces, boards, kerf)
  var yielded = List<Int>()
  for batch in batches {
    board = batch.board
    expect boards.any(length => length * yard == board.length)
      and board.pieces.sum(piece => piece + kerf * yard) <= board.length + kerf * yard
    expect batches.count(other => other.board == board) == 1
    for _ in 0..batch.quantity { yielded.extend(board.pieces) }
  }

  expect yielded.sorted() == pieces.map(piece => piece * yard).sorted()
}
