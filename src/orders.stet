// Works out which boards to buy for a cut list, and what to cut from each.
import ./cuts { Cut, CutList }
import ./lengths { Extent, Length }
import ./stocks { Stock }

// Its pieces' lengths are listed longest first.
pub data Board { lumber: Text, length: Extent, pieces: List<Int> }

// Boards that are all cut alike.
pub data Batch { board: Board, quantity: Int }

// Pieces of one length that have no board yet.
data Pile { length: Int, count: Int }

// Returns the batches in the order of the `stock` lines, and then longest first.
pub fn order(cut_list: CutList, stock: Stock) -> List<Batch> {
  rows = cut_list.rows()
  var batches = List<Batch>()
  for lumber, boards in stock.boards {
    batches.append(order_lumber(lumber, piles_of(rows, lumber), boards, stock.kerf))
  }

  batches
}

// Returns them shortest first.
fn piles_of(rows: [(Cut, Int)], lumber: Str) -> List<Pile> {
  rows
    .filter(((cut, _)) => cut.lumber == lumber)
    .map(((cut, count)) => Pile { length: cut.length, count })
    .sorted_by(pile => pile.length)
}

fn order_lumber(lumber: Str, piles: [Pile], boards: [Extent], kerf: Length) -> List<Batch> {
  var batches = List<Batch>(), rest = List<Pile>()
  for pile in piles {
    if boards.first_where(board => board == pile.length) is some(length) {
      add(edit batches, Board { lumber, length, pieces: [pile.length] }, pile.count)
    } else {
      rest.push(pile)
    }
  }

  longest = boards.max() else panic("a stock line has at least one length")
  while not rest.is_empty() {
    pieces = fill_board(edit rest, longest, kerf)
    if pieces.is_empty() { panic("no piece of a framed wall is longer than the stock") }
    add(edit batches, Board { lumber, length: shortest_for(pieces, boards, kerf), pieces }, 1)
  }

  batches.sorted_by(batch => (batch.board.length, batch.board.pieces[..])).reversed()
}

// Boards that are cut alike come one after another, since the cuts only change when pieces run out.
fn add(edit batches: List<Batch>, take board: Board, quantity: Int) {
  if edit batches.last() is some(last) and last.board == board {
    last.quantity += quantity
  } else {
    batches.push(Batch { board, quantity })
  }
}

// Takes the longest piece that fits, until none does. The piles are shortest first.
fn fill_board(edit piles: List<Pile>, length: Extent, kerf: Length) -> List<Int> {
  var pieces = List<Int>(), room: Int = length
  loop {
    fitting = piles.partition_point(pile => pile.length <= room)
    if fitting == 0 { return pieces }

    piece = take_piece(edit piles, fitting - 1)
    pieces.push(piece)
    room -= piece + kerf
  }
}

fn take_piece(edit piles: List<Pile>, index: Int) -> Int {
  pile = piles[index]
  if pile.count == 1 { _ = piles.remove(index) } else { piles[index].count -= 1 }
  pile.length
}

fn shortest_for(pieces: [Int], boards: [Extent], kerf: Length) -> Extent {
  needed = pieces.sum() + (pieces.size - 1) * kerf
  boards.filter(board => board >= needed).min() else panic("the pieces fit the longest board")
}
