// Works out which boards to buy for a cut list, and what to cut from each.
import ./cuts { Cut, CutList }
import ./lengths { Extent, Length }
import ./stocks { Stock }

// Its pieces' lengths are listed longest first.
pub data Board { lumber: Text, length: Extent, pieces: List<Int> }

// Boards that are all cut alike.
pub data Batch { board: Board, quantity: Int }

// Pieces of one length that have no board yet.
data Pile { length: Int, count: Int }

// Returns the batches in the order of the `stock` lines, and then longest first.
pub fn order(cut_list: CutList, stock: Stock) -> List<Batch> {
  require cut_list.counts.all((cut, _) => stock.can_supply(cut.lumber, cut.length))

  // Each board is in stock, and has room for its pieces and the kerfs between them.
  claim every batch in result { is_from_stock(batch, stock) }

  // The boards yield the cut list's pieces, with none missing and none left over.
  claim every lumber: Text, length: Int {
    yielded(result, lumber, length) == listed(cut_list.rows(), lumber, length)
  }

  rows = cut_list.rows()
  var batches = List<Batch>()
  for lumber, boards in stock.boards {
    invariant every batch in batches { is_from_stock(batch, stock) }
    invariant every name: Text, length: Int {
      is_done = stock.boards.has(name) and not _rest.has(name)
      yielded(batches, name, length) == if is_done { listed(rows, name, length) } else { 0 }
    }

    batches.append(order_lumber(lumber, piles_of(rows, lumber), boards, stock.kerf))
  }

  batches
}

spec fn is_from_stock(batch: Batch, stock: Stock) -> Bool {
  stock.boards.get(batch.board.lumber) is some(boards) and can_be_cut(batch, boards, stock.kerf)
}

spec fn can_be_cut(batch: Batch, boards: [Extent], kerf: Int) -> Bool {
  board = batch.board
  batch.quantity > 0
    and board.pieces.size > 0
    and boards.has(board.length)
    and board.pieces.sum() + (board.pieces.size - 1) * kerf <= board.length
}

// These three count the pieces of one length, in an order, in a cut list and in piles.
spec fn yielded(batches: [Batch], lumber: Str, length: Int) -> Int {
  batches.sum(batch => batch.quantity * batch.board.yields(lumber, length))
}

spec fn listed(rows: [(Cut, Int)], lumber: Str, length: Int) -> Int {
  rows.sum(row => if row.0.lumber == lumber and row.0.length == length { row.1 } else { 0 })
}

spec fn piled(piles: [Pile], length: Int) -> Int {
  piles.sum(pile => if pile.length == length { pile.count } else { 0 })
}

spec fn Board.yields(self, lumber: Str, length: Int) -> Int {
  if @lumber == lumber { @pieces.count(piece => piece == length) } else { 0 }
}

// Returns them shortest first.
fn piles_of(rows: [(Cut, Int)], lumber: Str) -> List<Pile> {
  claim every length: Int { piled(result, length) == listed(rows, lumber, length) }

  rows
    .filter(((cut, _)) => cut.lumber == lumber)
    .map(((cut, count)) => Pile { length: cut.length, count })
    .sorted_by(pile => pile.length)
}

fn order_lumber(lumber: Str, piles: [Pile], boards: [Extent], kerf: Length) -> List<Batch> {
  proved require every pile in piles { pile.count > 0 }
  claim every batch in result {
    batch.board.lumber == lumber and can_be_cut(batch, boards, kerf)
  }

  claim every name: Text, length: Int {
    yielded(result, name, length) == if name == lumber { piled(piles, length) } else { 0 }
  }

  var batches = List<Batch>(), rest = List<Pile>()
  for index, pile in piles {
    invariant every batch in batches {
      batch.board.lumber == lumber and can_be_cut(batch, boards, kerf)
    }

    invariant every length: Int {
      yielded(batches, lumber, length) + piled(rest, length) == piled(piles[..index], length)
    }

    if boards.first_where(board => board == pile.length) is some(length) {
      add(edit batches, Board { lumber, length, pieces: [pile.length] }, pile.count)
    } else {
      rest.push(pile)
    }
  }

  longest = boards.max() else panic("a stock line has at least one length")
  while not rest.is_empty() {
    invariant every batch in batches {
      batch.board.lumber == lumber and can_be_cut(batch, boards, kerf)
    }

    invariant every length: Int {
      yielded(batches, lumber, length) + piled(rest, length) == piled(piles, length)
    }

    pieces = fill_board(edit rest, longest, kerf)
    if pieces.is_empty() { panic("no piece of a framed wall is longer than the stock") }
    add(edit batches, Board { lumber, length: shortest_for(pieces, boards, kerf), pieces }, 1)
  }

  batches.sorted_by(batch => (batch.board.length, batch.board.pieces[..])).reversed()
}

// Boards that are cut alike come one after another, since the cuts only change when pieces run out.
fn add(edit batches: List<Batch>, take board: Board, quantity: Int) {
  claim every lumber: Text, length: Int {
    yielded(batches, lumber, length)
      == yielded(old batches, lumber, length) + quantity * board.yields(lumber, length)
  }

  if edit batches.last() is some(last) and last.board == board {
    last.quantity += quantity
  } else {
    batches.push(Batch { board, quantity })
  }
}

// Takes the longest piece that fits, until none does. The piles are shortest first.
fn fill_board(edit piles: List<Pile>, length: Extent, kerf: Length) -> List<Int> {
  claim every wanted: Int {
    piled(piles, wanted) + result.count(piece => piece == wanted) == piled(old piles, wanted)
  }

  var pieces = List<Int>(), room: Int = length
  loop {
    fitting = piles.partition_point(pile => pile.length <= room)
    if fitting == 0 { return pieces }

    piece = take_piece(edit piles, fitting - 1)
    pieces.push(piece)
    room -= piece + kerf
  }
}

fn take_piece(edit piles: List<Pile>, index: Int) -> Int {
  pile = piles[index]
  if pile.count == 1 { _ = piles.remove(index) } else { piles[index].count -= 1 }
  pile.length
}

fn shortest_for(pieces: [Int], boards: [Extent], kerf: Length) -> Extent {
  needed = pieces.sum() + (pieces.size - 1) * kerf
  boards.filter(board => board >= needed).min() else panic("the pieces fit the longest board")
}
