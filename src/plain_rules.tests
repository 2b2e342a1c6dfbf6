// The rules again, from the spec's words. This calls none of the game's code.
import ./board { Board }
import ./postage { Coconut, Rates, Stamp }

pub fn rate(rates: Rates, grams: Int) -> Int {
  var price = Int(rates.top_price)
  for band in rates.bands.reversed() {
    if grams <= band.up_to { price = band.price }
  }

  price
}

fn fits(stamps: [Stamp], room: [Int]) -> Bool {
  first = stamps.first() else return true
  for patch in 0..room.size {
    var left = copy room
    left[patch] -= first.size
    if left[patch] >= 0 and fits(stamps[1..], left) { return true }
  }

  false
}

// Each set of stamps that pays for a coconut, with a bit for each stamp.
pub fn paying_sets(board: Board, coconut: Coconut) -> List<Int> {
  var sets = List<Int>(), stamps = List<Stamp>()
  for set in 0..1 << board.pieces.size {
    stamps.clear()
    for i, piece in board.pieces {
      if ((set >> i) & 1) == 1 { stamps.push(piece.stamp) }
    }

    owed = rate(board.rates, coconut.grams + stamps.sum(stamp => stamp.grams))
    if stamps.sum(stamp => stamp.value) == owed and fits(stamps, coconut.patches.map(p => Int(p))) {
      sets.push(set)
    }
  }

  sets
}

// Every answer, as a set for each coconut.
pub fn all_answers(board: Board) -> List<List<Int>> {
  var answers: List<List<Int>> = [[]]
  for coconut in board.coconuts {
    sets = paying_sets(board, coconut)
    answers = answers.flat_map(begun => {
      sets.filter(set => begun.all(other => (other & set) == 0)).map(set => begun + [set])
    })
  }

  answers
}
