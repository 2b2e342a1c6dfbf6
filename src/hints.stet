// Chooses the stamp to point out.
part proofs/hints

import ./board { Board, Piece, is_answer, is_same_puzzle, patches_are_ignored, shows_room }
import ./deal { Deal }

// A stamp that's out of place, the coconut that has it and the coconut that needs it.
pub data Hint { stamp: Size, held_by: Size?, needed_by: Size? }

// Wrong stamps come off before any goes on, so there's always room for one from the drawer.
fn Hint.urgency(self) -> Int {
  if @held_by is none { 0 } else if @needed_by is none { 1 } else { 2 }
}

pub fn next(deal: Deal, board: Board) -> Hint? {
  proved require is_same_puzzle(board, deal.start)

  // There's a hint until the deal is finished.
  claim (result is none) == board.is_finished()

  // A hint is true of the board and of the deal's answer, and always asks for a change.
  claim if result is some(hint) {
    hint.stamp < board.pieces.size
      and hint.held_by == board.pieces[hint.stamp].holder()
      and hint.needed_by == deal.answer.pieces[hint.stamp].holder()
      and hint.held_by != hint.needed_by
  }

  // If a coconut has a stamp that another needs, the hint is about such a stamp.
  claim every i in 0..board.pieces.size {
    if board.pieces[i].holder() is some(has)
        and deal.answer.pieces[i].holder() is some(needs)
        and has != needs {
      result is some(hint) and hint.held_by is not none and hint.needed_by is not none
    }
  }

  // A stamp in the drawer is named only once every stamp that's stuck is on the right coconut.
  claim if result is some(hint) and hint.held_by is none {
    every i in 0..board.pieces.size {
      board.pieces[i].holder() is none or board.pieces[i].holder() == deal.answer.pieces[i].holder()
    }
  }

  // A hint never misleads: however the deal is finished, the stamp ends up where the hint says.
  claim every other: Board {
    if is_answer(other, board) and result is some(hint) {
      other.pieces[hint.stamp].holder() == hint.needed_by
    }
  }

  var best: Hint? = none
  for stamp, piece in board.pieces {
    hint = Hint { stamp, held_by: piece.holder(), needed_by: deal.answer.pieces[stamp].holder() }
    if hint.held_by == hint.needed_by { continue }
    if best is some(other) and not comes_before(deal, hint, other) { continue }
    best = hint
  }

  prove if best is none { board.is_finished() } by { patches_are_ignored(board, deal.answer) }
  best
}

// Of two equally urgent hints, the first is the one that a player could have worked out sooner.
fn comes_before(deal: Deal, a: Hint, b: Hint) -> Bool {
  if a.urgency() != b.urgency() { return a.urgency() > b.urgency() }
  deal.order.find(a.stamp) is some(first)
    and deal.order.find(b.stamp) is some(second)
    and first < second
}
