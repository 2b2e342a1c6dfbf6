// A puzzle that's known to have exactly one answer.
import ./board { Board, is_answer, is_same_puzzle }
import ./solver { Solution, answers_are_alike, leaves_no_choice, needs_no_guessing }

pub type Deal {
  pub readonly start: Board,
  pub readonly answer: Board,
  // The answer's stamps, in an order in which a player could work them out.
  pub readonly order: List<Size>,
}
  // Every deal can be finished from the drawer provided.
  claim @start.pieces.all(piece => piece.spot is none)
  claim is_same_puzzle(@answer, @start) and @answer.is_finished()
  // The player can name every stamp, so the answer can be typed. The notebook relies on the
  // cheapest coming first.
  claim has_rising_values(@start)
  // There's no other answer: any way to finish has the same stamps on the same coconuts.
  claim every other: Board {
    if is_answer(other, @start) {
      every i in 0..other.pieces.size { other.pieces[i].holder() == @answer.pieces[i].holder() }
    }
  }
  // Crossing off ways always leads to it.
  claim needs_no_guessing(@start)

pub spec fn has_rising_values(board: Board) -> Bool {
  every i in 0..board.pieces.size {
    every j in 0..i { board.pieces[j].stamp.value < board.pieces[i].stamp.value }
  }
}

// Plays a solution by the player's own moves, and makes a deal only if that finishes the puzzle.
pub fn Deal.checked(start: Board, solution: Solution) -> Deal? {
  require start.pieces.all(piece => piece.spot is none)
  proved require has_rising_values(start)
  proved require leaves_no_choice(solution.loads, start) and needs_no_guessing(start)

  var answer = copy start
  for coconut, load in solution.loads {
    // allow(slow-guard): a load has only a few stamps.
    if not answer.stick(coconut, load) { return none }
  }

  if not answer.is_finished() { return none }
  prove every other: Board {
    if is_answer(other, start) {
      every i in 0..other.pieces.size { other.pieces[i].holder() == answer.pieces[i].holder() }
    }
  } by {
    answers_are_alike(solution.loads, start, other, answer)
  }

  Deal { start, answer, order: solution.order }
}
