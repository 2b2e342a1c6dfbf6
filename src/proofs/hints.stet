// Why following the hints always finishes the deal. The game never runs this.
part of hints

// From any board, each hint can be obeyed, and it takes at most two hints for each stamp to finish.
pub fn following_them_finishes(deal: Deal, board: Board) -> Bool {
  proved require is_same_puzzle(board, deal.start)
  claim result

  var played = copy board
  for taken in 0..2 * board.pieces.size {
    invariant moves_left(played.pieces, deal.answer.pieces) + taken <= 2 * board.pieces.size

    hint = next(deal, played) else break
    spec before = played
    if hint.held_by is none and hint.needed_by is some(coconut) {
      if not played.stick(coconut, [hint.stamp]) { return false }
    } else {
      played.peel([hint.stamp])
    }

    proof one_move_fewer(before.pieces, played.pieces, deal.answer.pieces, hint.stamp)
  }

  proof moves_are_few(played.pieces, deal.answer.pieces)
  next(deal, played) is none and played.is_finished()
}

// A stamp that's out of place may have to come off one coconut, and may have to go on another.
spec fn moves_for(piece: Piece, goal: Piece) -> Int {
  if piece.holder() == goal.holder() { return 0 }
  (if piece.holder() is none { 0 } else { 1 }) + (if goal.holder() is none { 0 } else { 1 })
}

spec fn moves_left(pieces: [Piece], goals: [Piece]) -> Int {
  if pieces.size == 0 or pieces.size != goals.size { return 0 }
  last = pieces.size - 1
  moves_left(pieces[..last], goals[..last]) + moves_for(pieces[last], goals[last])
}

proof fn moves_are_few(pieces: [Piece], goals: [Piece]) {
  require pieces.size == goals.size
  claim 0 <= moves_left(pieces, goals) <= 2 * pieces.size
  claim if moves_left(pieces, goals) == 0 {
    every i in 0..pieces.size { pieces[i].holder() == goals[i].holder() }
  }

  if pieces.size > 0 {
    moves_are_few(pieces[..pieces.size - 1], goals[..goals.size - 1])
  }
}

proof fn one_move_fewer(before: [Piece], after: [Piece], goals: [Piece], moved: Size) {
  require before.size == after.size == goals.size
  require every i in 0..goals.size { i == moved or before[i].holder() == after[i].holder() }
  require moved >= goals.size
    or moves_for(after[moved], goals[moved]) == moves_for(before[moved], goals[moved]) - 1
  claim moves_left(after, goals)
    == moves_left(before, goals) - if moved < goals.size { 1 } else { 0 }

  last = goals.size - 1
  if last >= 0 {
    one_move_fewer(before[..last], after[..last], goals[..last], moved)
  }
}
