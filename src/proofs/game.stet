// What each command does to a game, for claims. None of this runs.
part of game

// Whether `after` is the same game, but with these stamps on that coconut, or in the drawer if it's
// none. Every other stamp is on the coconut that it was on, and the notebook has kept up.
spec fn has_moved(after: Game, before: Game, stamps: [Size], to: Size?) -> Bool {
  after.level == before.level
    and after.number == before.number
    and after.hints_taken == before.hints_taken
    and identical(after.deal, before.deal)
    and has_noted_move(after.notebook, before.notebook, after.board)
    and after.board.pieces.size == before.board.pieces.size
    and every i, piece in before.board.pieces {
      after.board.pieces[i].holder() == if stamps.has(i) { to } else { piece.holder() }
    }
}

spec fn has_counted_a_hint(after: Game, before: Game) -> Bool {
  after.hints_taken == before.hints_taken + 1 and identical(after, Game {
    ..before,
    hints_taken: after.hints_taken,
    notebook: after.notebook,
  })
}

pub spec fn is_the_hint(text: Str, game: Game) -> Bool {
  hints.next(game.deal, game.board) is some(hint)
    and text == wording.describe_hint(hint, game.board)
}

spec fn has_settled_the_hint(after: Game, before: Game) -> Bool {
  hints.next(before.deal, before.board) is some(hint)
    and has_noted_hint(after.notebook, before.notebook, Settled {
      stamp: hint.stamp,
      needed_by: hint.needed_by,
    })
}

// A reveal finds a way and counts as a hint, or if there's none to find, changes nothing.
spec fn has_revealed_a_way(after: Game, before: Game, coconut: Size) -> Bool {
  if first_missing(before.notebook, coconut) is none { return identical(after, before) }
  has_counted_a_hint(after, before) and has_revealed(after.notebook, before.notebook, coconut)
}

spec fn has_no_room(board: Board, coconut: Size, stamps: [Size]) -> Bool {
  every other: Board { not shows_room(other, board, coconut, stamps) }
}

// Whether `after` is what one command makes of `before`. A mistyped one is never obeyed.
// The size test only tells the prover that `parse` can be called: no real string is too long.
pub spec fn has_obeyed(after: Game, before: Game, typed: Str) -> Bool {
  if typed.size > Size.max_items() { return false }
  is_open = not before.board.is_finished()
  command.parse(typed, before.board) returns asked and match asked {
    :stick(coconut, stamps) => is_open and has_moved(after, before, stamps, coconut)
    :peel(stamps) => is_open and has_moved(after, before, stamps, none)
    :hint => is_open and has_counted_a_hint(after, before) and has_settled_the_hint(after, before)
    :reveal_way(coconut) => is_open and has_revealed_a_way(after, before, coconut)
    :new(level, number) => {
      if Game(level else before.level, number else after.number) returns fresh {
        identical(after, fresh)
      }
    }
    :notes | :look | :help | :quit => identical(after, before)
  }
}

// A command that isn't mistyped is refused only for lack of room, or because the deal is finished.
pub spec fn is_refused(game: Game, typed: Str) -> Bool {
  typed.size <= Size.max_items()
    and if command.parse(typed, game.board) returns asked {
      match asked {
        :stick(coconut, stamps) =>
          game.board.is_finished() or has_no_room(game.board, coconut, stamps)
        :peel(_) | :hint | :reveal_way(_) => game.board.is_finished()
        :new(_, _) | :notes | :look | :help | :quit => false
      }
    }
}

pub spec fn is_quit(game: Game, typed: Str) -> Bool {
  typed.size <= Size.max_items() and command.parse(typed, game.board) returns :quit
}

// In any game, the notebook agrees with the answer.
pub proof fn the_notebook_is_never_wrong(game: Game, coconut: Size, way: Way) {
  require coconut < game.deal.start.coconuts.size and is_way(way, game.deal.start, coconut)

  spec (book, answer) = (game.notebook, game.deal.answer)
  spec is_the_answer = agrees(way, answer, coconut, answer.pieces.size)
  spec is_left = book.objection(coconut, way) is none
  spec is_all_found = every other in 0..answer.coconuts.size { book.still_to_find(other) == 0 }
  claim if is_the_answer { is_left }
  claim if is_all_found and is_left { is_the_answer }
  claim every stamp in book.settled_for(coconut) { answer.pieces[stamp].holder() == coconut }
  claim every stamp in book.settled_for(none) { answer.pieces[stamp].holder() is none }

  notebook.keeps_the_answer(book, answer, coconut)
  if is_all_found and is_left { notebook.leaves_only_the_answer(book, answer, coconut, way) }
}
