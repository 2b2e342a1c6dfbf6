// The notebook's rules, for claims, and why it's never wrong. None of this runs.
part of notebook

// Whether every answer has this stamp where it's settled.
pub spec fn is_true(known: Settled, puzzle: Board) -> Bool {
  known.stamp < puzzle.pieces.size and every answer: Board {
    if is_answer(answer, puzzle) { answer.pieces[known.stamp].holder() == known.needed_by }
  }
}

// Whether a way has a stamp that's a spare or another coconut's, or lacks one of its own.
spec fn is_against(known: Settled, coconut: Size, way: [Size]) -> Bool {
  needed_by = known.needed_by else return way.has(known.stamp)
  if needed_by == coconut { not way.has(known.stamp) } else { way.has(known.stamp) }
}

spec fn is_crossed_off(settled: [Settled], coconut: Size, way: [Size]) -> Bool {
  any known in settled { is_against(known, coconut, way) }
}

spec fn has_find(found: [Find], coconut: Size, way: [Size]) -> Bool {
  any find in found { find.coconut == coconut and find.way == way }
}

// Whether a way is left, and not found.
spec fn is_missing(book: Notebook, coconut: Size, way: [Size]) -> Bool {
  not is_crossed_off(book.settled, coconut, way) and not has_find(book.found, coconut, way)
}

pub spec fn Notebook.is_blank(self) -> Bool { @found.size == 0 and @settled.size == 0 }

// Whether each way that these settled stamps leave for a coconut has been found, and has the stamp.
spec fn follows(book: Notebook, settled: [Settled], coconut: Size, stamp: Size) -> Bool {
  coconut < book.ways.size and every way in book.ways[coconut] {
    is_crossed_off(settled, coconut, way) or (has_find(book.found, coconut, way) and way.has(stamp))
  }
}

// Whether none of the first `count` stamps can be settled.
spec fn has_no_need(book: Notebook, settled: [Settled], count: Size) -> Bool {
  every stamp in 0..count {
    (any known in settled { known.stamp == stamp })
      or every coconut in 0..book.ways.size { not follows(book, settled, coconut, stamp) }
  }
}

pub spec fn Notebook.is_worked_out(self) -> Bool {
  has_no_need(self, @settled, @puzzle.pieces.size)
}

// Whether this is the cheapest stamp that can be settled after the earlier ones.
spec fn is_next_need(book: Notebook, earlier: [Settled], need: Settled) -> Bool {
  need.stamp < book.puzzle.pieces.size
    and (every known in earlier { known.stamp != need.stamp })
    and need.needed_by is some(coconut)
    and follows(book, earlier, coconut, need.stamp)
    and has_no_need(book, earlier, need.stamp)
}

// Whether these stamps are still settled, and each one since follows from the ways that are found.
spec fn adds_only_needs(book: Notebook, given: [Settled]) -> Bool {
  given.is_prefix_of(book.settled) and every at in given.size..book.settled.size {
    is_next_need(book, book.settled[..at], book.settled[at])
  }
}

// Whether these are the ways on the first `count` coconuts that are accepted and weren't found
// before, in the coconuts' order.
spec fn are_fresh(fresh: [Find], found: [Find], board: Board, count: Size) -> Bool {
  count <= board.coconuts.size
    and (every i, find in fresh {
      find.coconut < count
        and board.is_accepted(find.coconut)
        and is_on(find, board, find.coconut)
        and not has_find(found, find.coconut, find.way)
        and every j in 0..i { fresh[j].coconut < find.coconut }
    })
    and every coconut in 0..count {
      if board.is_accepted(coconut) {
        (any find in found { is_on(find, board, coconut) })
          or any find in fresh { is_on(find, board, coconut) }
      }
    }
}

spec fn is_on(find: Find, board: Board, coconut: Size) -> Bool {
  opaque

  claim if result { find.coconut == coconut }

  find.coconut == coconut and agrees(find.way, board, coconut, board.pieces.size)
}

// Whether `after` is the same deal's notebook, with what follows from the given stamps settled.
spec fn has_worked_on(after: Notebook, before: Notebook, given: [Settled]) -> Bool {
  after.puzzle == before.puzzle and adds_only_needs(after, given) and after.is_worked_out()
}

pub spec fn has_noted_move(after: Notebook, before: Notebook, board: Board) -> Bool {
  opaque
  before.found.is_prefix_of(after.found)
    and are_fresh(after.found[before.found.size..], before.found, board, board.coconuts.size)
    and has_worked_on(after, before, before.settled)
}

pub spec fn has_noted_hint(after: Notebook, before: Notebook, hinted: Settled) -> Bool {
  opaque
  if any known in before.settled { known.stamp == hinted.stamp } { return identical(after, before) }
  after.found == before.found and has_worked_on(after, before, before.settled + [hinted])
}

// The first of a coconut's ways that's left and not found.
pub spec fn first_missing(book: Notebook, coconut: Size) -> Way? {
  if coconut >= book.ways.size { return none }
  book.ways[coconut].first_where(way => is_missing(book, coconut, way))
}

pub spec fn has_revealed(after: Notebook, before: Notebook, coconut: Size) -> Bool {
  opaque
  way = first_missing(before, coconut) else return identical(after, before)
  after.found == before.found + [Find { coconut, way }]
    and has_worked_on(after, before, before.settled)
}

// The notebook never crosses off a way of the answer.
pub proof fn keeps_the_answer(book: Notebook, answer: Board, coconut: Size) {
  require is_answer(answer, book.puzzle) and coconut < book.puzzle.coconuts.size
  claim any way in book.ways[coconut] { agrees(way, answer, coconut, answer.pieces.size) }
  claim every way: Way {
    if agrees(way, answer, coconut, answer.pieces.size) { book.objection(coconut, way) is none }
  }
}

// The answer's way is one of those that are left, so it has any stamp that they all have.
proof fn need_is_true(book: Notebook, need: Settled) {
  require is_next_need(book, book.settled, need)
  claim is_true(need, book.puzzle)

  // The answer's way is never crossed off, so it has any stamp that all the ways left have.
  if need.needed_by is some(coconut) {
    prove every answer: Board {
      if is_answer(answer, book.puzzle) { answer.pieces[need.stamp].holder() == coconut }
    } by {
      keeps_the_answer(book, answer, coconut)
    }
  }
}

spec fn ways_left(book: Notebook, coconut: Size) -> List<Way> {
  if coconut >= book.ways.size { return [] }
  book.ways[coconut].filter(way => not is_crossed_off(book.settled, coconut, way))
}

// With every way found, the notebook crosses off as the solver does, and so it gets as far.
pub proof fn leaves_only_the_answer(book: Notebook, answer: Board, coconut: Size, way: Way) {
  require is_answer(answer, book.puzzle) and needs_no_guessing(book.puzzle) and book.is_worked_out()
  require every other in 0..book.puzzle.coconuts.size { book.still_to_find(other) == 0 }
  require coconut < book.puzzle.coconuts.size
  require is_way(way, book.puzzle, coconut) and book.objection(coconut, way) is none
  claim agrees(way, answer, coconut, answer.pieces.size)

  spec left = List.filled_by(book.ways.size, other => ways_left(book, other))
  has_come_to_a_stop(book, answer, left)
  keeps_the_answer(book, answer, coconut)
  prove left[coconut].has(way)
  prove every kept in left[coconut] { kept == way }
}

// A stamp that's in all of one coconut's ways is settled for it, and so has crossed off the
// others'.
proof fn has_come_to_a_stop(book: Notebook, answer: Board, left: [List<Way>]) {
  require is_answer(answer, book.puzzle) and book.is_worked_out() and left.size == book.ways.size
  require every coconut in 0..left.size {
    book.still_to_find(coconut) == 0 and left[coconut] == ways_left(book, coconut)
  }

  claim is_at_a_stop(left, book.puzzle)

  prove every coconut in 0..left.size {
    every stamp: Size {
      every other in 0..left.size {
        if other != coconut and left[coconut].all(way => way.has(stamp)) {
          left[other].all(way => not way.has(stamp))
        }
      }
    }
  } by {
    shared_stamp_is_settled(book, answer, coconut, stamp)
    prove every way in left[other] {
      not is_against(Settled { stamp, needed_by: coconut }, other, way)
    }
  }
}

proof fn shared_stamp_is_settled(book: Notebook, answer: Board, coconut: Size, stamp: Size) {
  require is_answer(answer, book.puzzle) and book.is_worked_out()
  require coconut < book.ways.size and book.still_to_find(coconut) == 0
  require ways_left(book, coconut).all(way => way.has(stamp))
  claim book.settled.has(Settled { stamp, needed_by: coconut })

  keeps_the_answer(book, answer, coconut)
  prove follows(book, book.settled, coconut, stamp)
}
