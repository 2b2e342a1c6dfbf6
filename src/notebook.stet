// The player's notebook: the ways to pay for each coconut, which of them have been found, and which
// stamps are settled. It's never told the deal's answer, and of the ways that aren't found, it
// gives out only a count.
part proofs/notebook

import ./board { Board, is_answer, is_same_puzzle }
import ./solver {
  Way, agrees, is_at_a_stop, is_in_order, is_way, lists_the_ways, needs_no_guessing,
}

// A way that the player knows to pay for a coconut.
pub data Find { coconut: Size, way: Way }

// A stamp whose place in the answer is known. If no coconut needs it, it's a spare.
pub data Settled { stamp: Size, needed_by: Size? }

fn Settled.rules_out(self, coconut: Size, way: [Size]) -> Bool {
  way.has(@stamp) != (@needed_by == coconut)
}

pub type Notebook {
  // The deal as it starts, with every stamp in the drawer.
  pub readonly puzzle: Board,
  // Every way for each coconut, in order.
  ways: List<List<Way>>,
  found: List<Find> = [],
  // The earliest comes first.
  settled: List<Settled> = [],
}
  claim @ways.size == @puzzle.coconuts.size
  claim every coconut in 0..@ways.size { lists_the_ways(@ways[coconut], @puzzle, coconut) }
  // Whatever has been found really does fit and pay.
  claim every find in @found {
    find.coconut < @ways.size and @ways[find.coconut].has(find.way)
  }
  // Every settled stamp is where the answer has it.
  claim every known in @settled { is_true(known, @puzzle) }

pub fn Notebook.new(puzzle: Board) -> Notebook {
  claim result.puzzle == puzzle and result.is_blank()

  // An answer gives each coconut a way that's still to find, so nothing can be settled yet.
  claim every answer: Board {
    if is_answer(answer, puzzle) { result.is_worked_out() }
  }

  ways = List.filled_by(puzzle.coconuts.size, coconut => solver.ways_to_pay(puzzle, coconut))
  Notebook { puzzle, ways }
}

fn Notebook.is_found(self, coconut: Size, way: Way) -> Bool {
  @found.any(find => find.coconut == coconut and find.way == way)
}

// Why a way is crossed off, if it is. A later stamp may have been settled only because this way was
// gone, so the reason is the earliest.
pub fn Notebook.objection(self, coconut: Size, way: [Size]) -> Settled? {
  claim (result is not none) == is_crossed_off(@settled, coconut, way)
  claim if result is some(known) {
    any at in 0..@settled.size {
      @settled[at] == known
        and is_against(known, coconut, way)
        and not is_crossed_off(@settled[..at], coconut, way)
    }
  }

  @settled.first_where(known => known.rules_out(coconut, way))
}

fn Notebook.is_left(self, coconut: Size, way: [Size]) -> Bool { @objection(coconut, way) is none }

fn Notebook.is_settled(self, stamp: Size) -> Bool { @settled.any(known => known.stamp == stamp) }

// The stamps that are settled for a coconut, or as spares, in the drawer's order.
pub fn Notebook.settled_for(self, needed_by: Size?) -> List<Size> {
  claim every stamp: Size {
    result.has(stamp) == @settled.has(Settled { stamp, needed_by })
  }

  claim result.is_sorted()

  @settled.filter(known => known.needed_by == needed_by).map(known => known.stamp).sorted()
}

pub fn Notebook.found_ways(self, coconut: Size) -> List<Way> {
  require coconut < @ways.size
  claim every way: Way { result.has(way) == has_find(@found, coconut, way) }
  claim is_in_order(result, 0)

  @ways[coconut].filter(way => @is_found(coconut, way))
}

fn Notebook.is_to_find(self, coconut: Size, way: Way) -> Bool {
  @is_left(coconut, way) and not @is_found(coconut, way)
}

pub fn Notebook.still_to_find(self, coconut: Size) -> Int {
  require coconut < @ways.size
  claim result == @ways[coconut].count(way => is_missing(self, coconut, way))

  @ways[coconut].count(way => @is_to_find(coconut, way))
}

// Finds the way on each accepted coconut. Returns those that are new, in the coconuts' order.
pub fn Notebook.note_accepted(edit self, board: Board) -> List<Find> {
  proved require is_same_puzzle(board, @puzzle)
  claim has_noted_move(self, old self, board)
  claim @found == old @found + result and are_fresh(result, old @found, board, board.coconuts.size)

  var fresh = List<Find>()
  for coconut in 0..board.coconuts.size {
    invariant are_fresh(fresh, @found, board, coconut)

    if not board.is_accepted(coconut) { continue }
    way = board.stamps_on(coconut)
    proof solver.accepted_is_a_way(board, @puzzle, coconut, way)
    if not @is_found(coconut, way) { fresh.push(Find { coconut, way }) }
  }

  @found.extend(fresh)
  @settle_needs()
  fresh
}

// Finds the first of a coconut's ways that's still to find, if there is one.
pub fn Notebook.reveal_way(edit self, coconut: Size) -> Way? {
  require coconut < @ways.size
  claim result == first_missing(old self, coconut) and has_revealed(self, old self, coconut)

  way = try @ways[coconut].first_where(way => @is_to_find(coconut, way))
  @found.push(Find { coconut, way })
  @settle_needs()
  way
}

pub fn Notebook.note_hint(edit self, hinted: Settled) {
  proved require is_true(hinted, @puzzle) and @is_worked_out()
  claim has_noted_hint(self, old self, hinted)

  if @is_settled(hinted.stamp) { return }
  @settled.push(hinted)
  @settle_needs()
}

// Each stamp that's settled crosses off ways, which may show that another is needed.
fn Notebook.settle_needs(edit self) {
  claim identical(self, Notebook { ..old self, settled: @settled })
  claim adds_only_needs(self, old @settled) and @is_worked_out()

  while @cheapest_need() is some(need) {
    // This is why no settled stamp is ever wrong.
    proof need_is_true(self, need)
    @settled.push(need)
  }
}

fn Notebook.cheapest_need(self) -> Settled? {
  claim if result is some(need) { is_next_need(self, @settled, need) } else { @is_worked_out() }

  for stamp in 0..@puzzle.pieces.size {
    if @is_settled(stamp) { continue }
    for coconut in 0..@ways.size {
      if @shows_need(coconut, stamp) { return Settled { stamp, needed_by: coconut } }
    }
  }

  none
}

// Whether all the ways that are left for a coconut have been found, and have this stamp.
fn Notebook.shows_need(self, coconut: Size, stamp: Size) -> Bool {
  require coconut < @ways.size
  claim result == follows(self, @settled, coconut, stamp)

  @ways[coconut].all(way => {
    not @is_left(coconut, way) or (way.has(stamp) and @is_found(coconut, way))
  })
}
