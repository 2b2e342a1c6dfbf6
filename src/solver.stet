// Solves a puzzle as a person could, with no guessing: list each coconut's ways to pay, find a
// stamp that one coconut can't do without, and cross off the other coconuts' ways that use it.
part proofs/solver

import ./board { Board, is_answer, is_same_puzzle, load_fits_the_husk, shows_room }

// A set of stamps that fits on a coconut and pays for it exactly.
pub type Way = List<Size>

pub data Solution {
  // The one way that's left for each coconut.
  loads: List<Way>,
  // The stamps of those ways, in the order in which they turned out to be needed.
  order: List<Size>,
  // How many ways would pay for one coconut but leave the deal impossible.
  dead_ends: Int,
}

// Whether `other` is this puzzle with a coconut paid for.
pub spec fn pays(other: Board, board: Board, coconut: Size) -> Bool {
  is_same_puzzle(other, board) and coconut < other.coconuts.size and other.is_accepted(coconut)
}

// Whether a way has just the stamps that a coconut carries, among the first `count` stamps.
pub spec fn agrees(way: [Size], other: Board, coconut: Size, count: Int) -> Bool {
  count <= other.pieces.size
    and way.all(stamp => stamp < other.pieces.size)
    and every i in 0..count { way.has(i) == (other.pieces[i].holder() == coconut) }
}

// Whether the stamps that a coconut carries are one of these ways.
pub spec fn is_listed(ways: [Way], other: Board, coconut: Size) -> Bool {
  any way in ways { agrees(way, other, coconut, other.pieces.size) }
}

// Whether a coconut can carry just these stamps, and be accepted. They're in the drawer's order.
pub spec fn is_way(way: [Size], board: Board, coconut: Size) -> Bool {
  is_rising(way, board.pieces.size) and any other: Board {
    pays(other, board, coconut) and agrees(way, other, coconut, other.pieces.size)
  }
}

// Whether `a` has the earlier stamp where two ways first differ, or runs out there.
spec fn precedes(a: [Size], b: [Size]) -> Bool {
  any at in 0..b.size {
    at <= a.size and (every i in 0..at { a[i] == b[i] }) and (at == a.size or a[at] < b[at])
  }
}

// Whether these are all of a coconut's ways and nothing else, in order, and so with no repeats.
pub spec fn lists_the_ways(ways: [Way], board: Board, coconut: Size) -> Bool {
  (every other: Board {
    if pays(other, board, coconut) { is_listed(ways, other, coconut) }
  })
    and (every way: Way { ways.has(way) == is_way(way, board, coconut) })
    and is_in_order(ways, 0)
}

pub spec fn is_in_order(ways: [Way], from: Size) -> Bool {
  every i in from..ways.size {
    every j in from..i { precedes(ways[j], ways[i]) }
  }
}

// Whether every answer to the puzzle gives each coconut just its load.
pub spec fn leaves_no_choice(loads: [Way], board: Board) -> Bool {
  loads.size == board.coconuts.size and every other: Board {
    if is_answer(other, board) {
      every coconut in 0..loads.size { agrees(loads[coconut], other, coconut, other.pieces.size) }
    }
  }
}

// Whether these are some of each coconut's ways, and nothing more can be crossed off: if a stamp
// is in all that one coconut has left, it's in none of another's.
pub spec fn is_at_a_stop(left: [List<Way>], board: Board) -> Bool {
  left.size == board.coconuts.size and every coconut in 0..left.size {
    (every way in left[coconut] { is_way(way, board, coconut) }) and every stamp: Size {
      if left[coconut].all(way => way.has(stamp)) {
        every other in 0..left.size {
          other == coconut or left[other].all(way => not way.has(stamp))
        }
      }
    }
  }
}

// Whether crossing off, in any order, only stops when no coconut has two ways left.
pub spec fn needs_no_guessing(board: Board) -> Bool {
  every left: List<List<Way>> {
    if is_at_a_stop(left, board) {
      every coconut in 0..left.size {
        every way in left[coconut] { way == left[coconut][0] }
      }
    }
  }
}

// Whether no answer to the puzzle has been crossed off.
spec fn keeps_every_answer(ways: [List<Way>], board: Board) -> Bool {
  ways.size == board.coconuts.size and every other: Board {
    if is_answer(other, board) {
      every coconut in 0..ways.size { is_listed(ways[coconut], other, coconut) }
    }
  }
}

// Every way to pay for a coconut from a full drawer, ignoring the other coconuts.
pub fn ways_to_pay(board: Board, coconut: Size) -> List<Way> {
  require coconut < board.coconuts.size and board.pieces.all(piece => piece.spot is none)
  claim lists_the_ways(result, board, coconut)

  var ways = List<Way>(), chosen = List<Size>()
  extend_way(board, coconut, edit chosen, edit ways)
  prove every way: Way {
    if is_way(way, board, coconut) { ways.has(way) }
  } by {
    way_is_listed(way, ways, board, coconut)
  }

  ways
}

// Adds each way that's made of the chosen stamps and any that come after them in the drawer.
fn extend_way(board: Board, coconut: Size, edit chosen: Way, edit ways: List<Way>) {
  proved require coconut < board.coconuts.size and board.pieces.all(piece => piece.spot is none)
  proved require is_rising(chosen, board.pieces.size)
  claim chosen == old chosen and (old ways).is_prefix_of(ways)
  claim every other: Board {
    if pays(other, board, coconut) and agrees(chosen, other, coconut, after(chosen)) {
      is_listed(ways, other, coconut)
    }
  }

  spec had = (old ways).size
  claim every i in had..ways.size {
    is_way(ways[i], board, coconut) and chosen.is_prefix_of(ways[i])
  }

  claim is_in_order(ways, had)

  value = chosen.sum(stamp => board.pieces[stamp].stamp.value)
  size = chosen.sum(stamp => board.pieces[stamp].stamp.size)
  prove every other: Board {
    if pays(other, board, coconut) and agrees(chosen, other, coconut, after(chosen)) {
      value <= board.rates.top_price and size <= board.coconuts[coconut].patches.sum()
    }
  } by {
    part_of_a_payment(board, other, coconut, chosen)
  }

  if value > board.rates.top_price or size > board.coconuts[coconut].patches.sum() { return }

  grams = chosen.sum(stamp => board.pieces[stamp].stamp.grams)
  prove every other: Board {
    if pays(other, board, coconut) and agrees(chosen, other, coconut, board.pieces.size) {
      value == board.rates.price(board.coconuts[coconut].grams + grams)
        and shows_room(other, board, coconut, chosen)
    }
  } by {
    whole_payment(board, other, coconut, chosen)
  }

  if value == board.rates.price(board.coconuts[coconut].grams + grams) {
    var trial = copy board
    if trial.stick(coconut, chosen) {
      proof shows_a_way(board, trial, coconut, chosen)
      ways.push(chosen)
    }
  }

  // An exact set goes on too, since one more stamp may tip it into a band that it pays exactly.
  first = if chosen.last() is some(last) { last + 1 } else { 0 }
  for stamp in first..board.pieces.size {
    invariant chosen == old chosen and (old ways).is_prefix_of(ways)

    // A payment that starts with the chosen stamps is listed, or its next stamp is still to come.
    invariant every other: Board {
      if pays(other, board, coconut) and agrees(chosen, other, coconut, first) {
        is_listed(ways, other, coconut)
          or (agrees(chosen, other, coconut, stamp)
            and not agrees(chosen, other, coconut, board.pieces.size))
      }
    }

    // The ways so far go on from the chosen stamps with an earlier stamp than this, if with any.
    invariant every i in had..ways.size {
      is_way(ways[i], board, coconut)
        and chosen.is_prefix_of(ways[i])
        and (ways[i].size == chosen.size or ways[i][chosen.size] < stamp)
    }

    invariant is_in_order(ways, had)

    spec earlier = ways
    chosen.push(stamp)
    extend_way(board, coconut, edit chosen, edit ways)
    _ = chosen.pop()
    prove every i in earlier.size..ways.size {
      every j in had..earlier.size { precedes(ways[j], ways[i]) }
    } by {
      part_after(chosen, ways[j], ways[i])
    }
  }
}

// Returns none unless crossing off leaves each coconut exactly one way. Nothing that's crossed off
// could be part of an answer, so a puzzle that's solved here has no other answer.
pub fn solve(board: Board) -> Solution? {
  proved require board.pieces.all(piece => piece.spot is none)
  claim if result is some(solution) { leaves_no_choice(solution.loads, board) }
  claim if result is not none { needs_no_guessing(board) }

  var ways = List.filled_by(board.coconuts.size, coconut => ways_to_pay(board, coconut))
  dead_ends = ways.sum(left => left.size - 1)

  var order = List<Size>()
  while next_need(ways, order) is some((coconut, stamp)) {
    invariant keeps_every_answer(ways, board)

    // Whoever crosses off until they have to stop has crossed off all that the solver has.
    invariant every left: List<List<Way>> {
      if is_at_a_stop(left, board) {
        every other in 0..left.size {
          every way in left[other] { ways[other].has(way) }
        }
      }
    }

    // Every answer has this stamp on this coconut, so no other coconut's way in an answer uses it.
    prove every answer: Board {
      if is_answer(answer, board) {
        stamp < answer.pieces.size and answer.pieces[stamp].holder() == coconut
      }
    }

    order.push(stamp)
    for other in 0..ways.size {
      if other != coconut { ways[other].retain(way => not way.has(stamp)) }
    }
  }

  if ways.any(left => left.size != 1) { return none }
  Solution { loads: ways.map(left => left[0]), order, dead_ends }
}

// Finds a coconut with a stamp that's in all of its ways and isn't known yet. The coconut with the
// fewest ways comes first, as that's the easiest to see, and then its dearest stamp.
fn next_need(ways: [List<Way>], known: [Size]) -> (Size, Size)? {
  claim if result is some((coconut, stamp)) {
    coconut < ways.size and ways[coconut].all(way => way.has(stamp))
  }

  for coconut in List.filled_by(ways.size, i => Size(i)).sorted_by(i => ways[i].size) {
    first = ways[coconut].first() else return none
    needed = first.last_where(stamp => {
      not known.has(stamp) and ways[coconut].all(way => way.has(stamp))
    })

    if needed is some(stamp) { return (coconut, stamp) }
  }

  none
}

// If the loads leave no choice, any two answers have the same stamps on the same coconuts.
pub proof fn answers_are_alike(loads: [Way], board: Board, a: Board, b: Board) {
  require leaves_no_choice(loads, board) and is_answer(a, board) and is_answer(b, board)
  claim every i in 0..a.pieces.size { a.pieces[i].holder() == b.pieces[i].holder() }

  prove every coconut in 0..loads.size {
    agrees(loads[coconut], a, coconut, a.pieces.size)
      and agrees(loads[coconut], b, coconut, a.pieces.size)
  }

  prove every i in 0..a.pieces.size {
    if a.pieces[i].spot is some(spot) {
      loads[spot.coconut].has(i) and b.pieces[i].holder() == spot.coconut
    }
  }

  prove every i in 0..a.pieces.size {
    if b.pieces[i].spot is some(spot) {
      loads[spot.coconut].has(i) and a.pieces[i].holder() == spot.coconut
    }
  }
}
