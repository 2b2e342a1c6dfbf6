// Why the solver misses no way to pay, and lists nothing else.
part of solver

// Where the drawer goes on after the chosen stamps.
spec fn after(chosen: [Size]) -> Int {
  if chosen.size == 0 { 0 } else { chosen[chosen.size - 1] + 1 }
}

// Whether the chosen stamps are among the first `count`, in the drawer's order and with no repeats.
spec fn is_rising(chosen: [Size], count: Int) -> Bool {
  every i in 0..chosen.size {
    chosen[i] < count and every j in 0..i { chosen[j] < chosen[i] }
  }
}

// The solver adds up a list of stamps, and the board adds up the stamps that are on a coconut.
proof fn totals_agree(board: Board, other: Board, coconut: Size, chosen: [Size], count: Int) {
  require is_same_puzzle(other, board) and count >= 0
  require is_rising(chosen, count) and agrees(chosen, other, coconut, count)

  spec seen = other.pieces[..count]
  claim chosen.sum(stamp => board.pieces[stamp].stamp.value)
    == seen.sum(piece => if piece.holder() == coconut { piece.stamp.value } else { 0 })
  claim chosen.sum(stamp => board.pieces[stamp].stamp.size)
    == seen.sum(piece => if piece.holder() == coconut { piece.stamp.size } else { 0 })
  claim chosen.sum(stamp => board.pieces[stamp].stamp.grams)
    == seen.sum(piece => if piece.holder() == coconut { piece.stamp.grams } else { 0 })

  decreases count

  if count > 0 {
    if after(chosen) == count {
      totals_agree(board, other, coconut, chosen[..chosen.size - 1], count - 1)
    } else {
      totals_agree(board, other, coconut, chosen, count - 1)
    }
  }
}

// The search never gives up on the start of a real payment as too dear or too big.
proof fn part_of_a_payment(board: Board, other: Board, coconut: Size, chosen: [Size]) {
  require pays(other, board, coconut)
  require is_rising(chosen, board.pieces.size) and agrees(chosen, other, coconut, after(chosen))
  claim chosen.sum(stamp => board.pieces[stamp].stamp.value) <= board.rates.top_price
  claim chosen.sum(stamp => board.pieces[stamp].stamp.size) <= board.coconuts[coconut].patches.sum()

  totals_agree(board, other, coconut, chosen, after(chosen))
  load_fits_the_husk(other, coconut)

  // The chosen stamps are worth no more than the whole payment, which is one of the table's prices.
  prove chosen.sum(stamp => board.pieces[stamp].stamp.value) <= other.paid(coconut)
  prove other.paid(coconut) == other.owed(coconut) <= board.rates.top_price
}

// The search knows a real payment when it has all of it.
proof fn whole_payment(board: Board, other: Board, coconut: Size, chosen: [Size]) {
  require pays(other, board, coconut)
  require is_rising(chosen, board.pieces.size) and agrees(chosen, other, coconut, board.pieces.size)

  spec grams = board.coconuts[coconut].grams + chosen.sum(stamp => board.pieces[stamp].stamp.grams)
  claim chosen.sum(stamp => board.pieces[stamp].stamp.value) == other.paid(coconut)
  claim grams == other.weight(coconut)

  totals_agree(board, other, coconut, chosen, board.pieces.size)
}

// Stamps that add up to their rate, and that went on a bare coconut, are a way.
proof fn shows_a_way(board: Board, trial: Board, coconut: Size, chosen: [Size]) {
  require is_same_puzzle(trial, board) and coconut < board.coconuts.size
  require is_rising(chosen, board.pieces.size) and agrees(chosen, trial, coconut, board.pieces.size)
  require board.coconuts[coconut].grams + chosen.sum(stamp => board.pieces[stamp].stamp.grams)
    <= Int.max_value()
  require chosen.sum(stamp => board.pieces[stamp].stamp.value) == board.rates.price(
    board.coconuts[coconut].grams + chosen.sum(stamp => board.pieces[stamp].stamp.grams)
  )
  claim is_way(chosen, board, coconut)

  totals_agree(board, trial, coconut, chosen, board.pieces.size)
  prove pays(trial, board, coconut)
}

// Two ways that start alike are ordered by what comes next.
proof fn part_after(start: [Size], a: [Size], b: [Size]) {
  require start.is_prefix_of(a) and start.is_prefix_of(b) and b.size > start.size
  require a.size == start.size or a[start.size] < b[start.size]
  claim precedes(a, b)
}

// A set of stamps can be written in only one way, so it's in the list just as it's written.
proof fn way_is_listed(way: [Size], ways: [Way], board: Board, coconut: Size) {
  require is_way(way, board, coconut) and every listed in ways { is_way(listed, board, coconut) }
  require every other: Board {
    if pays(other, board, coconut) { is_listed(ways, other, coconut) }
  }

  claim any listed in ways { listed == way }

  prove every other: Board {
    every listed in ways {
      if pays(other, board, coconut)
          and agrees(way, other, coconut, other.pieces.size)
          and agrees(listed, other, coconut, other.pieces.size) {
        listed == way
      }
    }
  } by {
    same_stamps(listed, way, other, coconut)
  }
}

proof fn same_stamps(a: [Size], b: [Size], board: Board, coconut: Size) {
  require is_rising(a, board.pieces.size) and agrees(a, board, coconut, board.pieces.size)
  require is_rising(b, board.pieces.size) and agrees(b, board, coconut, board.pieces.size)
  claim a == b

  prove every stamp in a { b.has(stamp) }
  prove every stamp in b { a.has(stamp) }

  same_members_sorted(a, b, (x, y) => x < y)
}

// The stamps on an accepted coconut are one of its ways.
pub proof fn accepted_is_a_way(other: Board, board: Board, coconut: Size, way: [Size]) {
  require pays(other, board, coconut) and way == other.stamps_on(coconut)
  claim is_way(way, board, coconut) and agrees(way, other, coconut, other.pieces.size)

  prove agrees(way, other, coconut, other.pieces.size)
}
