// The rules again, from the spec's words. This calls none of the game's code.

fn rate(rates: Rates, grams: Int) -> Int {
  var price = Int(rates.top_price)
  for band in rates.bands.reversed() {
    if grams <= band.up_to { price = band.price }
  }

  price
}

fn fits(stamps: [Stamp], room: [Int]) -> Bool {
  first = stamps.first() else return true
  for patch in 0..room.size {
    var left = copy room
    left[patch] -= first.size
    if left[patch] >= 0 and fits(stamps[1..], left) { return true }
  }

  false
}

// Each set of stamps that pays for a coconut, with a bit for each stamp.
fn paying_sets(board: Board, coconut: Coconut) -> List<Int> {
  var sets = List<Int>(), stamps = List<Stamp>()
  for set in 0..1 << board.pieces.size {
    stamps.clear()
    for i, piece in board.pieces {
      if ((set >> i) & 1) == 1 { stamps.push(piece.stamp) }
    }

    owed = rate(board.rates, coconut.grams + stamps.sum(stamp => stamp.grams))
    if stamps.sum(stamp => stamp.value) == owed and fits(stamps, coconut.patches.map(p => Int(p))) {
      sets.push(set)
    }
  }

  sets
}

// Every answer, as a set for each coconut.
fn all_answers(board: Board) -> List<List<Int>> {
  var answers: List<List<Int>> = [[]]
  for coconut in board.coconuts {
    sets = paying_sets(board, coconut)
    answers = answers.flat_map(begun => {
      sets.filter(set => begun.all(other => (other & set) == 0)).map(set => begun + [set])
    })
  }

  answers
}

fn check_deal(level: Level, number: Int) {
  found = deal(level, number)
  answer = List.filled_by(level.loads.size, coconut => {
    found.answer.stamps_on(coconut).sum(stamp => 1 << stamp)
  })

  expect all_answers(found.start) == [answer]

  board = found.start
  expect board.coconuts.sum(coconut => paying_sets(board, coconut).size - 1) >= level.dead_ends
  expect Set.of(board.pieces.map(piece => piece.stamp.value)).size == board.pieces.size
  expect board.coconuts.all(coconut => Set.of(coconut.patches).size == coconut.patches.size >= 2)
  expect found.answer.pieces.any(piece => piece.spot is none)
  expect found.order.sorted() == board.stamps().filter(i => found.answer.pieces[i].spot is not none)
}

test "an easy or normal deal has exactly one answer, and dead ends" {
  set_time_limit(120s)
  for number in 0..100 {
    check_deal(:easy, number)
    check_deal(:normal, number)
  }
}

test "a hard deal has exactly one answer, and dead ends" {
  set_time_limit(120s)
  for number in 0..25 { check_deal(:hard, number) }
}

test "a number always gives the same deal, and the next gives another" {
  number = each(0, 7, Int.max_value() - 1)
  expect deal(:normal, number) == deal(:normal, number)
  expect deal(:normal, number) != deal(:normal, number + 1)
}
