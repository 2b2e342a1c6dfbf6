// The rules again, from the spec's words. This calls none of the game's code.

fn rate(rates: Rates, grams: Int) -> Int {
  var price = Int(rates.top_price)
  for band in rates.bands.reversed() {
    if grams <= band.up_to { price = band.price }
  }

  price
}

fn fits(stamps: [Stamp], room: [Int]) -> Bool {
  first = stamps.first() else return true
  for patch in 0..room.size {
    var left = copy room
    left[patch] -= first.size
    if left[patch] >= 0 and fits(stamps[1..], left) { return true }
  }

  false
}

// Each set of stamps that pays for a coconut, with a bit for each stamp.
fn paying_sets(board: Board, coconut: Coconut) -> List<Int> {
  var sets = List<Int>(), stamps = List<Stamp>()
  for set in 0..1 << board.pieces.size {
    stamps.clear()
    for i, piece in board.pieces {
      if ((set >> i) & 1) == 1 { stamps.push(piece.stamp) }
    }

    owed = rate(board.rates, coconut.grams + stamps.sum(stamp => stamp.grams))
    if stamps.sum(stamp => stamp.value) == owed and fits(stamps, coconut.patches.map(p => Int(p))) {
      sets.push(set)
    }
  }

  sets
}

// Every answer, as a set for each coconut.
fn all_answers(board: Board) -> List<List<Int>> {
  var answers: List<List<Int>> = [[]]
  for coconut in board.coconuts {
    sets = paying_sets(board, coconut)
    answers = answers.flat_map(begun => {
      sets.filter(set => begun.all(other => (other & set) == 0)).map(set => begun + [set])
    })
  }

  answers
}

// Whether some coconut's stamps tip it into a dearer rate.
fn has_a_raised_rate(answer: Board) -> Bool {
  for i, coconut in answer.coconuts {
    glue = answer.pieces.filter(piece => piece.spot?.coconut == i).sum(piece => piece.stamp.grams)
    if rate(answer.rates, coconut.grams + glue) > rate(answer.rates, coconut.grams) { return true }
  }

  false
}

// What NOTES.md and README.md promise of each level. It's written out here, so that a slip in the
// dealer's own table shows.
table Promise | coconuts: Int | dead_ends: Int {
  easy        | 2             | 1
  normal      | 3             | 3
  hard        | 4             | 7
}

fn check_deal(level: Level, number: Int) {
  promise = Promise.from_name(level.name) else panic("each level has a promise")
  found = deal(level, number)
  expect found.start.coconuts.size == promise.coconuts

  answer = List.filled_by(promise.coconuts, coconut => {
    found.answer.stamps_on(coconut).sum(stamp => 1 << stamp)
  })

  expect all_answers(found.start) == [answer]

  board = found.start
  expect board.coconuts.sum(coconut => paying_sets(board, coconut).size - 1) >= promise.dead_ends
  expect Set.of(board.pieces.map(piece => piece.stamp.value)).size == board.pieces.size
  expect board.coconuts.all(coconut => Set.of(coconut.patches).size == coconut.patches.size >= 2)
  expect found.answer.pieces.count(piece => piece.spot is none) == 2
  expect has_a_raised_rate(found.answer)
  expect found.order.sorted() == board.stamps().filter(i => found.answer.pieces[i].spot is not none)
}

test "an easy or normal deal has one answer, dead ends, two spares and a raised rate" {
  set_time_limit(120s)
  for number in 0..100 {
    check_deal(:easy, number)
    check_deal(:normal, number)
  }
}

test "a hard deal has one answer, dead ends, two spares and a raised rate" {
  set_time_limit(120s)
  for number in 0..25 { check_deal(:hard, number) }
}

test "a number always gives the same deal, and the next gives another" {
  number = each(0, 7, Int.max_value() - 1)
  expect deal(:normal, number) == deal(:normal, number)
  expect deal(:normal, number) != deal(:normal, number + 1)
}
