import ./plain_rules { all_answers, paying_sets, rate }

// Whether some coconut's stamps tip it into a dearer rate.
fn has_a_raised_rate(answer: Board) -> Bool {
  for i, coconut in answer.coconuts {
    glue = answer.pieces.filter(piece => piece.spot?.coconut == i).sum(piece => piece.stamp.grams)
    if rate(answer.rates, coconut.grams + glue) > rate(answer.rates, coconut.grams) { return true }
  }

  false
}

// What NOTES.md and README.md promise of each level. It's written out here, so that a slip in the
// dealer's own table shows.
table Promise | coconuts: Int | dead_ends: Int {
  easy        | 2             | 1
  normal      | 3             | 3
  hard        | 4             | 7
}

fn check_deal(level: Level, number: Int) {
  promise = Promise.from_name(level.name) else panic("each level has a promise")
  found = deal(level, number)
  expect found.start.coconuts.size == promise.coconuts

  answer = List.filled_by(promise.coconuts, coconut => {
    found.answer.stamps_on(coconut).sum(stamp => 1 << stamp)
  })

  expect all_answers(found.start) == [answer]

  board = found.start
  expect board.coconuts.sum(coconut => paying_sets(board, coconut).size - 1) >= promise.dead_ends
  expect Set.of(board.pieces.map(piece => piece.stamp.value)).size == board.pieces.size
  expect board.coconuts.all(coconut => Set.of(coconut.patches).size == coconut.patches.size >= 2)
  expect found.answer.pieces.count(piece => piece.spot is none) == 2
  expect has_a_raised_rate(found.answer)
  expect found.order.sorted() == board.stamps().filter(i => found.answer.pieces[i].spot is not none)
}

test "an easy or normal deal has one answer, dead ends, two spares and a raised rate" {
  set_time_limit(120s)
  for number in 0..100 {
    check_deal(:easy, number)
    check_deal(:normal, number)
  }
}

test "a hard deal has one answer, dead ends, two spares and a raised rate" {
  set_time_limit(120s)
  for number in 0..25 { check_deal(:hard, number) }
}

test "a number always gives the same deal, and the next gives another" {
  number = each(0, 7, Int.max_value() - 1)
  expect deal(:normal, number) == deal(:normal, number)
  expect deal(:normal, number) != deal(:normal, number + 1)
}
