import ./postage { Band, Coconut, Rates, Stamp }
import ./sample

test "ways count the stamps' weight and their room" {
  // 5 + 15 would tip A to 27c, and 12 + 15 is too big for B.
  expect ways_to_pay(sample.board(), 0) == [[1, 2], [2, 3]]
  expect ways_to_pay(sample.board(), 1) == [[1, 4]]
}

test "the stamp that one coconut needs is crossed off for the others" {
  expect solve(sample.board())
    == Solution { loads: [[2, 3], [1, 4]], order: [4, 1, 3, 2], dead_ends: 1 }
}

// Identical coconuts that owe 10c up to 602 g and 15c over it, and stamps that weigh 1 g.
fn alike(coconuts: Size, values: [Int]) -> Board {
  Board(
    Rates { bands: [Band { up_to: 602, price: 10 }], top_price: 15 },
    List.filled(coconuts, Coconut { grams: 600, patches: [6] }),
    values.map(value => Stamp { value, size: 2, grams: 1 }),
  )
}

test "one way can contain another" {
  expect ways_to_pay(alike(1, [4, 6, 5]), 0) == [[0, 1], [0, 1, 2]]
}

test "a puzzle with no answer, or with several, isn't solved" {
  expect solve(alike(1, [])) is none
  expect solve(alike(2, [4, 6])) is none
  expect solve(alike(1, [4, 6, 5])) is none
  expect solve(alike(2, [4, 6, 10])) is none
}
