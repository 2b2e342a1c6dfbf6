import ./dealer { Level }
import ./postage { Coconut }
import ./sample

test "the board shows each stamp where it is, and what each coconut still owes" {
  var board = sample.board()
  expect board.stick(0, [0, 3]) and board.stick(1, [1, 4])
  expect draw(board).lines() == [
    `RATES  up to 600g  up to 625g  heavier`,
    `              20c         27c      35c`,
    "",
    `   _.-""""""-._        _.-""""""-._`,
    ` .'   o __ o   '.    .'   ^ () ^   '.`,
    `| 4 [  15  ]     |  | 5 [   19   ]   |`,
    `| 3 [5 ] .       |  | 2 [8 ]         |`,
    `|                |  |                |`,
    ` '.     A      .'    '.     B      .'`,
    `   '-.______.-'        '-.______.-'`,
    `  590+12 = 602g       605+14 = 619g`,
    `owes 27c, has 20c   owes 27c, has 27c`,
    `     7c short         ** ACCEPTED **`,
    "",
    `DRAWER    5c  8c  12c  15c  19c`,
    `size       2   2    3    4    5`,
    `weight    3g  4g   6g   9g  10g`,
    `stuck on   A   B    -    A    B`,
  ]
}

test "a coconut that's overpaid says by how much" {
  var board = Board(
    Rates { bands: [], top_price: 20 },
    [Coconut { grams: 600, patches: [3] }],
    [Stamp { value: 23, size: 3, grams: 5 }],
  )
  expect verdict(board, 0) == "no stamps yet"
  expect board.stick(0, [0]) and verdict(board, 0) == "3c over"
}

test "a deal fits in 80 columns" {
  level = each(Level.all)
  for number in 0..10 {
    expect draw(dealer.deal(level, number).answer).lines().all(line => line.size < 80)
  }
}
