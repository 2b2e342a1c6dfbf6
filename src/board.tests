import ./sample

test "a coconut is accepted at exactly its rate, and not under or over" {
  var board = sample.board()
  expect board.place(2, Spot { coconut: 0, patch: 1 }) and not board.is_accepted(0)
  expect board.place(1, Spot { coconut: 0, patch: 0 }) and board.is_accepted(0)
  expect (board.weight(0), board.paid(0)) == (600, 20)
  expect not board.is_finished()

  expect board.place(0, Spot { coconut: 0, patch: 0 }) and not board.is_accepted(0)
  board.peel([0])
  expect board.is_accepted(0)
}

test "the stamps' own weight can raise the price" {
  var board = sample.board()
  expect board.place(0, Spot { coconut: 0, patch: 1 })
  expect board.place(3, Spot { coconut: 0, patch: 0 })
  expect (board.paid(0), board.weight(0), Int(board.owed(0))) == (20, 602, 27)
  expect not board.is_accepted(0)
}
