import ./sample
import ./solver

fn sample_game() -> Game {
  board = sample.board()
  solution = solver.solve(board) else panic("the sample has one answer")
  dealt = Deal.checked(board, solution) else panic("the sample's answer is right")
  Game { level: :easy, number: 0, deal: dealt, board }
}

// What the clerk says to a line, without the board.
fn Game.remark(edit self, line: Str) -> Text {
  reply = @respond(line) catch mistake { return mistake.message }
  :say(text) = reply else return "goodbye"
  text.split_text("\n\n").last() else panic("a split has a part")
}

test "a deal is played to its end, by way of a dead end" {
  var game = sample_game()
  expect game.remark("a 8 12") == "1 of 2 coconuts accepted."
  expect game.remark("b 8 19") == "The 8c came off A.\n1 of 2 coconuts accepted."
  expect game.remark("a 15")
    == "At 605g, A tips the scale: its rate is up from 20c to 27c.\n"
      + "Thump! Every coconut is exact, and off they roll."
  expect game.remark(each("peel a", "a 5")) == "These coconuts are already in the post."
  expect game.remark("quit") == "goodbye"
}

test "peeling can bring the price back down" {
  var game = sample_game()
  _ = game.remark("a 5 15")
  expect game.remark("a 5") == "The 5c was already on A.\n0 of 2 coconuts accepted."
  expect game.remark("peel 5")
    == "At 599g, A is back down from 27c to 20c.\n0 of 2 coconuts accepted."
}

test "stamps that don't all fit are all refused" {
  var game = sample_game()
  expect game.remark("a 19") == "No room on A: a stamp of size 5 won't fit patches of 4, 3."
  _ = game.remark("b 12")
  before = copy game.board
  expect game.remark("b 5 19") == "No room on B: stamps of size 2, 3, 5 won't fit patches of 5, 2."
  expect game.board == before
}
