// A deal from start to finish, and the commands `new`, `look` and `help`.
import ./line { respond }
import ./player { remark, replay, say }
import ./sample
import ./solver

// The puzzle of sample.tests, as a game. Only this module can make one that wasn't dealt.
pub fn sample_game() -> Game {
  board = sample.board()
  solution = solver.solve(board) else panic("the sample has one answer")
  dealt = Deal.checked(board, solution) else panic("the sample's answer is right")
  Game { level: :easy, number: 0, deal: dealt, board, notebook: Notebook(board) }
}

test "a deal is played to its end, by way of a dead end" {
  var game = sample_game()
  expect remark(edit game, "a 8 12") == "Noted for A: 8+12.\n1 of 2 coconuts accepted."
  expect remark(edit game, "b 8 19")
    == "The 8c came off A.\nNoted for B: 8+19.\n1 of 2 coconuts accepted."
  expect remark(edit game, "a 15")
    == "At 605g, A tips the scale: its rate is up from 20c to 27c.\n"
      + "Noted for A: 12+15.\n"
      + "Thump! Every coconut is exact, and off they roll. You took no hints.\n"
      + "Type new for another deal, or quit."
  expect remark(edit game, each("peel a", "a 5", "hint", "reveal a"))
    == "These coconuts are already in the post. Type new for more."
  expect remark(edit game, "peel 12 off a and 8 off b").starts_with("Peel stamps off one coconut")
  expect remark(edit game, "quit") == "(the game ends)"
}

test "after the finish, a mistake is pointed out before the coconuts being in the post" {
  replay(:easy, 3, """
    > hint
    Save the 26c for A, which needs it.
    > A 8 14 26; B 1 35; peel 10
    Nothing on that line was done. At command 3, you would have been told:
    The 10c is already in the drawer.
    > A 8+14+26; B 1+35; look
    === easy deal 3 ===
    stuck on   B   A    -    A    -    A    B
    At 596g, A tips the scale: its rate is up from 40c to 48c.
    Noted for A: 8+14+26.
    Noted for B: 1+35.
    Thump! Every coconut is exact, and off they roll. You took 1 hint.
    Type new for another deal, or quit.
    Thump! Every coconut is exact, and off they roll. You took 1 hint.
    Type new for another deal, or quit.
    > A 17
    These coconuts are already in the post. Type new for more.
    > peel all
    These coconuts are already in the post. Type new for more.
    > peel 10
    The 10c is already in the drawer.
    > peel 8 A B
    Peel stamps off one coconut at a time, or name just the stamps.
    > reveal A A
    Name one coconut to reveal.
    > hint; new easy 1
    These coconuts are already in the post. Type new for more.
    """)
}

test "a new deal starts afresh, and keeps the level unless it's given one" {
  var game = sample_game()
  _ = say(edit game, "hint")
  expect remark(edit game, "new hard 7") == "A fresh row of coconuts rolls in."
  expect game == Game(:hard, 7)
  _ = say(edit game, "new 8")
  expect game == Game(:hard, 8)
}

test "new takes any number up to the largest, and its words in any order" {
  replay(:easy, 3, """
    > new -1
    New takes easy, normal or hard, and a deal's number, as in: new hard 7
    > new easy hard
    New takes easy, normal or hard, and a deal's number, as in: new hard 7
    > new 9223372036854775808
    New takes easy, normal or hard, and a deal's number, as in: new hard 7
    > new 9223372036854775807
    === easy deal 9223372036854775807 ===
    stuck on   -    -    -    -    -    -    -
    A fresh row of coconuts rolls in.
    > new 2 NORMAL
    === normal deal 2 ===
    stuck on   -   -   -   -    -    -    -    -    -    -
    A fresh row of coconuts rolls in.
    > new deal 1
    === normal deal 1 ===
    stuck on   -   -   -    -    -    -    -    -    -    -
    A fresh row of coconuts rolls in.
    > hint
    Save the 23c for C, which needs it.
    """)
}

test "notes, look and help change nothing, and a hint only counts itself and is noted" {
  var game = sample_game()
  _ = say(edit game, "a 5 8")
  _ = say(edit game, "b 19")
  before = copy game
  expect respond(edit game, each("look", ""))
    == :play_on("{game.screen()}\n0 of 2 coconuts accepted.")
  expect respond(edit game, "help") == :play_on("{help.rules}\n\n{help.commands}")
  expect remark(edit game, "notes") == "A: 2 still to find\nB: 1 still to find"
  expect game == before

  _ = say(edit game, "hint")
  var notebook = copy before.notebook
  notebook.note_hint(Settled { stamp: 1, needed_by: 1 })
  expect game == Game { ..before, hints_taken: 1, notebook }
}

test "help explains notes, reveal and the semicolon" {
  var game = sample_game()
  text = remark(edit game, "help")
  expect text.contains("\nnotes ") and text.contains("\nreveal A ")
  expect text.contains("\npeel A; A 7 ")
}

test "h is help, and costs no hint" {
  var game = Game(:easy, 3)
  text = "{help.rules}\n\n{help.commands}"
  expect respond(edit game, "h") == :play_on(text)
  expect respond(edit game, "H; notes")
    == :play_on("{text}\nA: 1 still to find\nB: 2 still to find")
  expect game == Game(:easy, 3)
  expect remark(edit game, "A 8 14 26; B 1 35").contains("You took no hints.")
  expect respond(edit game, "h") == :play_on(text)
}
