// Refused lines: they change nothing, they say why, and their examples can be typed.
import ./dealer { Level }
import ./game { Game, sample_game }
import ./line { respond }
import ./player { remark, replay, say }
import ./random_commands { RandomMove, scramble }

fn told_at(number: Int) -> Text {
  "Nothing on that line was done. At command {number}, you would have been told:\n"
}

test "each kind of mistyped move gets its own complaint" {
  replay(:easy, 3, """
    > A 8
    === easy deal 3 ===
    stuck on   -   A    -    -    -    -    -
    At 581g, A tips the scale: its rate is up from 40c to 48c.
    0 of 2 coconuts accepted.
    > C 8
    There's no coconut C. They run from A to B.
    > B 1 1
    There's only one 1c stamp.
    > A B 1
    Name one coconut and its stamps, as in: A 1
    > peel
    Peel what? Name a stamp, a coconut or all.
    > peel 8 off B
    The 8c is on A.
    > peel 10 8 off B
    The 10c is already in the drawer.
    > peel all 8
    I didn't follow that. Type help to see the commands.
    > 8 off A
    To take a stamp off, start the line with peel.
    > peel A onto B
    Peeled stamps go in the drawer. To move one, stick it on the other coconut.
    > peel 8 8 A A
    === easy deal 3 ===
    stuck on   -   -    -    -    -    -    -
    At 575g, A is back down from 48c to 40c.
    0 of 2 coconuts accepted.
    > peel all
    There's nothing there to peel.
    """)
}

test "a mistyped line gets just its first complaint, and changes nothing" {
  var game = sample_game()
  _ = say(edit game, "b 19")
  before = copy game
  obeyed = each("", "a 8 12;", "peel b;", "hint; reveal a; notes;", "new 3; new 4;")
  rest = each("", "; hint", "; quit", "; peel")
  lead_in = if obeyed == "" { "" } else { told_at(obeyed.count(";") + 1) }
  expect remark(edit game, "{obeyed} a 99 {rest}") == "{lead_in}There's no 99c stamp."
  expect game == before
}

test "a move that's refused takes back the rest of its line" {
  var game = sample_game()
  before = copy game
  expect remark(edit game, "a 8 12; hint; a 19").starts_with("{told_at(3)}No room on A")
  expect game == before
  expect remark(edit game, "a 12 15; b 8 19; hint")
    == "Nothing on that line was done. The deal would be finished before command 3.\n"
      + "To finish it, type the line again and stop before that command."
  expect game == before
}

test "nothing after a complaint is carried out" {
  replay(:easy, 3, """
    > B 1 99; hint
    There's no 99c stamp.
    > peel A; A 8
    There's nothing there to peel.
    > notes; look
    === easy deal 3 ===
    stuck on   -   -    -    -    -    -    -
    A: 1 still to find
    B: 2 still to find
    0 of 2 coconuts accepted.
    """)
}

test "a complaint about a later command says that nothing was done, and which command it was" {
  replay(:easy, 3, """
    > A 8
    === easy deal 3 ===
    stuck on   -   A    -    -    -    -    -
    At 581g, A tips the scale: its rate is up from 40c to 48c.
    0 of 2 coconuts accepted.
    > peel A; peel 8
    Nothing on that line was done. At command 2, you would have been told:
    The 8c is already in the drawer.
    > ; hint;; reveal B; B 99; quit
    Nothing on that line was done. At command 3, you would have been told:
    There's no 99c stamp.
    > new easy 1; B 35
    Nothing on that line was done. At command 2, you would have been told:
    There's no 35c stamp.
    > A 14; A 35 1 17
    Nothing on that line was done. At command 2, you would have been told:
    No room on A: stamps of size 2, 4, 5, 5, 3 won't fit patches of 3, 4, 5.
    > ;B 99; hint
    There's no 99c stamp.
    > look; notes
    === easy deal 3 ===
    stuck on   -   A    -    -    -    -    -
    0 of 2 coconuts accepted.
    A: 1 still to find
    B: 2 still to find
    """)
}

test "a part with only small words is numbered, since it's a look" {
  var game = sample_game()
  expect remark(edit game, "the; ; ,; a 99") == "{told_at(3)}There's no 99c stamp."
}

test "a line that's taken back doesn't call an unfinished deal finished" {
  replay(:easy, 3, """
    > A 8 14 26
    === easy deal 3 ===
    stuck on   -   A    -    A    -    A    -
    At 596g, A tips the scale: its rate is up from 40c to 48c.
    Noted for A: 8+14+26.
    1 of 2 coconuts accepted.
    > B 1 35; peel B
    Nothing on that line was done. The deal would be finished before command 2.
    To finish it, type the line again and stop before that command.
    > notes
    A: 0 still to find; needs 8c, 14c, 26c
      8+14+26
    B: 1 still to find
    > B 1 35
    === easy deal 3 ===
    stuck on   B   A    -    A    -    A    B
    Noted for B: 1+35.
    Thump! Every coconut is exact, and off they roll. You took no hints.
    Type new for another deal, or quit.
    > hint
    These coconuts are already in the post. Type new for more.
    > look; hint
    Nothing on that line was done. At command 2, you would have been told:
    These coconuts are already in the post. Type new for more.
    > new easy 3; B 1 35; A 8 14 26; notes; reveal A; quit
    Nothing on that line was done. The deal would be finished before command 5.
    To finish it, type the line again and stop before that command.
    > look
    === easy deal 3 ===
    stuck on   B   A    -    A    -    A    B
    Thump! Every coconut is exact, and off they roll. You took no hints.
    Type new for another deal, or quit.
    """)
}

test "a command that's mistyped after the line has finished the deal gets its own complaint" {
  var game = sample_game()
  expect remark(edit game, "a 12 15; b 8 19; peel 5")
    == "{told_at(3)}The 5c is already in the drawer."
}

test "the example of a move is one that fits, even if the cheapest stamp doesn't" {
  // The 2c is of size 5 here, and A's patches are of 3 and 4.
  var game = Game(:easy, 2)
  expect game.opening().ends_with("To stick the 4c on coconut A, type: A 4. For more, type help.")
  expect remark(edit game, "stick") == "Name one coconut and its stamps, as in: A 4"
  expect remark(edit game, "A 2").starts_with("No room on A")
  expect remark(edit game, "A 4").ends_with("0 of 2 coconuts accepted.")
}

test "the example of a move fits once the mistyped line is taken back" {
  var game = sample_game()
  _ = say(edit game, "a 12 15")
  complaint = "Name one coconut and its stamps, as in: A 12"
  expect remark(edit game, "stick") == complaint
  expect remark(edit game, each("peel a; stick", "new hard 7; stick")) == "{told_at(2)}{complaint}"
}

test "the example of a move fits the board that I'm left with, even if A is full" {
  replay(:easy, 2, """
    > stick
    Name one coconut and its stamps, as in: A 4
    > A 2
    No room on A: a stamp of size 5 won't fit patches of 3, 4.
    > A 18 19
    === easy deal 2 ===
    stuck on    -   -   -    -    -    A    A
    0 of 2 coconuts accepted.
    > stick
    Name one coconut and its stamps, as in: A 18
    > peel A; stick
    Nothing on that line was done. At command 2, you would have been told:
    Name one coconut and its stamps, as in: A 18
    > new easy 3; stick
    Nothing on that line was done. At command 2, you would have been told:
    Name one coconut and its stamps, as in: A 18
    > A 18
    === easy deal 2 ===
    stuck on    -   -   -    -    -    A    A
    The 18c was already on A.
    0 of 2 coconuts accepted.
    """)
}

// Types the example that some text gives, in a copy of the game, and fails if that's refused.
fn try_example(take game: Game, text: Str, lead_in: Str) {
  (_, some(rest)) = text.cut_text(lead_in) else panic("no example in: {text}")
  expect respond(edit game, rest.cut('.').0) is :play_on(_)
}

fn try_complaints(take game: Game) {
  for mistyped in ["stick", "new what", "new easy 3; stick"] {
    complaint = remark(edit game, mistyped)
    try_example(game, complaint, "as in: ")
  }
}

test "whatever a fresh deal gives as an example is obeyed" {
  set_time_limit(120s)
  level = each(Level.all)
  for number in 0..40 {
    game = Game(level, number)
    try_example(game, game.opening(), "type: ")
    try_complaints(game)
  }
}

test "after any moves, whatever a complaint gives as an example is obeyed" (
  number: u8,
  moves: List<RandomMove>,
) {
  set_time_limit(120s)
  var game = Game(:normal, number)
  scramble(edit game, moves)
  if not game.board.is_finished() { try_complaints(game) }
}
