// The notebook in worked games: finding ways, settling stamps, `notes` and `reveal`. Random games
// are in notebook_model.tests.
import ./game { Game }
import ./player { remark, replay, say, type_lines }

test "a dead end is crossed off once another coconut needs its stamp" {
  replay(:easy, 3, """
    > notes
    A: 1 still to find
    B: 2 still to find
    > B 10 26
    === easy deal 3 ===
    stuck on   -   -    B    -    -    B    -
    Noted for B: 10+26.
    1 of 2 coconuts accepted.
    > notes
    A: 1 still to find
    B: 1 still to find
      10+26
    > A 8 14 26
    === easy deal 3 ===
    stuck on   -   A    B    A    -    A    -
    The 26c came off B.
    At 596g, A tips the scale: its rate is up from 40c to 48c.
    Noted for A: 8+14+26.
    1 of 2 coconuts accepted.
    > notes
    A: 0 still to find; needs 8c, 14c, 26c
      8+14+26
    B: 1 still to find
      10+26 (no: A needs the 26c)
    > peel B
    === easy deal 3 ===
    stuck on   -   A    -    A    -    A    -
    1 of 2 coconuts accepted.
    > B 35 1
    === easy deal 3 ===
    stuck on   B   A    -    A    -    A    B
    Noted for B: 1+35.
    Thump! Every coconut is exact, and off they roll. You took no hints.
    Type new for another deal, or quit.
    > notes
    A: 0 still to find; needs 8c, 14c, 26c
      8+14+26
    B: 0 still to find; needs 1c, 35c
      1+35
      10+26 (no: A needs the 26c)
    """)
}

test "a stick or a peel finds a way just once, and one need crosses off ways of two coconuts" {
  replay(:normal, 1, """
    > A 6 7 23
    === normal deal 1 ===
    stuck on   -   A   A    -    -    -    -    A    -    -
    At 805g, A tips the scale: its rate is up from 30c to 36c.
    Noted for A: 6+7+23.
    1 of 3 coconuts accepted.
    > peel 6
    === normal deal 1 ===
    stuck on   -   -   A    -    -    -    -    A    -    -
    At 796g, A is back down from 36c to 30c.
    Noted for A: 7+23.
    1 of 3 coconuts accepted.
    > A 6
    === normal deal 1 ===
    stuck on   -   A   A    -    -    -    -    A    -    -
    At 805g, A tips the scale: its rate is up from 30c to 36c.
    1 of 3 coconuts accepted.
    > peel A
    === normal deal 1 ===
    stuck on   -   -   -    -    -    -    -    -    -    -
    At 789g, A is back down from 36c to 30c.
    0 of 3 coconuts accepted.
    > B 5 14 23
    === normal deal 1 ===
    stuck on   B   -   -    -    B    -    -    B    -    -
    Noted for B: 5+14+23.
    1 of 3 coconuts accepted.
    > notes
    A: 2 still to find
      6+7+23
      7+23
    B: 2 still to find
      5+14+23
    C: 1 still to find
    > C 12 16 23
    === normal deal 1 ===
    stuck on   B   -   -    C    B    C    -    C    -    -
    The 23c came off B.
    Noted for C: 12+16+23.
    1 of 3 coconuts accepted.
    > notes
    A: 1 still to find
      6+7+23 (no: C needs the 23c)
      7+23 (no: C needs the 23c)
    B: 1 still to find
      5+14+23 (no: C needs the 23c)
    C: 0 still to find; needs 12c, 16c, 23c
      12+16+23
    """)
}

test "one move finds two ways, and one need leads to another" {
  replay(:normal, 2, """
    > A 24 33 4
    === normal deal 2 ===
    stuck on   -   A   -   -    -    A    -    -    A    -
    At 792g, A tips the scale: its rate is up from 49c to 57c.
    0 of 3 coconuts accepted.
    > B 1 52
    === normal deal 2 ===
    stuck on   B   A   -   -    -    A    -    -    A    B
    At 789g, B tips the scale: its rate is up from 49c to 57c.
    0 of 3 coconuts accepted.
    > B 4
    === normal deal 2 ===
    stuck on   B   B   -   -    -    A    -    -    A    B
    The 4c came off A.
    Noted for A: 24+33.
    Noted for B: 1+4+52.
    2 of 3 coconuts accepted.
    > NOTES
    A: 6 still to find
      24+33
    B: 1 still to find
      1+4+52
    C: 1 still to find
    > C 7 33
    === normal deal 2 ===
    stuck on   B   B   -   C    -    A    -    -    C    B
    The 33c came off A.
    Noted for C: 7+33.
    2 of 3 coconuts accepted.
    > notes
    A: 1 still to find
      24+33 (no: C needs the 33c)
    B: 0 still to find; needs 1c, 4c, 52c
      1+4+52
    C: 0 still to find; needs 7c, 33c
      7+33
    """)
}

test "hints settle needs and spares, which cross off ways whether they're found or not" {
  replay(:hard, 1, """
    > A 9 21 32
    === hard deal 1 ===
    stuck on   -   -   A    -    -    -    A    -    A    -    -    -    -    -
    At 811g, A tips the scale: its rate is up from 58c to 62c.
    Noted for A: 9+21+32.
    1 of 4 coconuts accepted.
    > peel A
    === hard deal 1 ===
    stuck on   -   -   -    -    -    -    -    -    -    -    -    -    -    -
    At 786g, A is back down from 62c to 58c.
    0 of 4 coconuts accepted.
    > C 4 9 54
    === hard deal 1 ===
    stuck on   -   C   C    -    -    -    -    -    -    -    -    -    -    C
    At 826g, C tips the scale: its rate is up from 62c to 67c.
    Noted for C: 4+9+54.
    1 of 4 coconuts accepted.
    > peel C
    === hard deal 1 ===
    stuck on   -   -   -    -    -    -    -    -    -    -    -    -    -    -
    At 802g, C is back down from 67c to 62c.
    0 of 4 coconuts accepted.
    > D 54
    === hard deal 1 ===
    stuck on   -   -   -    -    -    -    -    -    -    -    -    -    -    D
    At 855g, D tips the scale: its rate is up from 67c to 74c.
    0 of 4 coconuts accepted.
    > hint
    Peel the 54c off D: it's a spare.
    > peel 54
    === hard deal 1 ===
    stuck on   -   -   -    -    -    -    -    -    -    -    -    -    -    -
    At 845g, D is back down from 74c to 67c.
    0 of 4 coconuts accepted.
    > B 1
    === hard deal 1 ===
    stuck on   B   -   -    -    -    -    -    -    -    -    -    -    -    -
    0 of 4 coconuts accepted.
    > hint
    Peel the 1c off B: A needs it.
    > hint
    Peel the 1c off B: A needs it.
    > peel 1
    === hard deal 1 ===
    stuck on   -   -   -    -    -    -    -    -    -    -    -    -    -    -
    0 of 4 coconuts accepted.
    > B 13
    === hard deal 1 ===
    stuck on   -   -   -    -    B    -    -    -    -    -    -    -    -    -
    0 of 4 coconuts accepted.
    > hint
    Peel the 13c off B: it's a spare.
    > notes
    A: 3 still to find; needs 1c
      9+21+32 (no: it lacks the 1c)
    B: 4 still to find
    C: 3 still to find
      4+9+54 (no: the 54c is a spare)
    D: 2 still to find
    Spare: 13c, 54c
    """)
}

test "reveals count as hints, and are refused after the finish" {
  replay(:easy, 1, """
    > reveal A
    2+12+15 pays for A, but may not be the answer.
    > notes
    A: 1 still to find
      2+12+15
    B: 1 still to find
    > Reveal the a
    3+26 pays for A, but may not be the answer.
    > reveal A
    There's nothing left to find for A.
    > notes
    A: 0 still to find
      2+12+15
      3+26
    B: 1 still to find
    > A 2 12 15
    === easy deal 1 ===
    stuck on   A   -    -   -    A    A    -
    At 543g, A tips the scale: its rate is up from 21c to 29c.
    1 of 2 coconuts accepted.
    > B 3 26
    === easy deal 1 ===
    stuck on   A   B    -   -    A    A    B
    At 531g, B tips the scale: its rate is up from 21c to 29c.
    Noted for B: 3+26.
    Thump! Every coconut is exact, and off they roll. You took 2 hints.
    Type new for another deal, or quit.
    > reveal B
    These coconuts are already in the post. Type new for more.
    > notes
    A: 0 still to find; needs 2c, 12c, 15c
      2+12+15
      3+26 (no: B needs the 3c)
    B: 0 still to find; needs 3c, 26c
      3+26
    """)
}

test "reveal passes over a way that's crossed off" {
  replay(:hard, 1, """
    > reveal A
    1+4+11+14+32 pays for A, but may not be the answer.
    > reveal A
    1+9+14+38 pays for A, but may not be the answer.
    > reveal D
    4+32+38 pays for D, but may not be the answer.
    > reveal D
    32+42 pays for D, but may not be the answer.
    > notes
    A: 2 still to find
      1+4+11+14+32 (no: D needs the 32c)
      1+9+14+38
    B: 5 still to find
    C: 4 still to find
    D: 0 still to find; needs 32c
      4+32+38
      32+42
    > reveal A
    1+13+14+34 pays for A, but may not be the answer.
    > reveal C
    4+9+14+40 pays for C, but may not be the answer.
    > reveal C
    4+9+54 pays for C, but may not be the answer.
    > notes
    A: 1 still to find
      1+4+11+14+32 (no: D needs the 32c)
      1+9+14+38
      1+13+14+34
    B: 5 still to find
    C: 2 still to find
      4+9+14+40
      4+9+54
    D: 0 still to find; needs 32c
      4+32+38
      32+42
    """)
}

test "refused lines leave the notebook alone, and new empties it" {
  replay(:easy, 3, """
    > reveal
    Name one coconut to reveal.
    > reveal A B
    Name one coconut to reveal.
    > reveal C
    Name one coconut to reveal.
    > reveal A 8
    Name one coconut to reveal.
    > B 14 8 26
    No room on B: stamps of size 4, 5, 2 won't fit patches of 2, 5.
    > B 1 35 99
    There's no 99c stamp.
    > notes
    A: 1 still to find
    B: 2 still to find
    > hint
    Save the 26c for A, which needs it.
    > B 1 35
    === easy deal 3 ===
    stuck on   B   -    -    -    -    -    B
    Noted for B: 1+35.
    1 of 2 coconuts accepted.
    > notes
    A: 1 still to find; needs 26c
    B: 0 still to find; needs 1c, 35c
      1+35
    > new easy 3
    === easy deal 3 ===
    stuck on   -   -    -    -    -    -    -
    A fresh row of coconuts rolls in.
    > notes
    A: 1 still to find
    B: 2 still to find
    > B 1 35
    === easy deal 3 ===
    stuck on   B   -    -    -    -    -    B
    Noted for B: 1+35.
    1 of 2 coconuts accepted.
    """)
}

test "notes lists the found ways in order, even after the finish, and new empties it" {
  var game = Game(:easy, 1)
  type_lines(edit game, ["A 3 26", "peel A", "A 2 12 15"])
  expect say(edit game, "notes") == "A: 0 still to find\n  2+12+15\n  3+26\nB: 1 still to find"
  expect remark(edit game, "B 3 26").contains("You took no hints.")
  expect remark(edit game, "notes").contains("\nB: 0 still to find")
  _ = say(edit game, "new easy 1")
  expect remark(edit game, "notes") == "A: 2 still to find\nB: 1 still to find"
}

test "a settled stamp can be stuck anywhere, and a way that's crossed off is still noted" {
  var game = Game(:easy, 3)
  expect remark(edit game, "hint") == "Save the 26c for A, which needs it."
  expect remark(edit game, "B 10 26") == "Noted for B: 10+26.\n1 of 2 coconuts accepted."
  expect remark(edit game, "notes")
    == "A: 1 still to find; needs 26c\nB: 1 still to find\n  10+26 (no: A needs the 26c)"
}

test "a hint that crosses off a coconut's last unfound way settles its needs" {
  var game = Game(:easy, 3)
  type_lines(edit game, ["B 1 35", "hint"])
  expect remark(edit game, "notes")
    == "A: 1 still to find; needs 26c\nB: 0 still to find; needs 1c, 35c\n  1+35"
}

test "the reason for crossing off a way is the stamp that was settled earliest" {
  // The 10+26 also lacks the 1c, but B needs that only because A needs the 26c.
  var game = Game(:easy, 3)
  type_lines(edit game, ["B 10 26", "peel B", "B 1 35", "A 8 14 26"])
  expect remark(edit game, "notes")
    .ends_with("needs 1c, 35c\n  1+35\n  10+26 (no: A needs the 26c)")
}

test "reveal can settle a stamp, and passes over ways that are found or crossed off" {
  var game = Game(:easy, 3)
  _ = say(edit game, "B 1 35")
  expect remark(edit game, "reveal B").starts_with("10+26 pays for B")

  game = Game(:easy, 3)
  type_lines(edit game, ["reveal A", "reveal B"])
  expect remark(edit game, "reveal B") == "There's nothing left to find for B."
  expect remark(edit game, "notes").ends_with("B: 0 still to find; needs 1c, 35c\n  1+35")
}

test "reveal moves nothing, and changes nothing if there's no way to find" {
  var game = Game(:easy, 1)
  type_lines(edit game, ["reveal A", "reveal A"])
  expect game.board == game.deal.start

  before = copy game
  expect say(edit game, "reveal A") == "There's nothing left to find for A."
  expect game == before
}
