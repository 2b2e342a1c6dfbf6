// Several commands on a line, in worked games. Lines that are refused are in complaint.tests, and
// random lines in line_model.tests.
import ./game { sample_game }
import ./line { respond }
import ./player { replay }

test "another way is tried, and the notes read, on one line" {
  replay(:easy, 3, """
    > B 10 26
    === easy deal 3 ===
    stuck on   -   -    B    -    -    B    -
    Noted for B: 10+26.
    1 of 2 coconuts accepted.
    > peel B; B 1 35; notes
    === easy deal 3 ===
    stuck on   B   -    -    -    -    -    B
    Noted for B: 1+35.
    1 of 2 coconuts accepted.
    A: 1 still to find
    B: 0 still to find
      1+35
      10+26
    """)
}

test "a way is noted even if the same line peels it off" {
  replay(:easy, 3, """
    > B 10 26;peel B
    === easy deal 3 ===
    stuck on   -   -    -    -    -    -    -
    Noted for B: 10+26.
    0 of 2 coconuts accepted.
    > A 8 ; A 14 ; B 26 ; A 26
    === easy deal 3 ===
    stuck on   -   A    -    A    -    A    -
    At 581g, A tips the scale: its rate is up from 40c to 48c.
    The 26c came off B.
    Noted for A: 8+14+26.
    1 of 2 coconuts accepted.
    """)
}

test "a line with no move shows no board, and its hints are counted" {
  replay(:easy, 3, """
    > reveal B; reveal B; reveal B; hint; notes
    1+35 pays for B, but may not be the answer.
    10+26 pays for B, but may not be the answer.
    There's nothing left to find for B.
    Save the 26c for A, which needs it.
    A: 1 still to find; needs 26c
    B: 0 still to find; needs 1c, 35c
      1+35
      10+26 (no: A needs the 26c)
    > A 8 14 26; B 1 35
    === easy deal 3 ===
    stuck on   B   A    -    A    -    A    B
    At 596g, A tips the scale: its rate is up from 40c to 48c.
    Noted for A: 8+14+26.
    Thump! Every coconut is exact, and off they roll. You took 3 hints.
    Type new for another deal, or quit.
    """)
}

test "empty parts are skipped, and only the last count is kept" {
  replay(:easy, 1, """
    > hint;
    Save the 26c for B, which needs it.
    >  ; ;
    === easy deal 1 ===
    stuck on   -   -    -   -    -    -    -
    0 of 2 coconuts accepted.
    > ;A 2;; hint; look
    === easy deal 1 ===
    stuck on   A   -    -   -    -    -    -
    At 530g, A tips the scale: its rate is up from 21c to 29c.
    Save the 26c for B, which needs it.
    0 of 2 coconuts accepted.
    """)
}

test "a line goes on into a new deal, and stops at quit" {
  replay(:easy, 3, """
    > A 8; new normal 1; A 5 14 17; NOTES; quit; hint
    At 581g, A tips the scale: its rate is up from 40c to 48c.

    === normal deal 1 ===
    stuck on   A   -   -    -    A    -    A    -    -    -
    A fresh row of coconuts rolls in.
    At 806g, A tips the scale: its rate is up from 30c to 36c.
    Noted for A: 5+14+17.
    1 of 3 coconuts accepted.
    A: 3 still to find
      5+14+17
    B: 3 still to find
    C: 1 still to find
    (the game ends)
    """)
}

test "the ending is kept when a new deal follows it" {
  replay(:easy, 3, """
    > A 8 14 26; B 1 35; new easy 1; notes
    At 596g, A tips the scale: its rate is up from 40c to 48c.
    Noted for A: 8+14+26.
    Noted for B: 1+35.
    Thump! Every coconut is exact, and off they roll. You took no hints.
    Type new for another deal, or quit.

    === easy deal 1 ===
    stuck on   -   -    -   -    -    -    -
    A fresh row of coconuts rolls in.
    A: 2 still to find
    B: 1 still to find
    """)
}

test "the old deal's hint comes above the new board" {
  replay(:easy, 3, """
    > hint; new easy 1
    Save the 26c for A, which needs it.

    === easy deal 1 ===
    stuck on   -   -    -   -    -    -    -
    A fresh row of coconuts rolls in.
    > hint
    Save the 26c for B, which needs it.
    """)
}

test "everything before a line's last new comes above the board" {
  replay(:easy, 3, """
    > reveal B; B 10 26; notes; new normal 1; hint; new easy 1; A 2; hint
    1+35 pays for B, but may not be the answer.
    Noted for B: 10+26.
    A: 1 still to find
    B: 0 still to find
      1+35
      10+26
    A fresh row of coconuts rolls in.
    Save the 23c for C, which needs it.

    === easy deal 1 ===
    stuck on   A   -    -   -    -    -    -
    A fresh row of coconuts rolls in.
    At 530g, A tips the scale: its rate is up from 21c to 29c.
    0 of 2 coconuts accepted.
    Save the 26c for B, which needs it.
    """)
}

test "commands on one line see what the ones before did, and share the last board" {
  var game = sample_game()
  reply = respond(edit game, "a 8 12; notes; peel a; b 19")
  expect game.board.paid(0) == 0 and game.board.paid(1) == 19
  expect reply == :play_on("""
    {game.screen()}
    Noted for A: 8+12.
    A: 1 still to find
      8+12
    B: 1 still to find
    0 of 2 coconuts accepted.
    """)
}

test "the ending is never left out" {
  var game = sample_game()
  :play_on(said) =
    respond(edit game, "a 12 15; b 8 19; look; new 1") else panic("the line doesn't quit")
  expect said.count("Thump!") == 2 and not said.contains("accepted")
  expect said.ends_with("or quit.\n{game.screen()}\nA fresh row of coconuts rolls in.")
}

test "quit gives the reply so far, and ignores the rest" {
  var game = sample_game()
  rest = each("", ";", "; hint", "; dance")
  expect respond(edit game, "quit{rest}") == :quit(none)
  reply = respond(edit game, "b 19; quit{rest}")
  expect reply == :quit("{game.screen()}\n0 of 2 coconuts accepted.")
  expect game.board.paid(1) == 19 and game.hints_taken == 0
}

test "small words and an empty line are looks, and quit has to stand alone" {
  replay(:easy, 3, """
    > the; ; ,; A 99
    Nothing on that line was done. At command 3, you would have been told:
    There's no 99c stamp.
    > quit now
    I didn't follow that. Type help to see the commands.
    >
    === easy deal 3 ===
    stuck on   -   -    -    -    -    -    -
    0 of 2 coconuts accepted.
    > hint; q; dance
    Save the 26c for A, which needs it.
    (the game ends)
    """)
}
