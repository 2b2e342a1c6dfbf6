// Sticking and peeling: which stamps move, and what the clerk says about them.
import ./board { Board }
import ./game { Game, sample_game }
import ./line { respond }
import ./player { remark, replay, say, type_lines }
import ./view

test "stamps go on however the stick is spelled, and all come off at once" {
  replay(:easy, 3, """
    > s a 1
    === easy deal 3 ===
    stuck on   A   -    -    -    -    -    -
    At 582g, A tips the scale: its rate is up from 40c to 48c.
    0 of 2 coconuts accepted.
    > put the 35c on A
    === easy deal 3 ===
    stuck on   A   -    -    -    -    -    A
    0 of 2 coconuts accepted.
    > STICK 8 onto a
    === easy deal 3 ===
    stuck on   A   A    -    -    -    -    A
    0 of 2 coconuts accepted.
    > 26c, A
    === easy deal 3 ===
    stuck on   A   A    -    -    -    A    A
    0 of 2 coconuts accepted.
    > p all
    === easy deal 3 ===
    stuck on   -   -    -    -    -    -    -
    At 575g, A is back down from 48c to 40c.
    0 of 2 coconuts accepted.
    > exit
    (the game ends)
    """)
}

test "peeling can bring the price back down" {
  var game = sample_game()
  _ = say(edit game, "a 5 15")
  expect remark(edit game, "a 5") == "The 5c was already on A.\n0 of 2 coconuts accepted."
  expect remark(edit game, "peel 5")
    == "At 599g, A is back down from 27c to 20c.\n0 of 2 coconuts accepted."
}

test "stamps that don't all fit are all refused" {
  var game = sample_game()
  expect remark(edit game, "a 19") == "No room on A: a stamp of size 5 won't fit patches of 4, 3."
  _ = say(edit game, "b 12")
  before = copy game.board
  expect remark(edit game, "b 5 19")
    == "No room on B: stamps of size 2, 3, 5 won't fit patches of 5, 2."
  expect game.board == before
}

test "remarks name the right coconut, and count all that are accepted" {
  var game = Game(:hard, 1 << 40)
  expect game.opening().starts_with("\n=== hard deal 1099511627776 ===\n")
  for coconut, letter in ["A", "B", "C"] {
    load = game.deal.answer.stamps_on(coconut).map(i => "{game.board.pieces[i].stamp.value}")
    expect remark(edit game, "{letter} {load.join(" ")}")
      .ends_with("{coconut + 1} of 4 coconuts accepted.")
    expect remark(edit game, "{letter} {load[0]}")
      .starts_with("The {load[0]}c was already on {letter}.")
  }

  smallest = game.deal.answer.pieces
      .filter(piece => piece.holder() == 2)
      .min_by(piece => piece.stamp.size)
    else panic("C has stamps")
  value = smallest.stamp.value
  expect remark(edit game, "D {value}").starts_with("The {value}c came off C.")
}

test "a peel can name just stamps, just coconuts, or stamps and their one coconut" {
  replay(:easy, 3, """
    > A 8; B 10 26
    === easy deal 3 ===
    stuck on   -   A    B    -    -    B    -
    At 581g, A tips the scale: its rate is up from 40c to 48c.
    Noted for B: 10+26.
    1 of 2 coconuts accepted.
    > peel 8 26
    === easy deal 3 ===
    stuck on   -   -    B    -    -    -    -
    At 575g, A is back down from 48c to 40c.
    0 of 2 coconuts accepted.
    > A 8; B 26
    === easy deal 3 ===
    stuck on   -   A    B    -    -    B    -
    At 581g, A tips the scale: its rate is up from 40c to 48c.
    1 of 2 coconuts accepted.
    > peel 10 off B and 26 off B
    === easy deal 3 ===
    stuck on   -   A    -    -    -    -    -
    0 of 2 coconuts accepted.
    > B 1
    === easy deal 3 ===
    stuck on   B   A    -    -    -    -    -
    0 of 2 coconuts accepted.
    > peel A B
    === easy deal 3 ===
    stuck on   -   -    -    -    -    -    -
    At 575g, A is back down from 48c to 40c.
    0 of 2 coconuts accepted.
    """)
}

test "a peel that names a stamp and two coconuts is refused, even if the pairs are right" {
  replay(:easy, 3, """
    > A 8; B 10 26
    === easy deal 3 ===
    stuck on   -   A    B    -    -    B    -
    At 581g, A tips the scale: its rate is up from 40c to 48c.
    Noted for B: 10+26.
    1 of 2 coconuts accepted.
    > peel 8 off B and 26 off A
    Peel stamps off one coconut at a time, or name just the stamps.
    > peel 8 off A and 26 off B
    Peel stamps off one coconut at a time, or name just the stamps.
    > peel A B 17
    Peel stamps off one coconut at a time, or name just the stamps.
    > peel 8 off A and 99 off B
    There's no 99c stamp.
    > hint; p A 8 B 26
    Nothing on that line was done. At command 2, you would have been told:
    Peel stamps off one coconut at a time, or name just the stamps.
    > look; notes
    === easy deal 3 ===
    stuck on   -   A    B    -    -    B    -
    1 of 2 coconuts accepted.
    A: 1 still to find
    B: 1 still to find
      10+26
    """)
}

test "a peel never takes a stamp off one coconut when it's said to be on another" {
  var start = Game(:normal, 1)
  _ = say(edit start, "A 5 14; B 6; C 7")
  pairs = List.filled_by(each(1..=3), _ => (each(0..3), each(0..3)))
  said = pairs.map(((stamp, coconut)) => {
    "{start.board.pieces[stamp].stamp.value} off {view.letter(coconut)}"
  })

  var game = copy start
  _ = say(edit game, "peel {said.join(" and ")}")
  for (stamp, coconut) in pairs {
    if start.board.pieces[stamp].holder() != coconut { expect game == start }
  }
}

// Every line of up to four of these words.
fn short_lines() -> List<Text> {
  words = ["stick", "peel", "a", "b", "5", "8", "19", "on", "onto", "to", "off", "from"]
  var lines: List<Text> = [""]
  for _ in 0..4 {
    lines = [""] + lines.flat_map(line => words.map(word => "{line} {word}"))
  }

  lines
}

// Whether what happened to the stamps is what a person would mean by these words.
fn is_as_asked(words: [Str], before: Board, after: Board) -> Bool {
  letters = ["a", "b"]
  before.stamps().all(i => {
    (was, now) = (before.pieces[i].holder(), after.pieces[i].holder())
    is_named = words.has("{before.pieces[i].stamp.value}")
    if was == now { return true }
    if now is some(coconut) {
      return is_named
        and words.has(letters[coconut])
        and not words.any(word => word is "peel" | "off" | "from")
    }

    (is_named or (was is some(coconut) and words.has(letters[coconut])))
      and not words.any(word => word is "stick" | "onto" | "to")
  })
}

// Whether each stamp and each coconut that these words name had a part in what happened.
fn is_all_used(words: [Str], before: Board, after: Board) -> Bool {
  named = before.stamps().filter(i => words.has("{before.pieces[i].stamp.value}"))
  coconuts = words.filter_map(word => ["a", "b"].find(word))
  if words.has("peel") {
    return named.all(i => after.pieces[i].spot is none)
      and coconuts.all(coconut => after.paid(coconut) < before.paid(coconut))
  }

  named.is_empty() == coconuts.is_empty()
    and coconuts.all(coconut => named.all(i => after.pieces[i].holder() == coconut))
}

test "a line that's obeyed does all that its words say, and nothing else" {
  set_time_limit(120s)
  var start = sample_game()
  type_lines(edit start, ["a 8 12", "b 19"])

  misread = short_lines().filter(line => {
    var game = copy start
    _ = respond(edit game, line) catch _ { return false }
    words = line.words().list()
    not (is_as_asked(words, start.board, game.board)
      and is_all_used(words, start.board, game.board))
  })

  expect misread.first_items(3) == []
}
