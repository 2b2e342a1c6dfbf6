// Which stamp a hint names, in the clerk's words. What it settles is in notebook.tests.
import ./dealer { Level }
import ./game { Game, sample_game }
import ./player { remark, say, type_lines }
import ./random_commands { RandomMove, scramble }

test "a hint puts a stamp that another coconut needs before a spare, and the drawer last" {
  var game = sample_game()
  _ = say(edit game, "a 5 8")
  expect remark(edit game, "hint") == "Peel the 8c off A: B needs it."
  _ = say(edit game, "peel 8")
  expect remark(edit game, "hint") == "Peel the 5c off A: it's a spare."
  _ = say(edit game, "peel 5")
  expect remark(edit game, "hint") == "Save the 19c for B, which needs it."
  _ = say(edit game, "b 19 8")
  expect remark(edit game, "a 12 15").contains("You took 3 hints.")
}

test "a spare is hinted off whichever coconut has it" {
  var game = sample_game()
  _ = say(edit game, "b 5")
  expect remark(edit game, "hint") == "Peel the 5c off B: it's a spare."
}

test "one hint is counted in the singular" {
  var game = sample_game()
  type_lines(edit game, ["hint", "a 12 15"])
  expect remark(edit game, "b 8 19").contains("You took 1 hint.")
}

// Every hint that would be true just now, in the clerk's words.
fn true_hints(game: Game) -> List<Text> {
  letters = ["A", "B", "C", "D"]
  game.board.stamps().filter_map(i => {
    stamp = "{game.board.pieces[i].stamp.value}c"
    match (game.board.pieces[i].spot?.coconut, game.deal.answer.pieces[i].spot?.coconut) {
      (some(has), some(needs)) if has != needs =>
        "Peel the {stamp} off {letters[has]}: {letters[needs]} needs it."
      (some(has), none) => "Peel the {stamp} off {letters[has]}: it's a spare."
      (none, some(needs)) => "Save the {stamp} for {letters[needs]}, which needs it."
      else => none
    }
  })
}

test "after any moves, what the hints say is true, and doing it finishes the deal" (
  level: Level,
  number: u8,
  moves: List<RandomMove>,
) {
  set_time_limit(120s)
  var game = Game(level, number)
  scramble(edit game, moves)

  // At worst, each stamp comes off once and goes on once.
  for _ in 0..2 * game.board.pieces.size {
    if game.board.is_finished() { break }
    hint = remark(edit game, "hint")
    expect true_hints(game).has(hint)

    before = copy game.board
    _ = say(edit game, match hint.replace(",", "").words().list()[..] {
      ["Peel", "the", stamp, ..] => "peel {stamp}"
      ["Save", "the", stamp, "for", coconut, ..] => "{coconut} {stamp}"
      else => panic("an unknown hint: {hint}")
    })

    expect game.board != before
  }

  expect game.board.is_finished()
}
