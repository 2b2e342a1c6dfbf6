import ./player { remark, say, type_lines }
import ./random_commands { RandomCommand, RandomMove, scramble, spell }
import ./sample
import ./solver

// The puzzle of sample.tests, as a game. Only this module can make one that wasn't dealt.
pub fn sample_game() -> Game {
  board = sample.board()
  solution = solver.solve(board) else panic("the sample has one answer")
  dealt = Deal.checked(board, solution) else panic("the sample's answer is right")
  Game { level: :easy, number: 0, deal: dealt, board, notebook: Notebook(board) }
}

test "a deal is played to its end, by way of a dead end" {
  var game = sample_game()
  expect remark(edit game, "a 8 12") == "Noted for A: 8+12.\n1 of 2 coconuts accepted."
  expect remark(edit game, "b 8 19")
    == "The 8c came off A.\nNoted for B: 8+19.\n1 of 2 coconuts accepted."
  expect remark(edit game, "a 15")
    == "At 605g, A tips the scale: its rate is up from 20c to 27c.\n"
      + "Noted for A: 12+15.\n"
      + "Thump! Every coconut is exact, and off they roll. You took no hints.\n"
      + "Type new for another deal, or quit."
  expect remark(edit game, each("peel a", "a 5", "hint", "reveal a"))
    == "These coconuts are already in the post. Type new for more."
  expect remark(edit game, "peel 12 off a and 8 off b").starts_with("Peel stamps off one coconut")
  expect remark(edit game, "quit") == "(the game ends)"
}

test "commands on one line see what the ones before did, and share the last board" {
  var game = sample_game()
  reply = game.respond("a 8 12; notes; peel a; b 19")
  expect game.board.paid(0) == 0 and game.board.paid(1) == 19
  expect reply == :say(game.screen("""
    Noted for A: 8+12.
    A: 1 still to find
      8+12
    B: 1 still to find
    0 of 2 coconuts accepted.
    """))
}

test "the ending is never left out" {
  var game = sample_game()
  :say(said) = game.respond("a 12 15; b 8 19; look; new 1") else panic("the line doesn't quit")
  expect said.count("Thump!") == 2 and not said.contains("accepted")
  expect said.ends_with("or quit.\n{game.screen("A fresh row of coconuts rolls in.")}")
}

test "quit gives the reply so far, and ignores the rest" {
  var game = sample_game()
  rest = each("", ";", "; hint", "; dance")
  expect game.respond("quit{rest}") == :goodbye(none)
  reply = game.respond("b 19; quit{rest}")
  expect reply == :goodbye(game.screen("0 of 2 coconuts accepted."))
  expect game.board.paid(1) == 19 and game.hints_taken == 0
}

test "help explains notes, reveal and the semicolon" {
  var game = sample_game()
  help = remark(edit game, "help")
  expect help.contains("\nnotes ") and help.contains("\nreveal A ")
  expect help.contains("\npeel A; A 7 ")
}

test "h is help, and costs no hint" {
  var game = Game(:easy, 3)
  help = "{rules}\n\n{commands}"
  expect game.respond("h") == :say(help)
  expect game.respond("H; notes") == :say("{help}\nA: 1 still to find\nB: 2 still to find")
  expect game == Game(:easy, 3)
  expect remark(edit game, "A 8 14 26; B 1 35").contains("You took no hints.")
  expect game.respond("h") == :say(help)
}

test "notes, look and help change nothing, and a hint only counts itself and is noted" {
  var game = sample_game()
  _ = say(edit game, "a 5 8")
  _ = say(edit game, "b 19")
  before = copy game
  expect game.respond(each("look", "")) == :say(game.screen("0 of 2 coconuts accepted."))
  expect game.respond("help") == :say("{rules}\n\n{commands}")
  expect remark(edit game, "notes") == "A: 2 still to find\nB: 1 still to find"
  expect game == before

  _ = say(edit game, "hint")
  var notebook = copy before.notebook
  notebook.note_hint(Settled { stamp: 1, needed_by: 1 })
  expect game == Game { ..before, hints_taken: 1, notebook }
}

test "a new deal starts afresh, and keeps the level unless it's given one" {
  var game = sample_game()
  _ = say(edit game, "hint")
  expect remark(edit game, "new hard 7") == "A fresh row of coconuts rolls in."
  expect game == Game(:hard, 7)
  _ = say(edit game, "new 8")
  expect game == Game(:hard, 8)
}

// Cuts up the replies to separate lines, and puts them together by the rules in NOTES.md.
fn merged(replies: [Text]) -> Text {
  var above = "", board = "", lines = List<Str>()
  for said in replies {
    var below = said[..]
    if said.starts_with("\n===") {
      below = said.split_text("\n\n").last() else panic("a split has a part")
      board = said.trim_suffix(below)
      lines.retain(line => not line.ends_with(" coconuts accepted."))
    }

    if below == "A fresh row of coconuts rolls in." {
      for line in lines { above.add("{line}\n") }
      lines.clear()
    }

    lines.extend(below.lines())
  }

  above + board + lines.join("\n")
}

// The reply to a line whose command is refused, by the rules in NOTES.md. It's given the replies to
// the commands before that one, and the complaint that it gets on a line of its own.
fn refusal(replies: [Text], complaint: Str, has_moved: Bool) -> Text {
  if replies.is_empty() { return complaint }

  number = replies.size + 1
  if has_moved and complaint.contains("already in the post") {
    return "Nothing on that line was done. The deal would be finished before command {number}.\n"
      + "To finish it, type the line again and stop before that command."
  }

  "Nothing on that line was done. At command {number}, you would have been told:\n{complaint}"
}

// Types the parts on separate lines, and after each, compares that with the whole line so far. A
// part that ends the line early is tried with more after it, and then dropped.
fn compare_with_separate_lines(start: Game, parts: [RandomCommand]) {
  var apart = copy start, line = "", replies = List<Text>(), has_moved = false
  for part in parts {
    typed = spell(apart, part)
    if part is :blank {
      line.add("{typed};")
      continue
    }

    var together = copy start
    alone = apart.respond(typed) catch mistake {
      expect together.respond("{line}{typed}; hint; quit") fails Mistake(complaint)
        and complaint.message == refusal(replies, mistake.message, has_moved)
      expect together == start
      continue
    }

    if alone is :say(said) {
      replies.push(said)
      if part is :pay(_) | :stick(_, _) | :peel_stamp(_) | :peel_coconut(_) { has_moved = true }
      line.add("{typed};")
      expect together.respond(line) == :say(merged(replies))
    } else {
      last_words: Text? = if replies.is_empty() { none } else { merged(replies) }
      expect together.respond("{line}{typed}; hint; dance") == :goodbye(last_words)
    }

    expect together == apart
  }
}

test "a line does what its commands do on separate lines, or if one is refused, nothing" (
  level: Level,
  number: u8,
  moves: List<RandomMove>,
  parts: List<RandomCommand>,
) {
  set_time_limit(120s)
  var game = Game(level, number)
  scramble(edit game, moves)
  compare_with_separate_lines(game, parts)
}

test "any four commands, even ones that finish the deal, do on one line what they do apart" {
  set_time_limit(120s)
  choices: List<RandomCommand> = [
    :pay(0),
    :pay(1),
    :peel_coconut(0),
    :reveal_way(1),
    :hint,
    :look,
    :new(3),
    :quit,
  ]
  parts = List.filled_by(4, _ => choices[each(0..choices.size)])
  compare_with_separate_lines(sample_game(), parts)
}

test "after the finish, any three commands and a reveal do on one line what they do apart" {
  set_time_limit(120s)
  var game = Game(:easy, 3)
  _ = say(edit game, "A 8 14 26; B 1 35")
  choices: List<RandomCommand> = [
    :pay(0),
    :pay(1),
    :peel_coconut(0),
    :hint,
    :look,
    :blank,
    :mistyped,
    :new(3),
  ]
  parts = List.filled_by(3, _ => choices[each(0..choices.size)])
  compare_with_separate_lines(game, parts + [:reveal_way(1)])
}

// Types the parts on lines of their own, and returns as one line those that were obeyed.
fn obeyed_line(edit game: Game, parts: [RandomCommand]) -> Text {
  var line = ""
  for part in parts {
    typed = spell(game, part)
    reply = game.respond(typed) catch _ { continue }
    if reply is :say(_) { line.add("{typed};") }
  }

  line
}

test "a new deal's board, and all that's below it, owe nothing to the deals before it" (
  level: Level,
  number: u8,
  earlier: List<RandomCommand>,
  later: List<RandomCommand>,
) {
  set_time_limit(120s)
  var game = Game(level, number), rehearsal = copy game
  old_commands = obeyed_line(edit rehearsal, earlier)
  new_commands = obeyed_line(edit rehearsal, [RandomCommand.new(number)] + later)

  var stranger = sample_game()
  expect stranger.respond(new_commands) is :say(alone)
    and game.respond(old_commands + new_commands) is :say(said)
    and said.cut_text("\n===").1 == alone.cut_text("\n===").1
}
