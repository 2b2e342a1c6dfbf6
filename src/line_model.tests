// Compares a line of several commands with the same commands on separate lines, by the rules in
// README.md and NOTES.md.
import ./complaint { Complaint }
import ./dealer { Level }
import ./game { Game, sample_game }
import ./line { respond }
import ./player { say }
import ./random_commands { RandomCommand, RandomMove, scramble, spell }

// Cuts up the replies to separate lines, and puts them together by the written rules.
fn merged(replies: [Text]) -> Text {
  var above = "", board = "", lines = List<Str>()
  for said in replies {
    var below = said[..]
    if said.starts_with("\n===") {
      below = said.split_text("\n\n").last() else panic("a split has a part")
      board = said.trim_suffix(below)
      lines.retain(line => not line.ends_with(" coconuts accepted."))
    }

    if below == "A fresh row of coconuts rolls in." {
      for line in lines { above.add("{line}\n") }
      lines.clear()
    }

    lines.extend(below.lines())
  }

  above + board + lines.join("\n")
}

// The reply to a line whose command is refused, by the written rules. It's given the replies to
// the commands before that one, and the complaint that it gets on a line of its own.
fn refusal(replies: [Text], complaint: Str, has_moved: Bool) -> Text {
  if replies.is_empty() { return complaint }

  number = replies.size + 1
  if has_moved and complaint.contains("already in the post") {
    return "Nothing on that line was done. The deal would be finished before command {number}.\n"
      + "To finish it, type the line again and stop before that command."
  }

  "Nothing on that line was done. At command {number}, you would have been told:\n{complaint}"
}

// Types the parts on separate lines, and after each, compares that with the whole line so far. A
// part that ends the line early is tried with more after it, and then dropped.
fn compare_with_separate_lines(start: Game, parts: [RandomCommand]) {
  var apart = copy start, line = "", replies = List<Text>(), has_moved = false
  for part in parts {
    typed = spell(apart, part)
    if part is :blank {
      line.add("{typed};")
      continue
    }

    var together = copy start
    alone = respond(edit apart, typed) catch refused {
      expect respond(edit together, "{line}{typed}; hint; quit") fails Complaint(complaint)
        and complaint.message == refusal(replies, refused.message, has_moved)
      expect together == start
      continue
    }

    if alone is :play_on(said) {
      replies.push(said)
      if part is :pay(_) | :stick(_, _) | :peel_stamp(_) | :peel_coconut(_) { has_moved = true }
      line.add("{typed};")
      expect respond(edit together, line) == :play_on(merged(replies))
    } else {
      last_words: Text? = if replies.is_empty() { none } else { merged(replies) }
      expect respond(edit together, "{line}{typed}; hint; dance") == :quit(last_words)
    }

    expect together == apart
  }
}

test "a line does what its commands do on separate lines, or if one is refused, nothing" (
  level: Level,
  number: u8,
  moves: List<RandomMove>,
  parts: List<RandomCommand>,
) {
  set_time_limit(120s)
  var game = Game(level, number)
  scramble(edit game, moves)
  compare_with_separate_lines(game, parts)
}

test "any four commands, even ones that finish the deal, do on one line what they do apart" {
  set_time_limit(120s)
  choices: List<RandomCommand> = [
    :pay(0),
    :pay(1),
    :peel_coconut(0),
    :reveal_way(1),
    :hint,
    :look,
    :new(3),
    :quit,
  ]
  parts = List.filled_by(4, _ => choices[each(0..choices.size)])
  compare_with_separate_lines(sample_game(), parts)
}

test "after the finish, any three commands and a reveal do on one line what they do apart" {
  set_time_limit(120s)
  var game = Game(:easy, 3)
  _ = say(edit game, "A 8 14 26; B 1 35")
  choices: List<RandomCommand> = [
    :pay(0),
    :pay(1),
    :peel_coconut(0),
    :hint,
    :look,
    :blank,
    :mistyped,
    :new(3),
  ]
  parts = List.filled_by(3, _ => choices[each(0..choices.size)])
  compare_with_separate_lines(game, parts + [:reveal_way(1)])
}

// Types the parts on lines of their own, and returns as one line those that were obeyed.
fn obeyed_line(edit game: Game, parts: [RandomCommand]) -> Text {
  var line = ""
  for part in parts {
    typed = spell(game, part)
    reply = respond(edit game, typed) catch _ { continue }
    if reply is :play_on(_) { line.add("{typed};") }
  }

  line
}

test "a new deal's board, and all that's below it, owe nothing to the deals before it" (
  level: Level,
  number: u8,
  earlier: List<RandomCommand>,
  later: List<RandomCommand>,
) {
  set_time_limit(120s)
  var game = Game(level, number), rehearsal = copy game
  old_commands = obeyed_line(edit rehearsal, earlier)
  new_commands = obeyed_line(edit rehearsal, [RandomCommand.new(number)] + later)

  var stranger = sample_game()
  expect respond(edit stranger, new_commands) is :play_on(alone)
    and respond(edit game, old_commands + new_commands) is :play_on(said)
    and said.cut_text("\n===").1 == alone.cut_text("\n===").1
}
