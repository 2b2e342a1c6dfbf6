// Runs a line that the player typed: all of its commands, or if one is refused, none.
part proofs/line

import ./command { Mistake }
import ./game { Game, has_obeyed, is_quit, is_refused, is_the_hint }
import ./reply { CommandOutcome, LineReply }

// Carries out a line's commands from left to right. If one is refused, the whole line is.
pub fn respond(edit game: Game, line: Str) -> LineReply fails Mistake {
  spec before = old game

  // A line that's refused changes nothing, however many of its commands came first.
  claim if fails { identical(game, before) }

  // Its reply begins by saying so, unless the game that's left refuses the line's first command.
  claim if line.has(';') and fails Mistake(complaint) {
    is_honest(complaint, game, command.split(line))
  }

  // Alone or with others, a command follows the same rules, and only quitting ends the game.
  claim if not line.has(';') {
    if succeeds {
      has_obeyed(game, before, line) and (result is :quit(_)) == is_quit(before, line)
    } else {
      is_refused(before, line)
    }
  }

  claim if line.has(';') {
    if succeeds {
      has_run(game, before, command.split(line), result is :quit(_))
    } else {
      meets_a_refusal(before, command.split(line))
    }
  }

  // The hint that's put into words is the one for this deal, as its stamps are now.
  claim if succeeds and not line.has(';') and command.parse(line, before.board) returns :hint {
    result is :play_on(text) and is_the_hint(text, before)
  }

  // A lone command needs no copy of the game to go back to, and most take less time than one.
  if not line.has(';') {
    return match take game.obey(line) {
      :tell(text) => :play_on(text)
      outcome => reply.write([outcome], () => game.screen())
    }
  }

  obey_all(edit game, command.split(line))
}

fn obey_all(edit game: Game, parts: [Str]) -> LineReply fails Mistake {
  claim if succeeds { has_run(game, old game, parts, result is :quit(_)) }
  claim if fails {
    identical(game, old game) and meets_a_refusal(old game, parts)
  }

  claim if fails Mistake(complaint) { is_honest(complaint, game, parts) }

  saved = copy game
  var outcomes = List<CommandOutcome>(), has_been_open = false
  for at, typed in parts {
    invariant has_obeyed_all(game, old game, parts[..at])

    has_been_open = has_been_open or not game.board.is_finished()
    outcome = game.obey(typed) catch mistake {
      game = saved
      if at == 0 { fail mistake }
      fail Mistake { message: taken_back(mistake.for_board(game.board), at + 1, has_been_open) }
    }

    is_last = outcome is :quit
    outcomes.push(outcome)
    if is_last { break }
  }

  reply.write(outcomes, () => game.screen())
}

// The reply when a line's later command is refused, whose complaint is about a game that's been
// taken back. If a deal has been open during the line and is now posted, the line finished it.
fn taken_back(mistake: Mistake, number: Int, has_been_open: Bool) -> Text {
  why = if mistake.kind is :already_posted and has_been_open {
    "The deal would be finished before command {number}.\n"
      + "To finish it, type the line again and stop before that command."
  } else {
    "At command {number}, you would have been told:\n{mistake.message}"
  }

  "Nothing on that line was done. {why}"
}
