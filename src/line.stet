// Runs a line that the player typed: all of its commands, or if one is refused, none.
part proofs/line

import ./command
import ./complaint { Complaint }
import ./game { Game, has_obeyed, is_quit, is_refused, is_the_hint }
import ./reply { CommandOutcome, LineReply }

// Carries out a line's commands from left to right. If one is refused, the whole line is.
pub fn respond(edit game: Game, line: Str) -> LineReply fails Complaint {
  spec before = old game

  // A line that's refused changes nothing, however many of its commands came first.
  claim if fails { identical(game, before) }

  // Its reply begins by saying so, unless the game that's left refuses the line's first command.
  claim if line.has(';') and fails Complaint(complaint) {
    is_honest(complaint, game, command.split(line))
  }

  // Alone or with others, a command follows the same rules, and only quitting ends the game.
  claim if not line.has(';') {
    if succeeds {
      has_obeyed(game, before, line) and (result is :quit(_)) == is_quit(before, line)
    } else {
      is_refused(before, line)
    }
  }

  claim if line.has(';') {
    if succeeds {
      has_run(game, before, command.split(line), result is :quit(_))
    } else {
      meets_a_refusal(before, command.split(line))
    }
  }

  // The hint that's put into words is the one for this deal, as its stamps are now.
  claim if succeeds and not line.has(';') and command.parse(line, before.board) returns :hint {
    result is :play_on(text) and is_the_hint(text, before)
  }

  // A lone command needs no copy of the game to go back to, and most take less time than one.
  if not line.has(';') {
    outcome = game.obey(line) catch refusal { fail Complaint(refusal, [], game.board) }
    return match take outcome {
      :tell(text) => :play_on(text)
      other => reply.write([other], () => game.screen())
    }
  }

  obey_all(edit game, command.split(line))
}

fn obey_all(edit game: Game, parts: [Str]) -> LineReply fails Complaint {
  claim if succeeds { has_run(game, old game, parts, result is :quit(_)) }
  claim if fails {
    identical(game, old game) and meets_a_refusal(old game, parts)
  }

  claim if fails Complaint(complaint) { is_honest(complaint, game, parts) }

  saved = copy game
  var outcomes = List<CommandOutcome>()
  for at, typed in parts {
    invariant has_obeyed_all(game, old game, parts[..at])
    invariant outcomes.size == at and every earlier in outcomes { earlier is not :quit }

    outcome = game.obey(typed) catch refusal {
      game = saved
      fail Complaint(refusal, outcomes, game.board)
    }

    is_last = outcome is :quit
    outcomes.push(outcome)
    if is_last { break }
  }

  reply.write(outcomes, () => game.screen())
}
