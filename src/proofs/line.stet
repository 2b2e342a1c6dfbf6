// What a line of commands does to a game, for claims. None of this runs.
part of line

// Whether these commands lead from `before` to `after`, each obeyed in turn, and none a quit.
spec fn has_obeyed_all(after: Game, before: Game, parts: [Str]) -> Bool {
  last = parts.last() else return identical(after, before)
  any between: Game {
    has_obeyed_all(between, before, parts[..parts.size - 1])
      and has_obeyed(after, between, last)
      and not is_quit(between, last)
  }
}

// Every command is obeyed, or if the player has quit, those before the first quit.
spec fn has_run(after: Game, before: Game, parts: [Str], has_quit: Bool) -> Bool {
  if not has_quit { return has_obeyed_all(after, before, parts) }
  any at in 0..parts.size {
    has_obeyed_all(after, before, parts[..at]) and is_quit(after, parts[at])
  }
}

// Whether one of these commands is refused, once those before it have been obeyed.
spec fn meets_a_refusal(before: Game, parts: [Str]) -> Bool {
  any at in 0..parts.size {
    any reached: Game {
      has_obeyed_all(reached, before, parts[..at]) and is_refused(reached, parts[at])
    }
  }
}

// Whether a complaint says that nothing was done, or else this game refuses the first command.
spec fn is_honest(complaint: Complaint, game: Game, parts: [Str]) -> Bool {
  complaint.message.starts_with("Nothing on that line was done.")
    or (parts.first() is some(first) and is_refused(game, first))
}
