// Puts together the clerk's one reply to a line, from the outcomes of its commands.

// What one command has to say, once it's obeyed.
pub type CommandOutcome =
  // These words need no board.
  | tell(Text)
  // The board is shown, with these below it. The count is of accepted coconuts.
  | show(remarks: List<Text>, count: Text?)
  // Another deal's board is shown, with this below it.
  | new_deal(Text)
  | quit

// What's printed for a whole line, and whether the game goes on.
pub type LineReply = play_on(Text) | quit(last_words: Text?)

fn CommandOutcome.shows_board(self) -> Bool { self is :show(_, _) | :new_deal(_) }

// If any command shows the board, it's drawn once: below what was said about earlier deals, and
// above the rest. A count is left out if a later command shows the board.
pub fn write(outcomes: [CommandOutcome], draw_board: fn() -> Text) -> LineReply {
  claim (result is :quit(_)) == any outcome in outcomes { outcome is :quit }

  last_shown = outcomes.find_last_where(outcome => outcome.shows_board())
  board: Text? = if last_shown is none { none } else { draw_board() }
  deal_start = outcomes.find_last_where(outcome => outcome is :new_deal(_)) else 0

  var lines = List<Str>()
  for at, outcome in outcomes {
    if at == deal_start and board is some(picture) { lines.push(picture) }

    match outcome {
      :tell(text) | :new_deal(text) => lines.push(text)
      :show(remarks, count) => {
        for remark in remarks { lines.push(remark) }
        if at == last_shown and count is some(text) { lines.push(text) }
      }
      :quit => return :quit(if lines.is_empty() { none } else { lines.join("\n") })
    }
  }

  :play_on(lines.join("\n"))
}
