// How tests play a game: they type lines, and read what the clerk says.
import ./dealer { Level, Number }
import ./game { Game }
import ./line { respond }

// The clerk's whole reply to a line, whether or not it's refused.
pub fn say(edit game: Game, line: Str) -> Text {
  reply = respond(edit game, line) catch complaint { return complaint.message }
  match reply {
    :play_on(text) => text
    :quit(some(last_words)) => "{last_words}\n(the game ends)"
    :quit(none) => "(the game ends)"
  }
}

// What the clerk says to a line, below any board.
pub fn remark(edit game: Game, line: Str) -> Text {
  said = say(edit game, line)
  said.split_text("\n\n").last() else panic("a split has a part")
}

// Types these lines, whatever the clerk says to them.
pub fn type_lines(edit game: Game, lines: [Str]) {
  for line in lines { _ = say(edit game, line) }
}

// Types each line that follows a ">", and expects the lines below it as the reply. A board is cut
// down to its heading and the row that says where the stamps are.
pub fn replay(level: Level, number: Number, transcript: Str) {
  var game = Game(level, number)
  for turn in "\n{transcript}".split_text("\n>").list()[1..] {
    (line, some(expected)) = turn.cut('\n') else panic("each line has a reply")
    expect shorten_board(say(edit game, line.trim_prefix(" "))) == expected
  }
}

fn shorten_board(text: Str) -> Text {
  (heading, some(rest)) = text.cut_text("\nRATES") else return text
  (_, some(places)) = rest.cut_text("\nstuck on") else panic("a board has a drawer")
  "{heading.trim_prefix("\n")}\nstuck on{places.replace("\n\n", "\n")}"
}
