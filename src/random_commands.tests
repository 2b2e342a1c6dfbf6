// Commands for generated tests. Their numbers wrap around to a deal's coconuts and stamps.
import ./game { Game }
import ./player { say }
import ./view

// Random sticks seldom pay exactly, so `pay` sticks what a coconut has in the answer.
pub type RandomCommand =
  | pay(coconut: u8)
  | stick(coconut: u8, stamp: u8)
  | peel_stamp(stamp: u8)
  | peel_coconut(coconut: u8)
  | reveal_way(coconut: u8)
  | new(number: u8)
  | hint
  | notes
  | look
  | help
  | blank
  | mistyped
  | quit

// The commands that scramble a board, a stamp at a time.
pub type RandomMove = RandomCommand where it is :stick(_, _) | :peel_stamp(_)

fn letter(game: Game, coconut: u8) -> Text { view.letter(Int(coconut) % game.board.coconuts.size) }

// What a player would type for a command in this game.
pub fn spell(game: Game, command: RandomCommand) -> Text {
  values = game.board.pieces.map(piece => "{piece.stamp.value}")
  match command {
    :pay(coconut) => {
      load = game.deal.answer.stamps_on(Int(coconut) % game.board.coconuts.size)
      "{letter(game, coconut)} {load.map(stamp => values[stamp]).join(" ")}"
    }
    :stick(coconut, stamp) => " {letter(game, coconut)} {values[Int(stamp) % values.size]} "
    :peel_stamp(stamp) => "peel {values[Int(stamp) % values.size]}"
    :peel_coconut(coconut) => "peel {letter(game, coconut)}"
    :reveal_way(coconut) => "reveal {letter(game, coconut)}"
    :new(number) => "new easy {number}"
    :hint => "hint"
    :notes => "notes"
    :look => "look"
    :help => "help"
    :blank => " "
    :mistyped => "dance"
    :quit => "quit"
  }
}

pub fn scramble(edit game: Game, moves: [RandomMove]) {
  for move in moves { _ = say(edit game, spell(game, move)) }
}
