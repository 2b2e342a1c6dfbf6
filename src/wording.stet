// The clerk's words for a command that's obeyed. Nothing here changes the game.
import ./board { Board }
import ./hints { Hint }
import ./notebook { Find }
import ./postage { Stamp }
import ./view

pub const fresh_deal = "A fresh row of coconuts rolls in."

pub fn how_to_start(board: Board) -> Text {
  stamp = example_stamp(board)
  "To stick the {stamp.name()} on coconut A, type: A {stamp.value}. For more, type help."
}

// The stamp for an example of a move: the first that can be stuck on coconut A just now.
pub fn example_stamp(board: Board) -> Stamp {
  for stamp, piece in board.pieces {
    if board.has_room_for(0, stamp) { return piece.stamp }
  }

  panic("a coconut has room for a stamp that it has, or if it's bare, for one that it needs")
}

// A remark for each of these stamps that wasn't in the drawer before it was stuck on this coconut.
pub fn origins(before: Board, coconut: Size, stamps: [Size]) -> List<Text> {
  stamps.filter_map(stamp => {
    holder = try before.pieces[stamp].holder()
    name = before.pieces[stamp].stamp.name()
    if holder == coconut { return "The {name} was already on {view.letter(holder)}." }
    "The {name} came off {view.letter(holder)}."
  })
}

// A remark for each price that a move changed, and then for each way that it found.
pub fn effects(before: Board, after: Board, finds: [Find]) -> List<Text> {
  var remarks = List<Text>()
  for coconut in 0..after.coconuts.size {
    (was, now) = (before.owed(coconut), after.owed(coconut))
    if now == was { continue }

    weighing = "At {after.weight(coconut)}g, {view.letter(coconut)}"
    if now > was {
      remarks.push("{weighing} tips the scale: its rate is up from {was}c to {now}c.")
    } else {
      remarks.push("{weighing} is back down from {was}c to {now}c.")
    }
  }

  for find in finds {
    remarks.push("Noted for {view.letter(find.coconut)}: {view.write_way(find.way, after)}.")
  }

  remarks
}

pub fn accepted_count(board: Board) -> Text {
  accepted = List.filled_by(board.coconuts.size, coconut => board.is_accepted(coconut))
  "{accepted.count(is_accepted => is_accepted)} of {accepted.size} coconuts accepted."
}

pub fn ending(hints_taken: Int) -> Text {
  taken = if hints_taken == 0 { "no hints" } else { hints_taken.with_noun("hint", "hints") }
  """
    Thump! Every coconut is exact, and off they roll. You took {taken}.
    Type new for another deal, or quit.
    """
}

pub fn revealed(way: [Size], coconut: Size, board: Board) -> Text {
  "{view.write_way(way, board)} pays for {view.letter(coconut)}, but may not be the answer."
}

pub fn nothing_to_reveal(coconut: Size) -> Text {
  "There's nothing left to find for {view.letter(coconut)}."
}

pub fn describe_hint(hint: Hint, board: Board) -> Text {
  stamp = board.pieces[hint.stamp].stamp.name()
  match (hint.held_by, hint.needed_by) {
    (some(has), some(needs)) =>
      "Peel the {stamp} off {view.letter(has)}: {view.letter(needs)} needs it."
    (some(has), none) => "Peel the {stamp} off {view.letter(has)}: it's a spare."
    (none, some(needs)) => "Save the {stamp} for {view.letter(needs)}, which needs it."
    (none, none) => panic("a hint asks for a change")
  }
}
