// All that the clerk says to a line that's refused.
import ./board { Board }
import ./command { Mistake }
import ./game { Refusal }
import ./postage { Area }
import ./reply { CommandOutcome }
import ./view
import ./wording

pub data Complaint { message: Text }

// `undone` has the outcomes of the commands before the one that was refused. Those have been taken
// back, so `board` is both the one that the line began with and the one that the player is left
// with.
pub fn Complaint.new(refusal: Refusal, undone: [CommandOutcome], board: Board) -> Complaint {
  if undone.is_empty() { return Complaint { message: explain(refusal, board) } }

  number = undone.size + 1
  why = if refusal is :already_posted and had_a_deal_to_finish(undone, board) {
    "The deal would be finished before command {number}.\n"
      + "To finish it, type the line again and stop before that command."
  } else {
    "At command {number}, you would have been told:\n{explain(refusal, board)}"
  }

  Complaint { message: "Nothing on that line was done. {why}" }
}

// Whether a line began with an open deal, or dealt one. If so, it posted the coconuts itself.
fn had_a_deal_to_finish(undone: [CommandOutcome], board: Board) -> Bool {
  not board.is_finished() or undone.any(outcome => outcome is :new_deal(_))
}

// A refusal holds its own facts, which may be about a game that's been taken back. The board is
// only for an example of a move, which the player has to be able to type next.
fn explain(refusal: Refusal, board: Board) -> Text {
  match refusal {
    :mistyped(mistake) => explain_mistake(mistake, board)
    :no_room(coconut, sizes, patches) => {
      noun = if sizes.size == 1 { "a stamp" } else { "stamps" }
      letter = view.letter(coconut)
      "No room on {letter}: {noun} of size {list(sizes)} won't fit patches of {list(patches)}."
    }
    :already_posted => "These coconuts are already in the post. Type new for more."
  }
}

fn list(areas: [Area]) -> Text {
  var text = ""
  for area in areas {
    if not text.is_empty() { text.add(", ") }
    text.add_int(area)
  }

  text
}

fn explain_mistake(mistake: Mistake, board: Board) -> Text {
  match mistake {
    :unknown_word => "I didn't follow that. Type help to see the commands."
    :unknown_coconut(named, last) =>
      "There's no coconut {view.letter(named)}. They run from A to {view.letter(last)}."
    :unknown_value(cents) => "There's no {cents}c stamp."
    :bad_new => "New takes easy, normal or hard, and a deal's number, as in: new hard 7"
    :bad_reveal => "Name one coconut to reveal."
    :bad_stick => "Name one coconut and its stamps, as in: A {wording.example_stamp(board).value}"
    :stamp_named_twice(stamp) => "There's only one {stamp.name()} stamp."
    :stick_says_off => "To take a stamp off, start the line with peel."
    :peel_says_onto => "Peeled stamps go in the drawer. To move one, stick it on the other coconut."
    :peel_names_nothing => "Peel what? Name a stamp, a coconut or all."
    :peel_names_several_coconuts =>
      "Peel stamps off one coconut at a time, or name just the stamps."
    :stamp_in_drawer(stamp) => "The {stamp.name()} is already in the drawer."
    :stamp_elsewhere(stamp, holder) => "The {stamp.name()} is on {view.letter(holder)}."
    :nothing_to_peel => "There's nothing there to peel."
  }
}
