// A deal being played, and what each command does to it.
part proofs/game

import ./board { Board, is_same_puzzle, shows_room }
import ./command { Mistake }
import ./deal { Deal }
import ./dealer { Level, Number }
import ./help
import ./hints
import ./notebook { Notebook, Settled, first_missing, has_noted_hint, has_noted_move, has_revealed }
import ./notebook_view
import ./postage { Area }
import ./reply { CommandOutcome }
import ./solver { Way, agrees, is_way }
import ./view
import ./wording

// Why a command isn't obeyed. complaint.stet has what the player is told.
pub type Refusal =
  | mistyped(Mistake)
  // The sizes are of all the stamps that the coconut would have had.
  | no_room(coconut: Size, sizes: List<Area>, patches: List<Area>)
  | already_posted

pub type Game {
  pub readonly level: Level,
  pub readonly number: Number,
  pub readonly deal: Deal,
  pub readonly board: Board,
  pub readonly notebook: Notebook,
  pub readonly hints_taken: Int = 0,
}
  // Until the next deal, the player keeps the stamps, coconuts and rates that were dealt.
  claim is_same_puzzle(@board, @deal.start)
  // The notebook is this deal's, and has settled every stamp that it can.
  claim @notebook.puzzle == @deal.start and @notebook.is_worked_out()

pub fn Game.new(level: Level, number: Number) -> Game {
  claim result.level == level and result.number == number and result.hints_taken == 0
  claim identical(result.deal, dealer.deal(level, number))
  claim identical(result.board, result.deal.start) and result.notebook.is_blank()

  dealt = dealer.deal(level, number)
  Game { level, number, board: dealt.start, notebook: Notebook(dealt.start), deal: dealt }
}

// The board under its heading. Remarks go below it, where the player is about to type.
pub fn Game.screen(self) -> Text {
  "\n=== {@level.name} deal {@number} ===\n{view.draw(@board)}"
}

pub fn Game.opening(self) -> Text { "{@screen()}\n{wording.how_to_start(@board)}" }

// Carries out one command.
pub fn Game.obey(edit self, typed: Str) -> CommandOutcome fails Refusal {
  claim if fails { identical(self, old self) and is_refused(old self, typed) }
  claim if succeeds { has_obeyed(self, old self, typed) }
  claim if succeeds { (result is :quit) == is_quit(old self, typed) }
  claim if succeeds and command.parse(typed, (old self).board) returns :hint {
    result is :tell(text) and is_the_hint(text, old self)
  }

  asked = command.parse(typed, @board) catch mistake { fail Refusal.mistyped(mistake) }
  match asked {
    :stick(coconut, stamps) => @stick(coconut, stamps)
    :peel(stamps) => @peel(stamps)
    :new(level, number) => {
      self = Game(level else @level, number else dealer.random_number())
      :new_deal(wording.fresh_deal)
    }
    :hint => :tell(@hint())
    :reveal_way(coconut) => :tell(@reveal_way(coconut))
    :notes => :tell(notebook_view.write(@notebook, @board))
    :look => @show_progress([])
    :help => :tell("{help.rules}\n\n{help.commands}")
    :quit => :quit
  }
}

fn Game.refuse_if_posted(self) {
  if @board.is_finished() { fail Refusal.already_posted }
}

fn Game.stick(edit self, coconut: Size, stamps: [Size]) -> CommandOutcome {
  claim if fails { identical(self, old self) }
  claim if fails { @board.is_finished() or has_no_room(@board, coconut, stamps) }
  claim if succeeds {
    not (old self).board.is_finished() and has_moved(self, old self, stamps, coconut)
  }

  claim if succeeds { result is :show(_, _) }

  @refuse_if_posted()
  before = copy @board

  // allow(slow-guard): a move names only a few stamps.
  if not @board.stick(coconut, stamps) { fail no_room(before, coconut, stamps) }

  finds = @notebook.note_accepted(@board)
  @show_progress(wording.origins(before, coconut, stamps) + wording.effects(before, @board, finds))
}

fn no_room(board: Board, coconut: Size, stamps: [Size]) -> Refusal {
  load = board.stamps().filter(i => stamps.has(i) or board.pieces[i].holder() == coconut)
  sizes = load.map(stamp => board.pieces[stamp].stamp.size)
  :no_room(coconut, sizes, board.coconuts[coconut].patches)
}

fn Game.peel(edit self, stamps: [Size]) -> CommandOutcome {
  claim if fails { identical(self, old self) }
  claim fails == (old self).board.is_finished()
  claim if succeeds { has_moved(self, old self, stamps, none) }
  claim if succeeds { result is :show(_, _) }

  @refuse_if_posted()
  before = copy @board
  @board.peel(stamps)
  finds = @notebook.note_accepted(@board)
  @show_progress(wording.effects(before, @board, finds))
}

fn Game.hint(edit self) -> Text {
  claim if fails { identical(self, old self) }
  claim fails == (old self).board.is_finished()
  claim if succeeds { is_the_hint(result, old self) }
  claim if succeeds {
    has_counted_a_hint(self, old self) and has_settled_the_hint(self, old self)
  }

  @refuse_if_posted()
  hint = hints.next(@deal, @board) else panic("an unfinished deal has a hint")
  @hints_taken += 1
  @notebook.note_hint(Settled { stamp: hint.stamp, needed_by: hint.needed_by })
  wording.describe_hint(hint, @board)
}

fn Game.reveal_way(edit self, coconut: Size) -> Text {
  claim if fails { identical(self, old self) }
  claim fails == (old self).board.is_finished()
  claim if succeeds { has_revealed_a_way(self, old self, coconut) }

  @refuse_if_posted()
  way = @notebook.reveal_way(coconut) else return wording.nothing_to_reveal(coconut)
  @hints_taken += 1
  wording.revealed(way, coconut, @board)
}

// Shows the board and these remarks, and then the ending or the count of accepted coconuts.
fn Game.show_progress(self, take remarks: List<Text>) -> CommandOutcome {
  if not @board.is_finished() { return :show(remarks, wording.accepted_count(@board)) }

  remarks.push(wording.ending(@hints_taken))
  :show(remarks, none)
}
