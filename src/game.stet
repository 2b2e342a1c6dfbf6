// A deal being played, and what the clerk says to each line.
part proofs/game

import ./board { Board, is_same_puzzle, shows_room }
import ./command { Command, Mistake }
import ./deal { Deal }
import ./dealer { Level, Number }
import ./help
import ./hints
import ./notebook { Notebook, Settled, first_missing, has_noted_hint, has_noted_move, has_revealed }
import ./notebook_view
import ./reply { Response }
import ./solver { Way, agrees, is_way }
import ./view
import ./wording

pub type Reply = say(Text) | goodbye(last_words: Text?)

pub type Game {
  pub readonly level: Level,
  pub readonly number: Number,
  pub readonly deal: Deal,
  pub readonly board: Board,
  pub readonly notebook: Notebook,
  pub readonly hints_taken: Int = 0,
}
  // Until the next deal, the player keeps the stamps, coconuts and rates that were dealt.
  claim is_same_puzzle(@board, @deal.start)
  // The notebook is this deal's, and has settled every stamp that it can.
  claim @notebook.puzzle == @deal.start and @notebook.is_worked_out()

pub fn Game.new(level: Level, number: Number) -> Game {
  claim result.level == level and result.number == number and result.hints_taken == 0
  claim identical(result.deal, dealer.deal(level, number))
  claim identical(result.board, result.deal.start) and result.notebook.is_blank()

  dealt = dealer.deal(level, number)
  Game { level, number, board: dealt.start, notebook: Notebook(dealt.start), deal: dealt }
}

// The board, with a remark below it, where the player is about to type.
pub fn Game.screen(self, remark: Str) -> Text {
  "\n=== {@level.name} deal {@number} ===\n{view.draw(@board)}\n{remark}"
}

pub fn Game.opening(self) -> Text { @screen(wording.how_to_start(@board)) }

// Carries out a line's commands from left to right. If one is refused, the whole line is.
pub fn Game.respond(edit self, line: Str) -> Reply fails Mistake {
  spec before = old self

  // A line that's refused changes nothing, however many of its commands came first.
  claim if fails { identical(self, before) }

  // Its reply begins by saying so, unless the game that's left refuses the line's first command.
  claim if line.has(';') and fails Mistake(complaint) {
    is_honest(complaint, self, command.split(line))
  }

  // Alone or with others, a command follows the same rules, and only quitting ends the game.
  claim if not line.has(';') {
    if succeeds {
      has_obeyed(self, before, line) and (result is :goodbye(_)) == is_quit(before, line)
    } else {
      is_refused(before, line)
    }
  }

  claim if line.has(';') {
    if succeeds {
      has_run(self, before, command.split(line), result is :goodbye(_))
    } else {
      meets_a_refusal(before, command.split(line))
    }
  }

  // The hint that's put into words is the one for this deal, as its stamps are now.
  claim if succeeds and not line.has(';') and command.parse(line, before.board) returns :hint {
    result is :say(text) and is_the_hint(text, before)
  }

  // A lone command needs no copy of the game to go back to, and most take less time than one.
  if not line.has(';') {
    return match take @obey(line) {
      none => :goodbye(none)
      some(:say(text)) => :say(text)
      some(shown) => :say(@write_reply([shown]))
    }
  }

  @obey_all(command.split(line))
}

fn Game.obey_all(edit self, parts: [Str]) -> Reply fails Mistake {
  claim if succeeds { has_run(self, old self, parts, result is :goodbye(_)) }
  claim if fails {
    identical(self, old self) and meets_a_refusal(old self, parts)
  }

  claim if fails Mistake(complaint) { is_honest(complaint, self, parts) }

  saved = copy self
  var responses = List<Response>(), has_been_open = false
  for at, typed in parts {
    invariant has_obeyed_all(self, old self, parts[..at])

    has_been_open = has_been_open or not @board.is_finished()
    obeyed = @obey(typed) catch mistake {
      self = saved
      if at == 0 { fail mistake }
      fail Mistake { message: taken_back(mistake.for_board(@board), at + 1, has_been_open) }
    }

    response =
      obeyed else return :goodbye(if responses.is_empty() { none } else { @write_reply(responses) })

    responses.push(response)
  }

  :say(@write_reply(responses))
}

// The reply when a line's later command is refused, whose complaint is about a game that's been
// taken back. If a deal has been open during the line and is now posted, the line finished it.
fn taken_back(mistake: Mistake, number: Int, has_been_open: Bool) -> Text {
  why = if mistake.kind is :already_posted and has_been_open {
    "The deal would be finished before command {number}.\n"
      + "To finish it, type the line again and stop before that command."
  } else {
    "At command {number}, you would have been told:\n{mistake.message}"
  }

  "Nothing on that line was done. {why}"
}

fn Game.write_reply(self, responses: [Response]) -> Text {
  (above, below) = reply.write(responses)
  if reply.shows_board(responses) { above + @screen(below) } else { below }
}

// Carries out one command. Returns none if it's to quit.
fn Game.obey(edit self, typed: Str) -> Response? fails Mistake {
  claim if fails { identical(self, old self) and is_refused(old self, typed) }
  claim if succeeds { has_obeyed(self, old self, typed) }
  claim if succeeds { (result is none) == is_quit(old self, typed) }
  claim if succeeds and command.parse(typed, (old self).board) returns :hint {
    result is some(:say(text)) and is_the_hint(text, old self)
  }

  match command.parse(typed, @board) {
    :stick(coconut, stamps) => @stick(coconut, stamps)
    :peel(stamps) => @peel(stamps)
    :new(level, number) => {
      self = Game(level else @level, number else dealer.random_number())
      :new_deal(wording.fresh_deal)
    }
    :hint => :say(@hint())
    :reveal_way(coconut) => :say(@reveal_way(coconut))
    :notes => :say(notebook_view.write(@notebook, @board))
    :look => @show_progress([])
    :help => :say("{help.rules}\n\n{help.commands}")
    :quit => none
  }
}

fn Game.refuse_if_posted(self) {
  if @board.is_finished() {
    message = "These coconuts are already in the post. Type new for more."
    fail Mistake { message, kind: :already_posted }
  }
}

fn Game.stick(edit self, coconut: Size, stamps: [Size]) -> Response {
  claim if fails { identical(self, old self) }
  claim if fails { @board.is_finished() or has_no_room(@board, coconut, stamps) }
  claim if succeeds {
    not (old self).board.is_finished() and has_moved(self, old self, stamps, coconut)
  }

  @refuse_if_posted()
  before = copy @board

  // allow(slow-guard): a move names only a few stamps.
  if not @board.stick(coconut, stamps) {
    fail Mistake { message: no_room(before, coconut, stamps) }
  }

  finds = @notebook.note_accepted(@board)
  @show_progress(wording.origins(before, coconut, stamps) + wording.effects(before, @board, finds))
}

fn no_room(board: Board, coconut: Size, stamps: [Size]) -> Text {
  load = board.stamps().filter(i => stamps.has(i) or board.pieces[i].holder() == coconut)
  sizes = load.map(stamp => "{board.pieces[stamp].stamp.size}").join(", ")
  patches = board.coconuts[coconut].patches.map(patch => "{patch}").join(", ")
  noun = if load.size == 1 { "a stamp" } else { "stamps" }
  "No room on {view.letter(coconut)}: {noun} of size {sizes} won't fit patches of {patches}."
}

fn Game.peel(edit self, stamps: [Size]) -> Response {
  claim if fails { identical(self, old self) }
  claim fails == (old self).board.is_finished()
  claim if succeeds { has_moved(self, old self, stamps, none) }

  @refuse_if_posted()
  before = copy @board
  @board.peel(stamps)
  finds = @notebook.note_accepted(@board)
  @show_progress(wording.effects(before, @board, finds))
}

fn Game.hint(edit self) -> Text {
  claim if fails { identical(self, old self) }
  claim fails == (old self).board.is_finished()
  claim if succeeds { is_the_hint(result, old self) }
  claim if succeeds {
    has_counted_a_hint(self, old self) and has_settled_the_hint(self, old self)
  }

  @refuse_if_posted()
  hint = hints.next(@deal, @board) else panic("an unfinished deal has a hint")
  @hints_taken += 1
  @notebook.note_hint(Settled { stamp: hint.stamp, needed_by: hint.needed_by })
  wording.describe_hint(hint, @board)
}

fn Game.reveal_way(edit self, coconut: Size) -> Text {
  claim if fails { identical(self, old self) }
  claim fails == (old self).board.is_finished()
  claim if succeeds { has_revealed_a_way(self, old self, coconut) }

  @refuse_if_posted()
  way = @notebook.reveal_way(coconut) else return wording.nothing_to_reveal(coconut)
  @hints_taken += 1
  wording.revealed(way, coconut, @board)
}

// Shows the board and these remarks, and then the ending or the count of accepted coconuts.
fn Game.show_progress(self, take remarks: List<Text>) -> Response {
  if not @board.is_finished() { return :show(remarks, wording.accepted_count(@board)) }

  remarks.push(wording.ending(@hints_taken))
  :show(remarks, none)
}
