// A deal being played, and what the clerk says to each line.
import ./board { Board, is_same_puzzle, shows_room }
import ./command { Command, Mistake }
import ./deal { Deal }
import ./dealer { Level, Number }
import ./hints { Hint }
import ./notebook { Notebook, Settled, first_missing, has_noted_hint, has_noted_move, has_revealed }
import ./notebook_view
import ./reply { Response }
import ./solver { Way, agrees, is_way }
import ./view

pub const rules = """
  Put exact postage on every coconut, from one drawer that has one of each stamp.
  A coconut owes the rate for its weight WITH its stamps on, so mind the glue.
  Each dotted row is a smooth patch, with its size beside it. Stamps can share a
  patch if their sizes fit, but can't lie across two.
  Each deal has just one answer, and it leaves some stamps in the drawer.
  """

const commands = """
  A 12 7        stick the 12c and the 7c on coconut A (I'll find the patches)
  peel 12       put a stamp back in the drawer; also peel A, or peel all
  hint          point out a stamp that a coconut needs
  notes         list the ways to pay that you've found, and count the rest
  reveal A      find one more way to pay for A, at the cost of a hint
  look          show the coconuts again, as an empty line does
  new           start another deal; also new easy, or new hard 7 for deal 7
  quit          leave the post office
  peel A; A 7   do several commands in order, or none if one is refused
  """

pub type Reply = say(Text) | goodbye(last_words: Text?)

pub type Game {
  pub readonly level: Level,
  pub readonly number: Number,
  pub readonly deal: Deal,
  pub readonly board: Board,
  pub readonly notebook: Notebook,
  pub readonly hints_taken: Int = 0,
}
  // Until the next deal, the player keeps the stamps, coconuts and rates that were dealt.
  claim is_same_puzzle(@board, @deal.start)
  // The notebook is this deal's, and has settled every stamp that it can.
  claim @notebook.puzzle == @deal.start and @notebook.is_worked_out()

pub fn Game.new(level: Level, number: Number) -> Game {
  claim result.level == level and result.number == number and result.hints_taken == 0
  claim identical(result.deal, dealer.deal(level, number))
  claim identical(result.board, result.deal.start) and result.notebook.is_blank()

  dealt = dealer.deal(level, number)
  Game { level, number, board: dealt.start, notebook: Notebook(dealt.start), deal: dealt }
}

// The board, with a remark below it, where the player is about to type.
pub fn Game.screen(self, remark: Str) -> Text {
  "\n=== {@level.name} deal {@number} ===\n{view.draw(@board)}\n{remark}"
}

pub fn Game.opening(self) -> Text {
  example = command.example_stamp(@board)
  @screen("To stick the {example}c on coconut A, type: A {example}. For more, type help.")
}

// Whether `after` is the same game, but with these stamps on that coconut, or in the drawer if it's
// none. Every other stamp is on the coconut that it was on, and the notebook has kept up.
spec fn has_moved(after: Game, before: Game, stamps: [Size], to: Size?) -> Bool {
  after.level == before.level
    and after.number == before.number
    and after.hints_taken == before.hints_taken
    and identical(after.deal, before.deal)
    and has_noted_move(after.notebook, before.notebook, after.board)
    and after.board.pieces.size == before.board.pieces.size
    and every i, piece in before.board.pieces {
      after.board.pieces[i].holder() == if stamps.has(i) { to } else { piece.holder() }
    }
}

spec fn has_counted_a_hint(after: Game, before: Game) -> Bool {
  after.hints_taken == before.hints_taken + 1 and identical(after, Game {
    ..before,
    hints_taken: after.hints_taken,
    notebook: after.notebook,
  })
}

spec fn is_the_hint(text: Str, game: Game) -> Bool {
  hints.next(game.deal, game.board) is some(hint) and text == describe(hint, game.board)
}

spec fn has_settled_the_hint(after: Game, before: Game) -> Bool {
  hints.next(before.deal, before.board) is some(hint)
    and has_noted_hint(after.notebook, before.notebook, Settled {
      stamp: hint.stamp,
      needed_by: hint.needed_by,
    })
}

// A reveal finds a way and counts as a hint, or if there's none to find, changes nothing.
spec fn has_revealed_a_way(after: Game, before: Game, coconut: Size) -> Bool {
  if first_missing(before.notebook, coconut) is none { return identical(after, before) }
  has_counted_a_hint(after, before) and has_revealed(after.notebook, before.notebook, coconut)
}

spec fn has_no_room(board: Board, coconut: Size, stamps: [Size]) -> Bool {
  every other: Board { not shows_room(other, board, coconut, stamps) }
}

// Whether `after` is what one command makes of `before`. A mistyped one is never obeyed.
// The size test only tells the prover that `parse` can be called: no real string is too long.
spec fn has_obeyed(after: Game, before: Game, typed: Str) -> Bool {
  if typed.size > Size.max_items() { return false }
  is_open = not before.board.is_finished()
  command.parse(typed, before.board) returns asked and match asked {
    :stick(coconut, stamps) => is_open and has_moved(after, before, stamps, coconut)
    :peel(stamps) => is_open and has_moved(after, before, stamps, none)
    :hint => is_open and has_counted_a_hint(after, before) and has_settled_the_hint(after, before)
    :reveal_way(coconut) => is_open and has_revealed_a_way(after, before, coconut)
    :new(level, number) => {
      if Game(level else before.level, number else after.number) returns fresh {
        identical(after, fresh)
      }
    }
    :notes | :look | :help | :quit => identical(after, before)
  }
}

// A command that isn't mistyped is refused only for lack of room, or because the deal is finished.
spec fn is_refused(game: Game, typed: Str) -> Bool {
  typed.size <= Size.max_items()
    and if command.parse(typed, game.board) returns asked {
      match asked {
        :stick(coconut, stamps) =>
          game.board.is_finished() or has_no_room(game.board, coconut, stamps)
        :peel(_) | :hint | :reveal_way(_) => game.board.is_finished()
        :new(_, _) | :notes | :look | :help | :quit => false
      }
    }
}

spec fn is_quit(game: Game, typed: Str) -> Bool {
  typed.size <= Size.max_items() and command.parse(typed, game.board) returns :quit
}

// Whether these commands lead from `before` to `after`, each obeyed in turn, and none a quit.
spec fn has_obeyed_all(after: Game, before: Game, parts: [Str]) -> Bool {
  last = parts.last() else return identical(after, before)
  any between: Game {
    has_obeyed_all(between, before, parts[..parts.size - 1])
      and has_obeyed(after, between, last)
      and not is_quit(between, last)
  }
}

// Every command is obeyed, or if the reply is a goodbye, those before the first quit.
spec fn has_run(after: Game, before: Game, parts: [Str], is_goodbye: Bool) -> Bool {
  if not is_goodbye { return has_obeyed_all(after, before, parts) }
  any at in 0..parts.size {
    has_obeyed_all(after, before, parts[..at]) and is_quit(after, parts[at])
  }
}

// Whether one of these commands is refused, once those before it have been obeyed.
spec fn meets_a_refusal(before: Game, parts: [Str]) -> Bool {
  any at in 0..parts.size {
    any reached: Game {
      has_obeyed_all(reached, before, parts[..at]) and is_refused(reached, parts[at])
    }
  }
}

// Whether a complaint says that nothing was done, or else this game refuses the first command.
spec fn is_honest(complaint: Mistake, game: Game, parts: [Str]) -> Bool {
  complaint.message.starts_with("Nothing on that line was done.")
    or (parts.first() is some(first) and is_refused(game, first))
}

// Carries out a line's commands from left to right. If one is refused, the whole line is.
pub fn Game.respond(edit self, line: Str) -> Reply fails Mistake {
  spec before = old self

  // A line that's refused changes nothing, however many of its commands came first.
  claim if fails { identical(self, before) }

  // Its reply begins by saying so, unless the game that's left refuses the line's first command.
  claim if line.has(';') and fails Mistake(complaint) {
    is_honest(complaint, self, command.split(line))
  }

  // Alone or with others, a command follows the same rules, and only quitting ends the game.
  claim if not line.has(';') {
    if succeeds {
      has_obeyed(self, before, line) and (result is :goodbye(_)) == is_quit(before, line)
    } else {
      is_refused(before, line)
    }
  }

  claim if line.has(';') {
    if succeeds {
      has_run(self, before, command.split(line), result is :goodbye(_))
    } else {
      meets_a_refusal(before, command.split(line))
    }
  }

  // The hint that's put into words is the one for this deal, as its stamps are now.
  claim if succeeds and not line.has(';') and command.parse(line, before.board) returns :hint {
    result is :say(text) and is_the_hint(text, before)
  }

  // A lone command needs no copy of the game to go back to, and most take less time than one.
  if not line.has(';') {
    return match take @obey(line) {
      none => :goodbye(none)
      some(:say(text)) => :say(text)
      some(shown) => :say(@write_reply([shown]))
    }
  }

  @obey_all(command.split(line))
}

fn Game.obey_all(edit self, parts: [Str]) -> Reply fails Mistake {
  claim if succeeds { has_run(self, old self, parts, result is :goodbye(_)) }
  claim if fails {
    identical(self, old self) and meets_a_refusal(old self, parts)
  }

  claim if fails Mistake(complaint) { is_honest(complaint, self, parts) }

  saved = copy self
  var responses = List<Response>(), has_been_open = false
  for at, typed in parts {
    invariant has_obeyed_all(self, old self, parts[..at])

    has_been_open = has_been_open or not @board.is_finished()
    obeyed = @obey(typed) catch mistake {
      self = saved
      if at == 0 { fail mistake }
      fail Mistake { message: taken_back(mistake.for_board(@board), at + 1, has_been_open) }
    }

    response =
      obeyed else return :goodbye(if responses.is_empty() { none } else { @write_reply(responses) })

    responses.push(response)
  }

  :say(@write_reply(responses))
}

// The reply when a line's later command is refused, whose complaint is about a game that's been
// taken back. If a deal has been open during the line and is now posted, the line finished it.
fn taken_back(mistake: Mistake, number: Int, has_been_open: Bool) -> Text {
  why = if mistake.kind is :already_posted and has_been_open {
    "The deal would be finished before command {number}.\n"
      + "To finish it, type the line again and stop before that command."
  } else {
    "At command {number}, you would have been told:\n{mistake.message}"
  }

  "Nothing on that line was done. {why}"
}

fn Game.write_reply(self, responses: [Response]) -> Text {
  (above, below) = reply.write(responses)
  if reply.shows_board(responses) { above + @screen(below) } else { below }
}

// Carries out one command. Returns none if it's to quit.
fn Game.obey(edit self, typed: Str) -> Response? fails Mistake {
  claim if fails { identical(self, old self) and is_refused(old self, typed) }
  claim if succeeds { has_obeyed(self, old self, typed) }
  claim if succeeds { (result is none) == is_quit(old self, typed) }
  claim if succeeds and command.parse(typed, (old self).board) returns :hint {
    result is some(:say(text)) and is_the_hint(text, old self)
  }

  match command.parse(typed, @board) {
    :stick(coconut, stamps) => @stick(coconut, stamps)
    :peel(stamps) => @peel(stamps)
    :new(level, number) => {
      self = Game(level else @level, number else dealer.random_number())
      :new_deal("A fresh row of coconuts rolls in.")
    }
    :hint => :say(@hint())
    :reveal_way(coconut) => :say(@reveal_way(coconut))
    :notes => :say(notebook_view.write(@notebook, @board))
    :look => @show_progress([])
    :help => :say("{rules}\n\n{commands}")
    :quit => none
  }
}

fn Game.refuse_if_posted(self) {
  if @board.is_finished() {
    message = "These coconuts are already in the post. Type new for more."
    fail Mistake { message, kind: :already_posted }
  }
}

fn Game.stick(edit self, coconut: Size, stamps: [Size]) -> Response {
  claim if fails { identical(self, old self) }
  claim if fails { @board.is_finished() or has_no_room(@board, coconut, stamps) }
  claim if succeeds {
    not (old self).board.is_finished() and has_moved(self, old self, stamps, coconut)
  }

  @refuse_if_posted()
  before = copy @board

  // allow(slow-guard): a move names only a few stamps.
  if not @board.stick(coconut, stamps) {
    fail Mistake { message: no_room(before, coconut, stamps) }
  }

  var remarks = List<Text>()
  for stamp in stamps {
    if before.pieces[stamp].holder() is some(holder) {
      name = "The {before.pieces[stamp].stamp.value}c"
      letter = view.letter(holder)
      remarks.push(
        if holder == coconut {
          "{name} was already on {letter}."
        } else {
          "{name} came off {letter}."
        }
      )
    }
  }

  @report(before, remarks)
}

fn no_room(board: Board, coconut: Size, stamps: [Size]) -> Text {
  load = board.stamps().filter(i => stamps.has(i) or board.pieces[i].holder() == coconut)
  sizes = load.map(stamp => "{board.pieces[stamp].stamp.size}").join(", ")
  patches = board.coconuts[coconut].patches.map(patch => "{patch}").join(", ")
  noun = if load.size == 1 { "a stamp" } else { "stamps" }
  "No room on {view.letter(coconut)}: {noun} of size {sizes} won't fit patches of {patches}."
}

fn Game.peel(edit self, stamps: [Size]) -> Response {
  claim if fails { identical(self, old self) }
  claim fails == (old self).board.is_finished()
  claim if succeeds { has_moved(self, old self, stamps, none) }

  @refuse_if_posted()
  before = copy @board
  @board.peel(stamps)
  @report(before, [])
}

fn Game.hint(edit self) -> Text {
  claim if fails { identical(self, old self) }
  claim fails == (old self).board.is_finished()
  claim if succeeds { is_the_hint(result, old self) }
  claim if succeeds {
    has_counted_a_hint(self, old self) and has_settled_the_hint(self, old self)
  }

  @refuse_if_posted()
  hint = hints.next(@deal, @board) else panic("an unfinished deal has a hint")
  @hints_taken += 1
  @notebook.note_hint(Settled { stamp: hint.stamp, needed_by: hint.needed_by })
  describe(hint, @board)
}

fn Game.reveal_way(edit self, coconut: Size) -> Text {
  claim if fails { identical(self, old self) }
  claim fails == (old self).board.is_finished()
  claim if succeeds { has_revealed_a_way(self, old self, coconut) }

  @refuse_if_posted()
  letter = view.letter(coconut)
  way = @notebook.reveal_way(coconut) else return "There's nothing left to find for {letter}."
  @hints_taken += 1
  "{view.write_way(way, @board)} pays for {letter}, but may not be the answer."
}

fn describe(hint: Hint, board: Board) -> Text {
  stamp = "{board.pieces[hint.stamp].stamp.value}c"
  match (hint.held_by, hint.needed_by) {
    (some(has), some(needs)) =>
      "Peel the {stamp} off {view.letter(has)}: {view.letter(needs)} needs it."
    (some(has), none) => "Peel the {stamp} off {view.letter(has)}: it's a spare."
    (none, some(needs)) => "Save the {stamp} for {view.letter(needs)}, which needs it."
    (none, none) => panic("a hint asks for a change")
  }
}

// Notes the ways that a move has found, and shows the board with those and each price that changed.
fn Game.report(edit self, before: Board, take remarks: List<Text>) -> Response {
  claim identical(self, Game { ..old self, notebook: @notebook })
  claim has_noted_move(@notebook, (old self).notebook, @board)

  for coconut in 0..@board.coconuts.size {
    (was, now) = (before.owed(coconut), @board.owed(coconut))
    weighing = "At {@board.weight(coconut)}g, {view.letter(coconut)}"
    if now > was {
      remarks.push("{weighing} tips the scale: its rate is up from {was}c to {now}c.")
    }

    if now < was {
      remarks.push("{weighing} is back down from {was}c to {now}c.")
    }
  }

  for find in @notebook.note_accepted(@board) {
    remarks.push("Noted for {view.letter(find.coconut)}: {view.write_way(find.way, @board)}.")
  }

  @show_progress(remarks)
}

// Shows the board and these remarks, and then the ending or the count of accepted coconuts.
fn Game.show_progress(self, take remarks: List<Text>) -> Response {
  if @board.is_finished() {
    help = if @hints_taken == 0 { "no hints" } else { @hints_taken.with_noun("hint", "hints") }
    remarks.push("Thump! Every coconut is exact, and off they roll. You took {help}.")
    remarks.push("Type new for another deal, or quit.")
    return :show(remarks, none)
  }

  accepted = List.filled_by(@board.coconuts.size, coconut => @board.is_accepted(coconut))
  count = accepted.count(is_accepted => is_accepted)
  :show(remarks, "{count} of {accepted.size} coconuts accepted.")
}

// In any game, the notebook agrees with the answer.
pub proof fn the_notebook_is_never_wrong(game: Game, coconut: Size, way: Way) {
  require coconut < game.deal.start.coconuts.size and is_way(way, game.deal.start, coconut)

  spec (book, answer) = (game.notebook, game.deal.answer)
  spec is_the_answer = agrees(way, answer, coconut, answer.pieces.size)
  spec is_left = book.objection(coconut, way) is none
  spec is_all_found = every other in 0..answer.coconuts.size { book.still_to_find(other) == 0 }
  claim if is_the_answer { is_left }
  claim if is_all_found and is_left { is_the_answer }
  claim every stamp in book.settled_for(coconut) { answer.pieces[stamp].holder() == coconut }
  claim every stamp in book.settled_for(none) { answer.pieces[stamp].holder() is none }

  notebook.keeps_the_answer(book, answer, coconut)
  if is_all_found and is_left { notebook.leaves_only_the_answer(book, answer, coconut, way) }
}
