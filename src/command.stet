// Reads what the player types.
import ./board { Board }
import ./dealer { Level, Number }
import ./view
import ./wording

pub type Command =
  | stick(coconut: Size, stamps: List<Size>)
  | peel(stamps: List<Size>)
  | new(level: Level?, number: Number?)
  | hint
  | reveal_way(coconut: Size)
  | notes
  | look
  | help
  | quit

// A line that can't be obeyed, and what to tell the player.
pub data Mistake { message: Text, kind: MistakeKind = :other }
pub type MistakeKind = incomplete_move | already_posted | other

fn mistake(message: Str) -> Mistake { Mistake { message } }

fn incomplete_move(board: Board) -> Mistake {
  message = "Name one coconut and its stamps, as in: A {wording.example_stamp(board).value}"
  Mistake { message, kind: :incomplete_move }
}

// The same complaint, but any move that it suggests can be made on this board.
pub fn Mistake.for_board(self, board: Board) -> Mistake {
  if @kind is :incomplete_move { incomplete_move(board) } else { self }
}

// The commands on a line, which semicolons separate. With none, the line is a look.
pub fn split(line: Str) -> List<Str> {
  parts = line.split(';').filter(part => not part.trim().is_empty())
  if parts.is_empty() { ["look"] } else { parts }
}

// The player may put these between the words that matter.
const fillers: [Str] = ["on", "onto", "to", "from", "off", "and", "the"]

// Reads one command. Stamps and coconuts are looked up on the board, so it only names ones that
// exist.
pub fn parse(line: Str, board: Board) -> Command {
  plain = line.lower_ascii().replace(",", " ").replace("+", " ")
  typed = plain.words().list()
  words = typed.filter(word => not fillers.has(word))
  asked: Command = match words[..] {
    [] | ["look"] => :look
    ["hint"] => :hint
    ["notes"] => :notes
    ["help" | "h" | "?"] => :help
    ["quit" | "exit" | "q"] => :quit
    ["new", ..] => parse_new(words[1..])
    ["reveal", ..] => parse_reveal(words[1..], board)
    ["peel" | "p", ..] => parse_peel(words[1..], board)
    ["stick" | "put" | "s", ..] => parse_stick(words[1..], board)
    else => parse_stick(words, board)
  }

  check_direction(asked, typed)
  asked
}

// Some fillers say which way the stamps go, and a move mustn't do the opposite.
fn check_direction(asked: Command, typed: [Str]) {
  if asked is :stick(_, _) and typed.any(word => word is "off" | "from") {
    fail mistake("To take a stamp off, start the line with peel.")
  }

  if asked is :peel(_) and typed.any(word => word is "onto" | "to") {
    fail mistake("Peeled stamps go in the drawer. To move one, stick it on the other coconut.")
  }
}

fn parse_new(words: [Str]) -> Command {
  var level: Level? = none, number: Number? = none
  for word in words {
    if word == "deal" { continue }  // So that a board's heading can be typed as it stands.

    if level is none and Level.from_name(word) is some(named) {
      level = named
    } else if number is none and word.to_int() is some(given) and given >= 0 {
      number = given
    } else {
      fail mistake("New takes easy, normal or hard, and a deal's number, as in: new hard 7")
    }
  }

  :new(level, number)
}

type Target = coconut(Size) | stamp(Size)

// A letter names a coconut, and a value, such as 12 or 12c, names a stamp.
fn parse_target(word: Str, board: Board) -> Target {
  if word.size == 1 and word[0] is 'a'..='z' {
    coconut = Int(word[0] - 'a')
    if coconut < board.coconuts.size { return :coconut(coconut) }
    last = view.letter(board.coconuts.size - 1)
    fail mistake("There's no coconut {view.letter(coconut)}. They run from A to {last}.")
  }

  value = word.trim_suffix("c").to_u64()
    else fail mistake("I didn't follow that. Type help to see the commands.")
  stamp = board.pieces.find_where(piece => u64(piece.stamp.value) == value)
    else fail mistake("There's no {value}c stamp.")
  :stamp(stamp)
}

fn parse_reveal(words: [Str], board: Board) -> Command {
  if words is [word] {
    target: Target? = parse_target(word, board) catch Mistake(_) { none }
    if target is some(:coconut(coconut)) { return :reveal_way(coconut) }
  }

  fail mistake("Name one coconut to reveal.")
}

fn parse_stick(words: [Str], board: Board) -> Command {
  var coconuts = List<Size>(), stamps = List<Size>()
  for word in words {
    match parse_target(word, board) {
      :coconut(coconut) => coconuts.push(coconut)
      :stamp(stamp) if stamps.has(stamp) => {
        fail mistake("There's only one {board.pieces[stamp].stamp.name()} stamp.")
      }
      :stamp(stamp) => stamps.push(stamp)
    }
  }

  if coconuts.size != 1 or stamps.is_empty() { fail incomplete_move(board) }

  :stick(coconuts[0], stamps)
}

spec fn names_a_stamp(words: [Str], board: Board) -> Bool {
  any word in words { parse_target(word, board) returns :stamp(_) }
}

// Peels the stamps that are named, or everything from the coconuts if no stamp is.
fn parse_peel(words: [Str], board: Board) -> Command {
  // If a stamp is named, nothing comes off one coconut when the words name another.
  claim if succeeds and result is :peel(peeled) and names_a_stamp(words, board) {
    every word in words {
      if parse_target(word, board) returns :coconut(named) {
        every stamp in peeled { board.pieces.get(stamp)?.holder() == named }
      }
    }
  }

  if words.is_empty() { fail mistake("Peel what? Name a stamp, a coconut or all.") }

  var coconuts = List<Size>(), stamps = List<Size>()
  if words is ["all"] {
    coconuts = List.filled_by(board.coconuts.size, i => Size(i))
  } else {
    for at, word in words {
      invariant if names_a_stamp(words[..at], board) { not stamps.is_empty() }
      invariant every earlier in words[..at] {
        if parse_target(earlier, board) returns :coconut(named) { coconuts.has(named) }
      }

      match parse_target(word, board) {
        :coconut(coconut) => _ = coconuts.push_unique(coconut)
        :stamp(stamp) => _ = stamps.push_unique(stamp)
      }
    }
  }

  // Small words are dropped, so there's no telling which stamp goes with which coconut.
  if not stamps.is_empty() and coconuts.size > 1 {
    fail mistake("Peel stamps off one coconut at a time, or name just the stamps.")
  }

  for stamp in stamps {
    piece = board.pieces[stamp]
    holder = piece.holder() else fail mistake("The {piece.stamp.name()} is already in the drawer.")
    if not coconuts.is_empty() and not coconuts.has(holder) {
      fail mistake("The {piece.stamp.name()} is on {view.letter(holder)}.")
    }
  }

  if stamps.is_empty() {
    stamps = coconuts.flat_map(coconut => board.stamps_on(coconut))
  }

  if stamps.is_empty() { fail mistake("There's nothing there to peel.") }
  :peel(stamps)
}
