// Reads what the player types. Keep every word that it knows in this file, where a test looks for
// them to check the README's table.
import ./board { Board }
import ./dealer { Level, Number }
import ./postage { Stamp }

pub type Command =
  | stick(coconut: Size, stamps: List<Size>)
  | peel(stamps: List<Size>)
  | new(level: Level?, number: Number?)
  | hint
  | reveal_way(coconut: Size)
  | notes
  | look
  | help
  | quit

// Why some words aren't a command on this board. complaint.stet has what the player is told.
pub type Mistake =
  | unknown_word
  | unknown_coconut(named: Size, last: Size)
  | unknown_value(cents: u64)
  | bad_new
  | bad_reveal
  | bad_stick
  | stamp_named_twice(Stamp)
  | stick_says_off
  | peel_says_onto
  | peel_names_nothing
  | peel_names_several_coconuts
  | stamp_in_drawer(Stamp)
  | stamp_elsewhere(Stamp, holder: Size)
  | nothing_to_peel

// The commands on a line, which semicolons separate. With none, the line is a look.
pub fn split(line: Str) -> List<Str> {
  parts = line.split(';').filter(part => not part.trim().is_empty())
  if parts.is_empty() { ["look"] } else { parts }
}

// The player may put these between the words that matter.
const fillers: [Str] = ["on", "onto", "to", "from", "off", "and", "the"]

// Reads one command. Stamps and coconuts are looked up on the board, so it only names ones that
// exist.
pub fn parse(line: Str, board: Board) -> Command {
  plain = line.lower_ascii().replace(",", " ").replace("+", " ")
  typed = plain.words().list()
  words = typed.filter(word => not fillers.has(word))
  asked: Command = match words[..] {
    [] | ["look"] => :look
    ["hint"] => :hint
    ["notes"] => :notes
    ["help" | "h" | "?"] => :help
    ["quit" | "exit" | "q"] => :quit
    ["new", ..] => parse_new(words[1..])
    ["reveal", ..] => parse_reveal(words[1..], board)
    ["peel" | "p", ..] => parse_peel(words[1..], board)
    ["stick" | "put" | "s", ..] => parse_stick(words[1..], board)
    else => parse_stick(words, board)
  }

  check_direction(asked, typed)
  asked
}

// Some fillers say which way the stamps go, and a move mustn't do the opposite.
fn check_direction(asked: Command, typed: [Str]) {
  if asked is :stick(_, _) and typed.any(word => word is "off" | "from") {
    fail Mistake.stick_says_off
  }

  if asked is :peel(_) and typed.any(word => word is "onto" | "to") { fail Mistake.peel_says_onto }
}

fn parse_new(words: [Str]) -> Command {
  var level: Level? = none, number: Number? = none
  for word in words {
    if word == "deal" { continue }  // So that a board's heading can be typed as it stands.

    if level is none and Level.from_name(word) is some(named) {
      level = named
    } else if number is none and word.to_int() is some(given) and given >= 0 {
      number = given
    } else {
      fail Mistake.bad_new
    }
  }

  :new(level, number)
}

type Target = coconut(Size) | stamp(Size)

// A letter names a coconut, and a value, such as 12 or 12c, names a stamp.
fn parse_target(word: Str, board: Board) -> Target {
  if word.size == 1 and word[0] is 'a'..='z' {
    coconut = Int(word[0] - 'a')
    if coconut < board.coconuts.size { return :coconut(coconut) }
    fail Mistake.unknown_coconut(coconut, board.coconuts.size - 1)
  }

  value = word.trim_suffix("c").to_u64() else fail Mistake.unknown_word
  stamp = board.pieces.find_where(piece => u64(piece.stamp.value) == value)
    else fail Mistake.unknown_value(value)
  :stamp(stamp)
}

fn parse_reveal(words: [Str], board: Board) -> Command {
  if words is [word] {
    target: Target? = parse_target(word, board) catch Mistake(_) { none }
    if target is some(:coconut(coconut)) { return :reveal_way(coconut) }
  }

  fail Mistake.bad_reveal
}

// What a move's words name, each once, in the order that they first came up.
type Named { coconuts: List<Size>, stamps: List<Size> }

// The first word that's wrong is the one that's refused. Without `inline`, a huge peel is slower.
inline fn parse_targets(words: [Str], board: Board, may_repeat_a_stamp: Bool) -> Named {
  var coconuts = List<Size>(), stamps = List<Size>()
  for at, word in words {
    invariant if names_a_stamp(words[..at], board) { not stamps.is_empty() }
    invariant every earlier in words[..at] {
      if parse_target(earlier, board) returns :coconut(named) { coconuts.has(named) }
    }

    match parse_target(word, board) {
      :coconut(coconut) => coconuts.push_unique(coconut)
      :stamp(stamp) if not may_repeat_a_stamp and stamps.has(stamp) => {
        fail Mistake.stamp_named_twice(board.pieces[stamp].stamp)
      }
      :stamp(stamp) => stamps.push_unique(stamp)
    }
  }

  Named { coconuts, stamps }
}

spec fn names_a_stamp(words: [Str], board: Board) -> Bool {
  any word in words { parse_target(word, board) returns :stamp(_) }
}

fn parse_stick(words: [Str], board: Board) -> Command {
  named = parse_targets(words, board, may_repeat_a_stamp: false)

  // Words are counted, so that naming the same coconut twice is a mistake too.
  coconut_words = words.size - named.stamps.size
  if coconut_words != 1 or named.stamps.is_empty() { fail Mistake.bad_stick }

  :stick(named.coconuts[0], named.stamps)
}

// Peels the stamps that are named, or whole coconuts if no stamp is.
fn parse_peel(words: [Str], board: Board) -> Command {
  // If a stamp is named, nothing comes off one coconut when the words name another.
  claim if succeeds and result is :peel(peeled) and names_a_stamp(words, board) {
    every word in words {
      if parse_target(word, board) returns :coconut(named) {
        every stamp in peeled { board.pieces.get(stamp)?.holder() == named }
      }
    }
  }

  if words.is_empty() { fail Mistake.peel_names_nothing }
  if words is ["all"] {
    return peel_of_coconuts(List.filled_by(board.coconuts.size, i => Size(i)), board)
  }

  named = parse_targets(words, board, may_repeat_a_stamp: true)
  if named.stamps.is_empty() { return peel_of_coconuts(named.coconuts, board) }
  peel_of_stamps(named, board)
}

fn peel_of_coconuts(coconuts: [Size], board: Board) -> Command {
  stamps = coconuts.flat_map(coconut => board.stamps_on(coconut))
  if stamps.is_empty() { fail Mistake.nothing_to_peel }
  :peel(stamps)
}

// Each stamp has to be stuck on, and if a coconut is named, on that one.
fn peel_of_stamps(take named: Named, board: Board) -> Command {
  // Small words are dropped, so there's no telling which stamp goes with which coconut.
  if named.coconuts.size > 1 { fail Mistake.peel_names_several_coconuts }

  for stamp in named.stamps {
    piece = board.pieces[stamp]
    holder = piece.holder() else fail Mistake.stamp_in_drawer(piece.stamp)
    if named.coconuts.first() is some(coconut) and holder != coconut {
      fail Mistake.stamp_elsewhere(piece.stamp, holder)
    }
  }

  :peel(named.stamps)
}
