import ./complaint { Complaint }
import ./sample

const readme: Str = embed "../README.md"
const source: Str = embed "command.stet"

// The 8c and 12c are on A, and the 19c is on B.
fn board_in_play() -> Board {
  var board = sample.board()
  expect board.stick(0, [1, 2]) and board.stick(1, [4])
  board
}

fn parsed(line: Str) -> Command { parse(line, board_in_play()) }

fn complaint(line: Str) -> Text {
  _ = parsed(line) catch mistake {
    return Complaint(:mistyped(mistake), [], board_in_play()).message
  }

  "none"
}

test "semicolons separate commands, and parts with only spaces are skipped" {
  expect split("a 5;hint ; notes") == ["a 5", "hint ", " notes"]
  expect split(each("hint", "hint;", ";hint", " ;\t;hint;; ")) == ["hint"]
  expect split(each("", " ", ";", " ; ;")) == ["look"]
  expect split("the;,;\u{a0}") == ["the", ",", "\u{a0}"]
}

test "each word that stands alone is its own command" {
  expect parsed(each("look", "", "  ", "LOOK")) == :look
  expect parsed("hint") == :hint
  expect parsed(each("notes", "NOTES", "the notes")) == :notes
  expect parsed(each("help", "h", "?")) == :help
  expect parsed(each("quit", "exit", "q")) == :quit
}

// The command that a line starting with this word can be, if there is one.
fn meaning(word: Str) -> Text? {
  for rest in ["", "a", "b 5"] {
    asked = parsed("{word} {rest}") catch _ { continue }
    return match asked {
      :stick(_, _) => "stick"
      :peel(_) => "peel"
      :new(_, _) => "new"
      :hint => "hint"
      :reveal_way(_) => "reveal"
      :notes => "notes"
      :look => "look"
      :help => "help"
      :quit => "quit"
    }
  }

  none
}

// Each command's name, and each other word that the README gives for it, with that name.
fn listed_words() -> Map<Text, Text> {
  names = ["stick", "peel", "new", "hint", "reveal", "notes", "look", "help", "quit"]
  var listed = Map.of(names, name => (Text(name), Text(name)))
  (_, some(rest)) =
    readme.cut_text("| Command | Also |\n|-|-|\n") else panic("the README lists the other words")
  for row in rest.cut_text("\n\n").0.lines() {
    cells = row.split('`').list()
    for at in 1..cells.size by 2 { listed[cells[at]] = cells[1] }
  }

  listed
}

test "a word does what the README lists it for, and no other word is a command" {
  listed = listed_words()

  // The parser can only know a word that stands between quotes in its source.
  quoted = source.split('"')
    .map(word => Text(word))
    .filter(word => { not (word.trim() is "" | "," | "+" or fillers.has(word)) })

  expect (listed.keys() + quoted).filter(word => meaning(word) != listed.get(word)) == []
}

test "sticking can be spelled many ways" {
  line = each("b 5 15", "stick 5c and 15c on B", "  S B 5, 15 ", "5+15 b", "put 5 15 on b")
  expect parsed(line) == :stick(1, [0, 3])
}

test "small words are ignored" {
  for word in ["on", "onto", "to", "and", "the"] { expect parsed("5 {word} b") == :stick(1, [0]) }

  for word in ["on", "from", "off", "and", "the"] {
    expect parsed("peel 19 {word} b") == :peel([4])
  }
}

test "a line that says off doesn't stick, and one that says onto doesn't peel" {
  expect complaint(each("5 off b", "8 from B", "stick 19 off b"))
    == "To take a stamp off, start the line with peel."
  expect complaint(each("peel a onto b", "peel 8 from a to a"))
    == "Peeled stamps go in the drawer. To move one, stick it on the other coconut."
}

test "a stamp is named by its own value and no other" {
  values = [5, 8, 12, 15, 19]
  for value in 0..300 {
    if values.find(value) is some(stamp) {
      expect parsed("a {value}") == :stick(0, [stamp])
    } else {
      expect complaint("a {value}") == "There's no {value}c stamp."
    }
  }
}

test "a stick names each thing once, and its first wrong word gets the complaint" {
  expect complaint("a a 5") == "Name one coconut and its stamps, as in: A 5"
  expect complaint(each("a 5 5 dance", "a b 5 5")) == "There's only one 5c stamp."
  expect complaint("a 5 6 5") == "There's no 6c stamp."
}

test "peeling takes stamps, coconuts or all" {
  expect parsed("peel 19 8 8") == :peel([4, 1])
  expect parsed("peel 8 off A") == :peel([1])
  expect parsed("p a") == :peel([1, 2])
  expect parsed("peel all") == :peel([1, 2, 4])
  expect parse("peel all", sample.board()) fails :nothing_to_peel
}

test "a peel that names a stamp can name only one coconut" {
  expect complaint(
    each(
      "peel 8 off a and b",
      "peel 8 12 b a",
      "peel 8 off a and 19 off b",
      "peel a b 5",
      "peel 8 from a to b",
    )
  ) == "Peel stamps off one coconut at a time, or name just the stamps."
  expect parsed("peel 8 off a and 12 off A") == :peel([1, 2])
  expect parsed("peel a b") == :peel([1, 2, 4])
}

test "a peel's unknown word, coconut or stamp is pointed out before its second coconut" {
  expect complaint("peel 8 a b dance") == "I didn't follow that. Type help to see the commands."
  expect complaint("peel 8 a b c") == "There's no coconut C. They run from A to B."
  expect complaint("peel 8 a b 6") == "There's no 6c stamp."
}

test "reveal takes one of the deal's coconuts, and nothing else" {
  expect parsed(each("reveal b", "Reveal the B", "REVEAL from b,")) == :reveal_way(1)
  expect complaint("reveal {each("", "the", "a b", "a a", "c", "8", "6", "a 8", "all", "ab", "é")}")
    == "Name one coconut to reveal."
}

test "new takes a level and a number, or neither" {
  expect parsed("new") == :new(none, none)
  expect parsed("new 0") == :new(none, 0)
  expect parsed(each("new hard 7", "new 7 HARD", "new hard deal 7")) == :new(:hard, 7)
  expect complaint(each("new -1", "new 1 2", "new easy hard", "new 9223372036854775808"))
    .starts_with("New takes")
}

test "a mistake says what's wrong" {
  expect complaint("c 5") == "There's no coconut C. They run from A to B."
  expect complaint("a 6") == "There's no 6c stamp."
  expect complaint("a 5 5") == "There's only one 5c stamp."
  expect complaint(each("a", "5", "a b 5", "stick"))
    == "Name one coconut and its stamps, as in: A 5"
  expect complaint("peel") == "Peel what? Name a stamp, a coconut or all."
  expect complaint("peel 5") == "The 5c is already in the drawer."
  expect complaint("peel 19 from a") == "The 19c is on B."
}

test "nonsense points to the help" {
  expect complaint(
    each("dance", "a -5", "a 99999999999999999999999", "é", "quit now", "notes a", "peel all 8")
  ) == "I didn't follow that. Type help to see the commands."
}

test "no line panics" (line: Text) { _ = complaint(line) }
