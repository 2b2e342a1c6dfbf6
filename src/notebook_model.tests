// A slow notebook, from the rules in README.md and NOTES.md, to compare the game with. It shares
// none of the game's code, and names stamps by their values.
import ./board { Board }
import ./dealer { Level }
import ./game { Game }
import ./plain_rules { all_answers, paying_sets }
import ./player { say }

const letters: [Str] = ["A", "B", "C", "D"]
const drawer = -1

type Entry { coconut: Int, values: List<Int>, is_found: Bool = false, crossed_off: Text? = none }

type Model {
  coconuts: Size,
  entries: List<Entry>,
  // For each value, its coconut or the drawer: in the answer, on the board, and if it's settled.
  answer: Map<Int, Int>,
  holders: Map<Int, Int>,
  settled: Map<Int, Int> = Map(),
  hints: Int = 0,
}

fn values_in(set: Int, board: Board) -> List<Int> {
  var values = List<Int>()
  for i, piece in board.pieces {
    if ((set >> i) & 1) == 1 { values.push(piece.stamp.value) }
  }

  values.sorted()
}

fn Model.new(board: Board) -> Model {
  holders = Map.of(board.pieces, piece => (Int(piece.stamp.value), Int(drawer)))
  [loads] = all_answers(board) else panic("a deal has one answer")
  var entries = List<Entry>(), answer = copy holders
  for i, coconut in board.coconuts {
    ways = paying_sets(board, coconut).map(set => values_in(set, board))
    for values in ways.sorted() { entries.push(Entry { coconut: i, values }) }
    for value in values_in(loads[i], board) { answer[value] = i }
  }

  Model { coconuts: board.coconuts.size, entries, answer, holders }
}

fn placed(places: Map<Int, Int>, place: Int) -> List<Int> {
  places.keys().filter(value => places.get(value) == place).sorted()
}

fn Entry.text(self) -> Text { @values.map(value => "{value}").join("+") }

fn Model.left(self, coconut: Int) -> List<Entry> {
  @entries.filter(entry => entry.coconut == coconut and entry.crossed_off is none)
}

fn Model.settle(edit self, value: Int, place: Int) {
  @settled[value] = place
  for edit entry in @entries {
    if entry.crossed_off is not none { continue }
    if not entry.values.has(value) {
      if place == entry.coconut { entry.crossed_off = "it lacks the {value}c" }
    } else if place == drawer {
      entry.crossed_off = "the {value}c is a spare"
    } else if place != entry.coconut {
      entry.crossed_off = "{letters[place]} needs the {value}c"
    }
  }
}

fn Model.settle_needs(edit self) {
  var needs = List<(Int, Int)>()
  for coconut in 0..@coconuts {
    left = @left(coconut)
    if not left.all(entry => entry.is_found) { continue }
    for value in left[0].values {
      if not @settled.has(value) and left.all(entry => entry.values.has(value)) {
        needs.push((value, coconut))
      }
    }
  }

  (value, coconut) = needs.min() else return
  @settle(value, coconut)
  @settle_needs()
}

fn cents(values: [Int]) -> Text { values.map(value => "{value}c").join(", ") }

fn Model.notes(self) -> Text {
  var lines = List<Text>()
  for coconut in 0..@coconuts {
    count = @left(coconut).count(entry => not entry.is_found)
    needs = cents(placed(@settled, coconut))
    ending = if needs == "" { "" } else { "; needs {needs}" }
    lines.push("{letters[coconut]}: {count} still to find{ending}")
    for entry in @entries.filter(entry => entry.coconut == coconut and entry.is_found) {
      lines.push("  {entry.text()}{entry.crossed_off.map(why => " (no: {why})") else ""}")
    }
  }

  spares = cents(placed(@settled, drawer))
  if spares != "" { lines.push("Spare: {spares}") }
  lines.join("\n")
}

fn Model.move(edit self, edit played: Game, values: [Int], place: Int) {
  verb = if place == drawer { "peel" } else { letters[place] }
  reply = say(edit played, "{verb} {cents(values)}")
  if not reply.contains("DRAWER") { return }  // It was refused.

  for value in values { @holders[value] = place }
  var noted = ""
  for edit entry in @entries {
    if not entry.is_found and entry.values == placed(@holders, entry.coconut) {
      entry.is_found = true
      noted.add("Noted for {letters[entry.coconut]}: {entry.text()}.\n")
    }
  }

  expect reply.count("Noted") == noted.count("Noted")
  if @holders == @answer {
    hints = if @hints == 0 { "no" } else { "{@hints}" }
    expect reply.contains("{noted}Thump!") and reply.contains("You took {hints} hint")
  } else {
    accepted = @entries.count(entry => entry.values == placed(@holders, entry.coconut))
    expect reply.ends_with("\n{noted}{accepted} of {@coconuts} coconuts accepted.")
  }
}

fn Model.hint(edit self, edit played: Game) {
  words = say(edit played, "hint").words().map(word => Text(word))
  value = words[2].trim_suffix("c").to_int() else panic("a hint names a stamp")
  place = @answer.get(value) else panic("the stamp was dealt")
  @hints += 1
  if not @settled.has(value) { @settle(value, place) }
}

fn Model.reveal_way(edit self, edit played: Game, coconut: Int) {
  letter = letters[coconut]
  reply = say(edit played, "reveal {letter}")
  for edit entry in @entries {
    if entry.coconut == coconut and entry.crossed_off is none and not entry.is_found {
      expect reply == "{entry.text()} pays for {letter}, but may not be the answer."
      entry.is_found = true
      @hints += 1
      return
    }
  }

  expect reply == "There's nothing left to find for {letter}."
}

// Random sticks seldom pay exactly, so `pay` clears a coconut and sticks one of its ways.
type Step = pay(way: u8) | stick(coconut: u8, stamp: u8) | peel(stamp: u8) | hint | ask(coconut: u8)

fn Model.take_step(edit self, edit played: Game, step: Step) {
  values = @holders.keys()
  match step {
    :pay(way) => {
      entry = copy @entries[Int(way) % @entries.size]
      @move(edit played, placed(@holders, entry.coconut), drawer)
      @move(edit played, entry.values, entry.coconut)
    }
    :stick(coconut, stamp) => {
      @move(edit played, [values[Int(stamp) % values.size]], Int(coconut) % @coconuts)
    }
    :peel(stamp) => @move(edit played, [values[Int(stamp) % values.size]], drawer)
    :hint => @hint(edit played)
    :ask(coconut) => @reveal_way(edit played, Int(coconut) % @coconuts)
  }

  @settle_needs()
  expect say(edit played, "notes") == @notes()
  @expect_never_wrong()
}

fn Model.expect_never_wrong(self) {
  expect @settled.all((value, place) => @answer.get(value) == place)
  is_all_found = @entries.all(entry => entry.is_found or entry.crossed_off is not none)
  for coconut in 0..@coconuts {
    left = @left(coconut).map(entry => entry.values)
    expect left.has(placed(@answer, coconut))
    if is_all_found { expect left.size == 1 }
  }
}

// Takes the steps, reveals whatever is still to find, and then sticks the ways that are left.
fn compare(level: Level, number: Int, steps: [Step]) {
  var played = Game(level, number), model = Model(dealer.deal(level, number).start)
  for step in steps {
    model.take_step(edit played, step)
    if model.holders == model.answer { return }
  }

  for turn in 0..model.entries.size {
    for coconut in 0..model.coconuts { model.take_step(edit played, :ask(u8(coconut + turn))) }
  }

  model.move(edit played, model.holders.keys().filter(v => model.holders.get(v) != drawer), drawer)
  for coconut in 0..model.coconuts {
    model.move(edit played, model.left(coconut)[0].values, coconut)
  }

  expect model.holders == model.answer
}

test "the notebook agrees with a slow one, and is never wrong" (
  level: Level,
  number: u8,
  steps: List<Step>,
) {
  set_time_limit(120s)
  compare(level, number, steps)
}
