import ./dealer { Level }
import ./postage { Coconut }
import ./sample

test "the board shows each stamp where it is, and what each coconut still owes" {
  var board = sample.board()
  expect board.stick(0, [0, 3]) and board.stick(1, [1, 4])
  expect draw(board).lines() == [
    `RATES  up to 600g  up to 625g  heavier`,
    `              20c         27c      35c`,
    "",
    `   _.-""""""-._        _.-""""""-._`,
    ` .'   o __ o   '.    .'   ^ () ^   '.`,
    `| 4 [  15  ]     |  | 5 [   19   ]   |`,
    `| 3 [5 ] .       |  | 2 [8 ]         |`,
    `|                |  |                |`,
    ` '.     A      .'    '.     B      .'`,
    `   '-.______.-'        '-.______.-'`,
    `  590+12 = 602g       605+14 = 619g`,
    `owes 27c, has 20c   owes 27c, has 27c`,
    `     7c short         ** ACCEPTED **`,
    "",
    `DRAWER    5c  8c  12c  15c  19c`,
    `size       2   2    3    4    5`,
    `weight    3g  4g   6g   9g  10g`,
    `stuck on   A   B    -    A    B`,
  ]
}

test "a coconut that's overpaid says by how much" {
  var board = Board(
    Rates { bands: [], top_price: 20 },
    [Coconut { grams: 600, patches: [3] }],
    [Stamp { value: 23, size: 3, grams: 5 }],
  )
  expect verdict(board, 0) == "no stamps yet"
  expect board.stick(0, [0]) and verdict(board, 0) == "3c over"
}

test "a deal fits in 80 columns" {
  level = each(Level.all)
  for number in 0..10 {
    expect draw(dealer.deal(level, number).answer).lines().all(line => line.size < 80)
  }
}

// The words in one coconut's part of a line, leaving out the shell and the stamps' edges.
fn words_under(line: Str, coconut: Size) -> Text {
  part = line.pad_end(80)[20 * coconut..][..20]
  part.replace("|", " ").replace("[", " ").replace("]", " ").words().list().join(" ")
}

fn check_picture(board: Board) {
  letters = ["A", "B", "C", "D"]
  lines = draw(board).lines()
  for coconut, bare in board.coconuts {
    for patch, size in bare.patches {
      stamps = board.pieces.filter(piece => piece.spot == Spot { coconut, patch })
      dots = " .".repeat(size - stamps.sum(piece => piece.stamp.size))
      values = stamps.map(piece => " {piece.stamp.value}").join("")
      expect words_under(lines[5 + patch], coconut) == "{size}{values}{dots}"
    }

    expect words_under(lines[8], coconut) == "'. {letters[coconut]} .'"
    glue = board.weight(coconut) - bare.grams
    expect words_under(lines[10], coconut)
      == if glue == 0 { "{bare.grams}g bare" } else { "{bare.grams}+{glue} = {bare.grams + glue}g" }
    expect words_under(lines[11], coconut)
      == "owes {board.owed(coconut)}c, has {board.paid(coconut)}c"
    expect (words_under(lines[12], coconut) == "** ACCEPTED **") == board.is_accepted(coconut)
  }

  holders =
    board.pieces.map(piece => if piece.spot is some(spot) { letters[spot.coconut] } else { "-" })
  expect lines[17].words().list() == ["stuck", "on"] + holders
  expect lines.all(line => line.size < 80)
}

test "the picture is true of every coconut and patch, as stamps go on right or wrong" {
  set_time_limit(120s)
  level = each(Level.all)
  for number in 0..5 {
    dealt = dealer.deal(level, number)
    var board = copy dealt.start
    for stamp in board.stamps() {
      check_picture(board)
      _ = board.stick(stamp % board.coconuts.size, [stamp])
    }

    check_picture(board)
    check_picture(dealt.answer)
  }
}
