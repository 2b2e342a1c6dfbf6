// Players pass deals on by number, so each number has to keep its deal from release to release.
// If a test here fails, mend the dealer, and leave what's expected alone.
import crc
import ./dealer { Level, Number }

// All that a puzzle consists of, without any of the drawing.
fn describe(level: Level, number: Number) -> List<Text> {
  board = dealer.deal(level, number).start
  bands = board.rates.bands.map(band => "{band.up_to}g {band.price}c")
  coconuts = board.coconuts.map(coconut => "{coconut.grams}g {coconut.patches}")
  stamps = board.pieces.map(piece => "{piece.stamp.value}c {piece.stamp.size} {piece.stamp.grams}g")
  ["{bands.join(", ")}, {board.rates.top_price}c", coconuts.join(", ")] + stamps
}

// A checksum of the first deals, and of the ones at the ends of the numbers' ranges.
fn checksum(level: Level, count: Size) -> u32 {
  numbers = List.filled_by(count, i => i) + [99_999, 1 << 32, Int.max_value()]
  crc.crc32(0, numbers.flat_map(number => describe(level, number)).join("\n"))
}

test "easy deal 1 is what it has always been" {
  expect describe(:easy, 1) == [
    "500g 14c, 525g 21c, 550g 29c, 575g 37c, 44c",
    "523g [2, 4, 5], 517g [3, 4]",
    "2c 3 7g",
    "3c 3 7g",
    "5c 5 13g",
    "9c 3 8g",
    "12c 2 5g",
    "15c 5 8g",
    "26c 2 7g",
  ]
}

test "easy and normal deals keep their numbers" {
  set_time_limit(120s)
  expect [checksum(:easy, 300), checksum(:normal, 100)] == [3605381375, 2641004214]
}

test "hard deals keep their numbers" {
  set_time_limit(120s)
  expect checksum(:hard, 25) == 3019733782
}
