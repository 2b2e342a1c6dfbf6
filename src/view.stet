// Draws the board in plain ASCII. The largest deal fits in 80 columns.
import unicode
import ./board { Board, Spot }
import ./postage { Rates, Stamp }

const coconut_width = 18
const patch_rows = 3
const patch_width = 12  // Each unit of area is two columns wide.

pub fn letter(coconut: Size) -> Text { "{Char(u8('A' + coconut))}" }

// A way's stamps are in the drawer's order, which is cheapest first.
pub fn write_way(way: [Size], board: Board) -> Text {
  way.map(stamp => "{board.pieces[stamp].stamp.value}").join("+")
}

pub fn draw(board: Board) -> Text {
  [draw_rates(board.rates), draw_row(board), draw_drawer(board)].join("\n")
}

fn draw_rates(rates: Rates) -> Text {
  weights = ["RATES"] + rates.bands.map(band => "up to {band.up_to}g") + ["heavier"]
  prices = [""] + rates.bands.map(band => "{band.price}c") + ["{rates.top_price}c"]
  unicode.format_table([weights, prices], List.filled(weights.size, unicode.Align.right))
}

// Every stamp keeps its column, so that the size and weight of one that's stuck can still be read.
fn draw_drawer(board: Board) -> Text {
  rows = [
    ["DRAWER"] + board.pieces.map(piece => piece.stamp.name()),
    ["size"] + board.pieces.map(piece => "{piece.stamp.size}"),
    ["weight"] + board.pieces.map(piece => "{piece.stamp.grams}g"),
    ["stuck on"] + board.pieces.map(piece => piece.holder().map(c => letter(c)) else "-"),
  ]
  alignments = [unicode.Align.left] + List.filled(board.pieces.size, unicode.Align.right)
  unicode.format_table(rows, alignments)
}

fn draw_row(board: Board) -> Text {
  pictures = List.filled_by(board.coconuts.size, coconut => draw_coconut(board, coconut))
  var text = ""
  for line in 0..pictures[0].size {
    joined = pictures.map(picture => centered(picture[line], coconut_width)).join("  ")
    text.add("{joined.trim_end()}\n")
  }

  text
}

fn draw_coconut(board: Board, coconut: Size) -> List<Text> {
  face = if board.is_accepted(coconut) { "^ () ^" } else { "o __ o" }
  var lines: List<Text> = [`_.-""""""-._`, ".'{centered(face, 12)}'."]
  for patch in 0..patch_rows {
    is_smooth = patch < board.coconuts[coconut].patches.size
    inside = if is_smooth { draw_patch(board, Spot { coconut, patch }) } else { "" }
    lines.push("| {inside.pad_end(patch_width + 2)} |")
  }

  bare = board.coconuts[coconut].grams
  weight = board.weight(coconut)
  lines + [
    "'.{centered(letter(coconut), 12)}.'",
    "'-.______.-'",
    if weight == bare { "{bare}g bare" } else { "{bare}+{weight - bare} = {weight}g" },
    "owes {board.owed(coconut)}c, has {board.paid(coconut)}c",
    verdict(board, coconut),
  ]
}

fn verdict(board: Board, coconut: Size) -> Text {
  if board.is_accepted(coconut) { return "** ACCEPTED **" }
  if board.paid(coconut) == 0 { return "no stamps yet" }

  short = board.owed(coconut) - board.paid(coconut)
  if short > 0 { "{short}c short" } else { "{-short}c over" }
}

// The patch's size, its stamps to scale, and a dot for each unit that's left.
fn draw_patch(board: Board, spot: Spot) -> Text {
  stamps = board.pieces.filter(piece => piece.spot == spot).map(piece => draw_stamp(piece.stamp))
  size = board.coconuts[spot.coconut].patches[spot.patch]
  "{size} {stamps.join("")}{" .".repeat(board.room(spot))}"
}

fn draw_stamp(stamp: Stamp) -> Text { "[{centered("{stamp.value}", 2 * stamp.size - 2)}]" }

fn centered(text: Str, width: Int) -> Text {
  text.pad_start((width + text.size) / 2).pad_end(width)
}
