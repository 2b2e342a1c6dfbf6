// The player's notebook: the ways to pay for each coconut, and which of them have been found. It's
// never told the deal's answer, and of the ways that aren't found, it gives out only a count.
import ./board { Board }
import ./solver { Way }

// A way that the player knows to pay for a coconut.
pub data Find { coconut: Size, way: Way }

pub type Notebook {
  // Every way for each coconut, in order.
  ways: List<List<Way>>,
  found: List<Find> = [],
}

pub fn Notebook.new(puzzle: Board) -> Notebook {
  ways = List.filled_by(puzzle.coconuts.size, coconut => solver.ways_to_pay(puzzle, coconut))
  Notebook { ways }
}

fn Notebook.is_found(self, coconut: Size, way: Way) -> Bool {
  @found.any(find => find.coconut == coconut and find.way == way)
}

pub fn Notebook.found_ways(self, coconut: Size) -> List<Way> {
  require coconut < @ways.size

  @ways[coconut].filter(way => @is_found(coconut, way))
}

pub fn Notebook.still_to_find(self, coconut: Size) -> Int {
  require coconut < @ways.size

  @ways[coconut].count(way => not @is_found(coconut, way))
}

// Finds the way on each accepted coconut. Returns those that are new, in the coconuts' order.
pub fn Notebook.note_accepted(edit self, board: Board) -> List<Find> {
  var fresh = List<Find>()
  for coconut in 0..board.coconuts.size {
    if not board.is_accepted(coconut) { continue }
    way = board.stamps_on(coconut)
    if not @is_found(coconut, way) { fresh.push(Find { coconut, way }) }
  }

  @found.extend(fresh)
  fresh
}
