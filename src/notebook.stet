// The player's notebook: the ways to pay for each coconut, which of them have been found, and which
// stamps are settled. It's never told the deal's answer, and of the ways that aren't found, it
// gives out only a count.
import ./board { Board }
import ./solver { Way }

// A way that the player knows to pay for a coconut.
pub data Find { coconut: Size, way: Way }

// A stamp whose place in the answer is known. If no coconut needs it, it's a spare.
pub data Settled { stamp: Size, needed_by: Size? }

fn Settled.rules_out(self, coconut: Size, way: [Size]) -> Bool {
  way.has(@stamp) != (@needed_by == coconut)
}

pub type Notebook {
  // The deal as it starts, with every stamp in the drawer.
  puzzle: Board,
  // Every way for each coconut, in order.
  ways: List<List<Way>>,
  found: List<Find> = [],
  // The earliest comes first.
  settled: List<Settled> = [],
}

pub fn Notebook.new(puzzle: Board) -> Notebook {
  ways = List.filled_by(puzzle.coconuts.size, coconut => solver.ways_to_pay(puzzle, coconut))
  Notebook { puzzle, ways }
}

fn Notebook.is_found(self, coconut: Size, way: Way) -> Bool {
  @found.any(find => find.coconut == coconut and find.way == way)
}

// Why a way is crossed off, if it is. A later stamp may have been settled only because this way was
// gone, so the reason is the earliest.
pub fn Notebook.objection(self, coconut: Size, way: [Size]) -> Settled? {
  @settled.first_where(known => known.rules_out(coconut, way))
}

fn Notebook.is_left(self, coconut: Size, way: [Size]) -> Bool { @objection(coconut, way) is none }

fn Notebook.is_settled(self, stamp: Size) -> Bool { @settled.any(known => known.stamp == stamp) }

// The stamps that are settled for a coconut, or as spares, in the drawer's order.
pub fn Notebook.settled_for(self, needed_by: Size?) -> List<Size> {
  @settled.filter(known => known.needed_by == needed_by).map(known => known.stamp).sorted()
}

pub fn Notebook.found_ways(self, coconut: Size) -> List<Way> {
  require coconut < @ways.size

  @ways[coconut].filter(way => @is_found(coconut, way))
}

fn Notebook.is_to_find(self, coconut: Size, way: Way) -> Bool {
  @is_left(coconut, way) and not @is_found(coconut, way)
}

pub fn Notebook.still_to_find(self, coconut: Size) -> Int {
  require coconut < @ways.size

  @ways[coconut].count(way => @is_to_find(coconut, way))
}

// Finds the way on each accepted coconut. Returns those that are new, in the coconuts' order.
pub fn Notebook.note_accepted(edit self, board: Board) -> List<Find> {
  var fresh = List<Find>()
  for coconut in 0..board.coconuts.size {
    if not board.is_accepted(coconut) { continue }
    way = board.stamps_on(coconut)
    if not @is_found(coconut, way) { fresh.push(Find { coconut, way }) }
  }

  @found.extend(fresh)
  @settle_needs()
  fresh
}

// Finds the first of a coconut's ways that's still to find, if there is one.
pub fn Notebook.reveal_way(edit self, coconut: Size) -> Way? {
  require coconut < @ways.size

  way = try @ways[coconut].first_where(way => @is_to_find(coconut, way))
  @found.push(Find { coconut, way })
  @settle_needs()
  way
}

pub fn Notebook.note_hint(edit self, hinted: Settled) {
  if @is_settled(hinted.stamp) { return }
  @settled.push(hinted)
  @settle_needs()
}

// Each stamp that's settled crosses off ways, which may show that another is needed.
fn Notebook.settle_needs(edit self) {
  while @cheapest_need() is some(need) { @settled.push(need) }
}

fn Notebook.cheapest_need(self) -> Settled? {
  for stamp in 0..@puzzle.pieces.size {
    if @is_settled(stamp) { continue }
    for coconut in 0..@ways.size {
      if @shows_need(coconut, stamp) { return Settled { stamp, needed_by: coconut } }
    }
  }

  none
}

// Whether all the ways that are left for a coconut have been found, and have this stamp.
fn Notebook.shows_need(self, coconut: Size, stamp: Size) -> Bool {
  require coconut < @ways.size

  @ways[coconut].all(way => {
    not @is_left(coconut, way) or (way.has(stamp) and @is_found(coconut, way))
  })
}
