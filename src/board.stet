// The counter: a row of coconuts, and where each stamp is. Coconuts, patches and stamps are named
// by their positions in their lists.
import ./postage { Cents, Coconut, Rates, Stamp }

pub data Spot { coconut: Size, patch: Size }

// A stamp has just one spot, so it can't be used twice. With none, it's in the drawer.
pub data Piece { stamp: Stamp, spot: Spot? }

pub fn Piece.holder(self) -> Size? { @spot?.coconut }

pub type Board {
  pub readonly rates: Rates,
  pub readonly coconuts: List<Coconut>,
  pub readonly pieces: List<Piece>,
}
  // A stamp that's out of the drawer is on a real patch.
  claim every piece in @pieces {
    if piece.spot is some(spot) {
      spot.coconut < @coconuts.size and spot.patch < @coconuts[spot.coconut].patches.size
    }
  }
  // No patch holds more than it has room for.
  claim every coconut in 0..@coconuts.size {
    every patch in 0..@coconuts[coconut].patches.size {
      covered(@pieces, coconut, patch) <= @coconuts[coconut].patches[patch]
    }
  }

spec fn covered(pieces: [Piece], coconut: Int, patch: Int) -> Int {
  pieces.sum(piece => {
    if piece.spot is some(spot) and spot.coconut == coconut and spot.patch == patch {
      piece.stamp.size
    } else {
      0
    }
  })
}

// Whether two boards differ only in where the stamps are.
pub spec fn is_same_puzzle(a: Board, b: Board) -> Bool {
  a.rates == b.rates
    and a.coconuts == b.coconuts
    and a.pieces.size == b.pieces.size
    and every i in 0..a.pieces.size { a.pieces[i].stamp == b.pieces[i].stamp }
}

// Whether `other` is a way to finish the puzzle.
pub spec fn is_answer(other: Board, puzzle: Board) -> Bool {
  is_same_puzzle(other, puzzle) and other.is_finished()
}

// The stamps that are on a coconut, for claims.
pub spec fn stuck_on(board: Board, coconut: Int) -> [Piece] {
  board.pieces.filter(piece => piece.spot is some(spot) and spot.coconut == coconut)
}

// Whether `other` shows that a coconut has room for these stamps and the ones that it has. Like any
// board, it overfills no patch.
pub spec fn shows_room(other: Board, board: Board, coconut: Int, stamps: [Size]) -> Bool {
  is_same_puzzle(other, board) and every i in 0..board.pieces.size {
    if stamps.has(i) or board.pieces[i].holder() == coconut { other.pieces[i].holder() == coconut }
  }
}

pub fn Board.new(rates: Rates, coconuts: [Coconut], stamps: [Stamp]) -> Board {
  claim result.rates == rates and result.coconuts == coconuts
  claim result.pieces == stamps.map(stamp => Piece { stamp, spot: none })

  Board { rates, coconuts, pieces: stamps.map(stamp => Piece { stamp, spot: none }) }
}

// What the stamps on a coconut add up to.
pub fn Board.paid(self, coconut: Size) -> Int {
  @pieces.sum(piece => if piece.holder() == coconut { piece.stamp.value } else { 0 })
}

// What a coconut weighs with its stamps on.
pub fn Board.weight(self, coconut: Size) -> Int {
  require coconut < @coconuts.size

  @coconuts[coconut].grams
    + @pieces.sum(piece => if piece.holder() == coconut { piece.stamp.grams } else { 0 })
}

pub fn Board.owed(self, coconut: Size) -> Cents {
  require coconut < @coconuts.size

  @rates.price(@weight(coconut))
}

pub fn Board.is_accepted(self, coconut: Size) -> Bool {
  require coconut < @coconuts.size
  spec stuck = stuck_on(self, coconut)
  spec grams = @coconuts[coconut].grams + stuck.sum(piece => piece.stamp.grams)
  claim result == (stuck.sum(piece => piece.stamp.value) == @rates.price(grams))

  // Nothing travels for free.
  claim if result { stuck.size > 0 }

  @paid(coconut) == @owed(coconut)
}

pub fn Board.is_finished(self) -> Bool {
  claim result == every coconut in 0..@coconuts.size { @is_accepted(coconut) }

  for coconut in 0..@coconuts.size {
    if not @is_accepted(coconut) { return false }
  }

  true
}

// How much of a patch is still bare.
pub fn Board.room(self, spot: Spot) -> Int {
  require spot.coconut < @coconuts.size and spot.patch < @coconuts[spot.coconut].patches.size

  @coconuts[spot.coconut].patches[spot.patch]
    - @pieces.sum(piece => if piece.spot == spot { piece.stamp.size } else { 0 })
}

// Moves a stamp to a spot, if there's room for it there.
fn Board.place(edit self, stamp: Size, spot: Spot) -> Bool {
  require stamp < @pieces.size
  require spot.coconut < @coconuts.size and spot.patch < @coconuts[spot.coconut].patches.size

  if @room(spot) < @pieces[stamp].stamp.size { return false }
  @pieces[stamp].spot = spot
  true
}

// Tries each patch for each waiting stamp, without moving any others, until they're all on.
fn Board.arranged(self, coconut: Size, waiting: [Size]) -> Board? {
  require coconut < @coconuts.size and waiting.all(stamp => stamp < @pieces.size)
  claim if result is some(after) {
    is_same_puzzle(after, self) and every i in 0..@pieces.size {
      after.pieces[i].holder() == if waiting.has(i) { coconut } else { @pieces[i].holder() }
    }
  }

  // No arrangement is missed.
  claim every other: Board {
    if completes(other, self, coconut, waiting) { result is not none }
  }

  stamp = waiting.first() else return self
  for patch in 0..@coconuts[coconut].patches.size {
    // An arrangement with the stamp on an earlier patch would have been found by now.
    invariant every other: Board {
      if completes(other, self, coconut, waiting) {
        other.pieces[stamp].spot is some(spot) and spot.patch >= patch
      }
    }

    var trial = copy self
    if trial.place(stamp, Spot { coconut, patch }) {
      if trial.arranged(coconut, waiting[1..]) is some(after) { return after }
    }
  }

  none
}

// Whether `other` adds the waiting stamps to a coconut, without shifting any that it has. They
// have to be different stamps that aren't on it yet.
spec fn completes(other: Board, board: Board, coconut: Int, waiting: [Size]) -> Bool {
  is_same_puzzle(other, board)
    and (every i in 0..board.pieces.size {
      if board.pieces[i].holder() == coconut { other.pieces[i].spot == board.pieces[i].spot }
    })
    and every at, stamp in waiting {
      stamp < board.pieces.size
        and board.pieces[stamp].holder() != coconut
        and other.pieces[stamp].holder() == coconut
        and every earlier in 0..at { waiting[earlier] != stamp }
    }
}

// The positions of all the stamps.
pub fn Board.stamps(self) -> List<Size> {
  claim result.size == @pieces.size and every i in 0..result.size { result[i] == i }

  List.filled_by(@pieces.size, i => Size(i))
}

pub fn Board.stamps_on(self, coconut: Size) -> List<Size> {
  @stamps().filter(stamp => @pieces[stamp].holder() == coconut)
}

// Sticks all of these stamps on a coconut, from wherever they are, or returns false if they can't
// fit. The stamps that it already has are shifted to other patches only if that's needed.
pub fn Board.stick(edit self, coconut: Size, stamps: [Size]) -> Bool {
  require coconut < @coconuts.size and stamps.all(stamp => stamp < @pieces.size)
  claim is_same_puzzle(self, old self)
  claim if not result { identical(self, old self) }
  claim if result {
    every i in 0..@pieces.size {
      @pieces[i].holder() == if stamps.has(i) { coconut } else { (old self).pieces[i].holder() }
    }
  }

  // Stamps that can fit are never refused.
  claim every other: Board {
    if shows_room(other, old self, coconut, stamps) { result }
  }

  arriving = @stamps().filter(stamp => stamps.has(stamp) and @pieces[stamp].holder() != coconut)
  if @arranged(coconut, arriving) is some(after) {
    self = after
    return true
  }

  load = @stamps_on(coconut) + arriving
  var bare = copy self
  bare.peel(load)

  // With the coconut bare, nothing is in the way of any arrangement that fits.
  prove every other: Board {
    if shows_room(other, self, coconut, stamps) { completes(other, bare, coconut, load) }
  }

  self = bare.arranged(coconut, load) else return false
  true
}

// Whether this stamp could be stuck on a coconut just now.
pub fn Board.has_room_for(self, coconut: Size, stamp: Size) -> Bool {
  require coconut < @coconuts.size and stamp < @pieces.size

  var trial = copy self
  trial.stick(coconut, [stamp])
}

// Puts these stamps back in the drawer.
pub fn Board.peel(edit self, stamps: [Size]) {
  require stamps.all(stamp => stamp < @pieces.size)
  claim is_same_puzzle(self, old self)
  claim every i in 0..@pieces.size {
    @pieces[i].spot == if stamps.has(i) { none } else { (old self).pieces[i].spot }
  }

  for stamp in stamps { @pieces[stamp].spot = none }
}

// The coconuts' postage and the drawer always add up to what the stamps are worth, so no stamp pays
// twice and none goes missing.
pub proof fn every_stamp_counts_once(board: Board) {
  spec in_drawer = board.pieces.sum(piece => if piece.spot is none { piece.stamp.value } else { 0 })
  claim postage_on_first(board, board.coconuts.size) + in_drawer
    == board.pieces.sum(piece => piece.stamp.value)
}

// What's on the first `count` coconuts, added up one coconut at a time.
spec fn postage_on_first(board: Board, count: Int) -> Int {
  claim result == board.pieces.sum(piece => {
    if piece.spot is some(spot) and spot.coconut < count { piece.stamp.value } else { 0 }
  })

  if count <= 0 { return 0 }
  postage_on_first(board, count - 1) + stuck_on(board, count - 1).sum(piece => piece.stamp.value)
}

// A coconut's stamps take up no more than all of its patches.
pub proof fn load_fits_the_husk(board: Board, coconut: Size) {
  require coconut < board.coconuts.size

  spec patches = board.coconuts[coconut].patches
  claim board.pieces.sum(piece => if piece.holder() == coconut { piece.stamp.size } else { 0 })
    <= patches.sum()

  first_patches_hold(board, coconut, patches.size)
}

proof fn first_patches_hold(board: Board, coconut: Size, count: Int) {
  require coconut < board.coconuts.size and 0 <= count <= board.coconuts[coconut].patches.size
  claim board.pieces.sum(piece => {
    if piece.spot is some(spot) and spot.coconut == coconut and spot.patch < count {
      piece.stamp.size
    } else {
      0
    }
  }) <= board.coconuts[coconut].patches[..count].sum()

  if count > 0 { first_patches_hold(board, coconut, count - 1) }
}

// The post office doesn't care which patch a stamp is on.
pub proof fn patches_are_ignored(a: Board, b: Board) {
  require is_same_puzzle(a, b)
  require every i in 0..a.pieces.size { a.pieces[i].holder() == b.pieces[i].holder() }
  claim a.is_finished() == b.is_finished()

  prove every coconut in 0..a.coconuts.size {
    a.is_accepted(coconut) == b.is_accepted(coconut)
  } by {
    same_totals(a.pieces, b.pieces, coconut)
  }
}

proof fn same_totals(a: [Piece], b: [Piece], coconut: Size) {
  require a.size == b.size
  require every i in 0..a.size { a[i].stamp == b[i].stamp and a[i].holder() == b[i].holder() }
  claim a.sum(piece => if piece.holder() == coconut { piece.stamp.value } else { 0 })
    == b.sum(piece => if piece.holder() == coconut { piece.stamp.value } else { 0 })
  claim a.sum(piece => if piece.holder() == coconut { piece.stamp.grams } else { 0 })
    == b.sum(piece => if piece.holder() == coconut { piece.stamp.grams } else { 0 })

  if a.size > 0 { same_totals(a[..a.size - 1], b[..b.size - 1], coconut) }
}
