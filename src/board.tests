import ./postage { Area }
import ./sample

test "a coconut is accepted at exactly its rate, and not under or over" {
  var board = sample.board()
  expect board.place(2, Spot { coconut: 0, patch: 1 }) and not board.is_accepted(0)
  expect board.place(1, Spot { coconut: 0, patch: 0 }) and board.is_accepted(0)
  expect (board.weight(0), board.paid(0)) == (600, 20)
  expect not board.is_finished()

  expect board.place(0, Spot { coconut: 0, patch: 0 }) and not board.is_accepted(0)
  board.peel([0])
  expect board.is_accepted(0)
}

test "the stamps' own weight can raise the price" {
  var board = sample.board()
  expect board.place(0, Spot { coconut: 0, patch: 1 })
  expect board.place(3, Spot { coconut: 0, patch: 0 })
  expect (board.paid(0), board.weight(0), Int(board.owed(0))) == (20, 602, 27)
  expect not board.is_accepted(0)
}

// One coconut with these patches, and a stamp of each of these sizes.
fn husk(patches: [Area], sizes: [Area]) -> Board {
  Board(
    Rates { bands: [], top_price: 99 },
    [Coconut { grams: 600, patches }],
    sizes.map(size => Stamp { value: 1, size, grams: 1 }),
  )
}

test "a stamp can't lie across two patches" {
  var board = husk([3, 2], [4])
  expect not board.stick(0, [0])
}

test "stamps shift to make room, but otherwise stay where they are" {
  var board = husk([5, 3], [3, 2, 5])
  expect board.stick(0, [0]) and board.stick(0, [1])
  expect board.pieces.map(piece => piece.spot?.patch) == [0, 0, none]

  board.peel([1])
  expect board.stick(0, [2])
  expect board.pieces.map(piece => piece.spot?.patch) == [1, none, 0]
}

test "sticking a stamp on another coconut takes it off the first" {
  var board = sample.board()
  expect board.stick(0, [1, 2]) and board.is_accepted(0)
  expect board.stick(1, [1, 4]) and board.is_accepted(1) and not board.is_accepted(0)
  expect board.stick(0, [3]) and board.is_finished()
}

test "naming a stamp twice sticks it once" {
  var board = husk([2], [2])
  expect board.stick(0, [0, 0]) and board.stick(0, [0]) and board.paid(0) == 1
}

// Counts through every way to deal the sizes out to the patches.
fn can_fit(patches: [Area], sizes: [Area]) -> Bool {
  for way in 0..patches.size.pow(sizes.size) {
    var room = patches.map(patch => Int(patch)), digits = way
    for size in sizes {
      room[digits % patches.size] -= size
      digits /= patches.size
    }

    if room.all(left => left >= 0) { return true }
  }

  false
}

test "stamps are refused only if no arrangement fits" {
  for patches in [[6, 5, 4], [2, 4, 6], [3, 6, 2], [5, 3, 4]] {
    for choice in 0..4.pow(5) {
      areas = patches.map(patch => Area(patch))
      sizes = List.filled_by(5, i => Area(2 + choice / 4.pow(i) % 4))
      var board = husk(areas, sizes), stuck = List<Area>()
      for stamp, size in sizes {
        fits = can_fit(areas, stuck + [size])
        expect board.stick(0, [stamp]) == fits
        if fits { stuck.push(size) }
      }

      var at_once = husk(areas, sizes)
      expect at_once.stick(0, [0, 1, 2, 3]) == can_fit(areas, sizes[..4])
    }
  }
}
