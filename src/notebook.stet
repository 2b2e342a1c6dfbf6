// The player's notebook: which ways to pay have been found. It's never told the deal's answer.
import ./board { Board }
import ./solver { Way }

// A way that the player knows to pay for a coconut.
pub data Find { coconut: Size, way: Way }

pub type Notebook { found: List<Find> = [] }

pub fn Notebook.new() -> Notebook { Notebook {} }

// Finds the way on each accepted coconut. Returns those that are new, in the coconuts' order.
pub fn Notebook.note_accepted(edit self, board: Board) -> List<Find> {
  var fresh = List<Find>()
  for coconut in 0..board.coconuts.size {
    if not board.is_accepted(coconut) { continue }
    find = Find { coconut, way: board.stamps_on(coconut) }
    if not @found.has(find) { fresh.push(find) }
  }

  @found.extend(fresh)
  fresh
}
