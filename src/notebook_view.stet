// Puts the notebook into words.
import ./board { Board }
import ./notebook { Notebook, Settled }
import ./view

pub fn write(notebook: Notebook, board: Board) -> Text {
  var lines = List<Text>()
  for coconut in 0..board.coconuts.size {
    var heading = "{view.letter(coconut)}: {notebook.still_to_find(coconut)} still to find"
    needs = notebook.settled_for(coconut)
    if not needs.is_empty() { heading.add("; needs {list_stamps(needs, board)}") }
    lines.push(heading)

    for way in notebook.found_ways(coconut) {
      var line = "  {view.write_way(way, board)}"
      if notebook.objection(coconut, way) is some(known) {
        line.add(" (no: {reason(known, coconut, board)})")
      }

      lines.push(line)
    }
  }

  spares = notebook.settled_for(none)
  if not spares.is_empty() { lines.push("Spare: {list_stamps(spares, board)}") }
  lines.join("\n")
}

// How a settled stamp rules out one of this coconut's ways.
fn reason(known: Settled, coconut: Size, board: Board) -> Text {
  stamp = board.pieces[known.stamp].stamp.name()
  needed_by = known.needed_by else return "the {stamp} is a spare"
  if needed_by == coconut { return "it lacks the {stamp}" }
  "{view.letter(needed_by)} needs the {stamp}"
}

fn list_stamps(stamps: [Size], board: Board) -> Text {
  stamps.map(stamp => board.pieces[stamp].stamp.name()).join(", ")
}
