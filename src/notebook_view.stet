// Puts the notebook into words.
import ./board { Board }
import ./notebook { Notebook }
import ./view

pub fn write(notebook: Notebook, board: Board) -> Text {
  var lines = List<Text>()
  for coconut in 0..board.coconuts.size {
    lines.push("{view.letter(coconut)}: {notebook.still_to_find(coconut)} still to find")
    for way in notebook.found_ways(coconut) { lines.push("  {view.write_way(way, board)}") }
  }

  lines.join("\n")
}
