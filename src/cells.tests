// Lets a test read a screen cell by cell, with its colors.
import extra/tui { Color, Frame }

pub data Cell { char: Char, color: Color }

// The cells of each row, from the top.
pub fn cells_of(frame: Frame) -> List<List<Cell>> {
  frame.runs().map(runs => {
    var row =
      runs.flat_map(run => run.text.char_list().map(char => Cell { char, color: run.style.color }))
    row.grow_to(frame.columns, Cell { char: ' ', color: :usual })
    row
  })
}

pub fn text_of(cells: [Cell]) -> Text { cells.map(cell => "{cell.char}").join("") }
