// Lets a test read a screen cell by cell, with its colors.
import colors { ColorSupport }
import extra/tui { Color, Display, Frame, Modes, Pane }

pub data Cell { char: Char, color: Color }

// The cells of each row, from the top.
pub fn cells_of(frame: Frame) -> List<List<Cell>> {
  frame.runs().map(runs => {
    var row =
      runs.flat_map(run => run.text.char_list().map(char => Cell { char, color: run.style.color }))
    row.grow_to(frame.columns, Cell { char: ' ', color: :usual })
    row
  })
}

pub fn text_of(cells: [Cell]) -> Text { cells.map(cell => "{cell.char}").join("") }

// The characters that a terminal with this palette shows in the color of their own background.
pub fn hidden_chars(frame: Frame, palette: ColorSupport) -> Set<Char> {
  var display = Display.new(Modes { palette }), terminal = Pane.new(frame.columns, frame.rows, 0)
  _ = terminal.push(display.draw(frame).bytes)
  shown = terminal.frame(0)
  expect shown.text() == frame.text()
  runs = shown.runs().flat_map(row => row.filter(run => run.style.color == run.style.background))
  Set.of(runs.flat_map(run => run.text.char_list().filter(char => char != ' ')))
}
