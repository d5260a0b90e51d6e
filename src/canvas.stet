// A grid of cells that's drawn in layers: text keeps the background that's behind it, and dots join
// the others in their cell. Whatever falls outside the grid is left out.
import extra/tui { Color, Frame, Style }

data Cell { char: Char = ' ', style: Style }

pub type Canvas { pub readonly columns: Size, pub readonly rows: Size, cells: List<Cell> }

// A cell holds a Braille pattern of this many dots.
pub const dots_across = 2
pub const dots_down = 4

const blank_braille: u32 = 0x2800
const braille_bits: [[u32; 2]; 4] = [[0x01, 0x08], [0x02, 0x10], [0x04, 0x20], [0x40, 0x80]]

pub fn Canvas.new(columns: Size, rows: Size, background: Color) -> Canvas {
  Canvas { columns, rows, cells: List.filled(columns * rows, Cell { style: Style { background } }) }
}

// Blanks a rectangle, and gives it a background.
pub fn Canvas.fill(edit self, left: Int, top: Int, width: Int, height: Int, background: Color) {
  for row in top..top + height {
    for column in left..left + width {
      if edit @cell(column, row) is some(cell) { cell = Cell { style: Style { background } } }
    }
  }
}

// Each character of the text has to be one column wide.
pub fn Canvas.write(edit self, left: Int, row: Int, text: Str, color: Color, bold: Bool = false) {
  for offset, char in text.char_list() {
    if edit @cell(left + offset, row) is some(cell) {
      cell = Cell { char, style: Style { color, bold, background: cell.style.background } }
    }
  }
}

pub fn Canvas.write_centered(
  edit self,
  middle: Int,
  row: Int,
  text: Str,
  color: Color,
  bold: Bool = false,
) {
  @write(middle - text.char_count() / 2, row, text, color, bold)
}

// x and y count dots. A cell has one color, which is that of its last dot.
pub fn Canvas.dot(edit self, x: Int, y: Int, color: Color) {
  edit cell = @cell(x.floor_div(dots_across), y.floor_div(dots_down)) else return
  pattern = if cell.char is '\u{2800}'..='⣿' { u32(Int(cell.char)) } else { blank_braille }
  bit = braille_bits[y.floor_mod(dots_down)][x.floor_mod(dots_across)]
  cell.char = Char.of(pattern | bit) else panic("every Braille pattern is a character")
  cell.style = Style { color, background: cell.style.background }
}

pub fn Canvas.copy_to(self, edit frame: Frame) {
  for at, cell in @cells {
    frame.put(at % @columns, at / @columns, "{cell.char}", cell.style)
  }
}

fn Canvas.cell(self, column: Int, row: Int) -> edit Cell? {
  if 0 <= column < @columns and 0 <= row < @rows { @cells[row * @columns + column] } else { none }
}

test "dots in a cell join up, and what's outside is left out" {
  var canvas = Canvas.new(3, 1, :black), frame = Frame.new((3, 1))
  for (x, y) in [(0, 0), (1, 3), (-1, 0), (0, 4)] { canvas.dot(x, y, :red) }
  canvas.write(1, 0, "abc", :red)
  canvas.copy_to(edit frame)
  expect frame.text().trim() == "⢁ab"
}
