// Fine lines on a terminal, made of Braille patterns, which have two dots by four in each cell.
import extra/tui { Frame, Style }
import ./point { Point }

// The bit for each dot of a cell, by row and then column.
const dot_bits = [[0x01, 0x08], [0x02, 0x10], [0x04, 0x20], [0x40, 0x80]]
const blank_pattern = 0x2800

pub type Dots { cells: Map<(Int, Int), Int> }

pub fn Dots.new() -> Dots { Dots { cells: Map() } }

// Returns the whole number of cells, or of dots, that come before this position.
pub fn whole(position: F64) -> Int { position.floor().to_int() else panic("a position is finite") }

// Positions are in cells, from the top left corner of the frame.
pub fn Dots.add(edit self, at: Point) {
  (x, y) = (whole(at.x * 2.0), whole(at.y * 4.0))
  edit cell = @cells.get_or_insert((x.floor_div(2), y.floor_div(4)), 0)
  cell = cell | dot_bits[y.floor_mod(4)][x.floor_mod(2)]
}

pub fn Dots.add_line(edit self, from: Point, to: Point) {
  span = from.to(to)
  count = whole(max(span.x.abs() * 2.0, span.y.abs() * 4.0)) + 1
  for dot in 0..=count { @add(from.toward(to, F64(dot) / F64(count))) }
}

pub fn Dots.draw(self, edit frame: Frame, style: Style) {
  for (column, row), bits in @cells {
    pattern = Char.of(u32(blank_pattern + bits)) else panic("a Braille pattern is a character")
    frame.put(column, row, "{pattern}", style)
  }
}

test "a line crosses cells" {
  var dots = Dots.new(), frame = Frame.new((3, 1))
  dots.add_line(Point { x: 0.1, y: 0.1 }, Point { x: 2.4, y: 0.1 })
  dots.draw(edit frame, Style {})
  expect frame.text().trim() == "⠉⠉⠁"
}
