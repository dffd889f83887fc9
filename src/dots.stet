// Draws lines with Braille characters, which have two by four dots in a cell. The dots are about as
// far apart across as down, so angles look right.
import extra/tui { Frame, Style }
import ./route { Point }

// The bit for each dot of a cell, by row and then column.
const dot_bits: [[u8; 2]; 4] = [[0x01, 0x08], [0x02, 0x10], [0x04, 0x20], [0x40, 0x80]]
const blank_braille = 0x2800

data Cell { bits: u8 = 0, style: Style = Style {} }

// Points are measured in dots from the middle of the picture. What falls outside it is clipped.
pub type Dots { columns: Size, rows: Size, cells: Map<(Int, Int), Cell> = Map() }

pub fn Dots.new(frame: Frame) -> Dots { Dots { columns: frame.columns, rows: frame.rows } }

pub fn Dots.width(self) -> F64 { 2.0 * F64(@columns) }

pub fn Dots.height(self) -> F64 { 4.0 * F64(@rows) }

// A cell has one style, which is that of the last dot put in it.
pub fn Dots.plot(edit self, point: Point, style: Style) {
  (x, y) = @dot_at(point)
  edit cell = @cells.get_or_insert((x.floor_div(2), y.floor_div(4)), Cell {})
  cell.bits |= dot_bits[y.floor_mod(4)][x.floor_mod(2)]
  cell.style = style
}

// With a `spacing` above 1, the line is dotted.
pub fn Dots.line(edit self, from: Point, to: Point, style: Style, spacing: F64 = 1.0) {
  span = to.minus(from)
  steps = max(nearest_int(max(span.right.abs(), span.ahead.abs()) / spacing + 0.5), 1)
  for step in 0..=steps { @plot(from.plus(span.times(F64(step) / F64(steps))), style) }
}

// The head of an arrow that points this many degrees clockwise from up.
pub fn Dots.arrowhead(edit self, tip: Point, degrees: F64, size: F64, style: Style) {
  for side in [-145.0, 145.0] { @line(tip, tip.plus(Point.at(size, degrees + side)), style) }
}

// Returns the column and row of the cell that holds this point.
pub fn Dots.cell_at(self, point: Point) -> (Int, Int) {
  (x, y) = @dot_at(point)
  (x.floor_div(2), y.floor_div(4))
}

pub fn Dots.middle_of_cell(self, point: Point) -> Point {
  (column, row) = @cell_at(point)
  Point { right: F64(2 * column - @columns) + 0.5, ahead: F64(2 * @rows - 4 * row) - 1.5 }
}

pub fn Dots.paint(self, edit frame: Frame) {
  for (column, row), cell in @cells {
    char = Char.of(blank_braille + u32(cell.bits)) else panic("Braille has all 256 patterns")
    frame.put(column, row, "{char}", cell.style)
  }
}

fn Dots.dot_at(self, point: Point) -> (Int, Int) {
  (@columns + nearest_int(point.right), 2 * @rows - nearest_int(point.ahead))
}

fn nearest_int(x: F64) -> Int { x.round().to_int() else panic("a point isn't finite") }
