// Draws folds as text.
//
//     ●4───○3
//     :    │
//     ●1───○2
import ./folds { Fold }
import ./lattice { Point }
import ./sequences { Sequence }

pub const legend = "● sticky (H)   ○ plain (P)   ── bond   ·· contact"

// One grid step. A character is about twice as tall as it's wide, and a label takes up to three.
const step_columns = 5
const step_rows = 2

const page_columns = 80
const gap_columns = 4

// Returns the lines of a picture. Only the contacts that score are drawn.
pub fn picture(fold: Fold, sequence: Sequence) -> List<Text> {
  var canvas = Canvas.around(fold.points)
  for i in 1..fold.points.size { canvas.join(fold.points[i - 1], fold.points[i], '─', '│') }
  for contact in fold.contacts {
    if sequence.attracts(contact) {
      canvas.join(fold.points[contact.earlier], fold.points[contact.later], '·', ':')
    }
  }

  for i, point in fold.points { canvas.label(point, "{sequence.beads[i].symbol}{i + 1}") }
  canvas.lines()
}

// Rows of characters. `left` and `top` give the grid point of the first one.
type Canvas { left: Int, top: Int, rows: List<List<Char>> }

fn Canvas.around(points: [Point]) -> Canvas {
  (left, right) = bounds(points.map(point => point.x))
  (bottom, top) = bounds(points.map(point => point.y))
  blank_row = List.filled((right - left + 1) * step_columns, Char(' '))
  Canvas { left, top, rows: List.filled((top - bottom) * step_rows + 1, blank_row) }
}

fn bounds(values: [Int]) -> (Int, Int) {
  (some(low), some(high)) = (values.min(), values.max()) else panic("a fold has a bead")
  (low, high)
}

fn Canvas.row_of(self, point: Point) -> Int { (@top - point.y) * step_rows }
fn Canvas.column_of(self, point: Point) -> Int { (point.x - @left) * step_columns }

// Draws a line between two adjacent points. A label may cover its start.
fn Canvas.join(edit self, a: Point, b: Point, across: Char, down: Char) {
  row = min(@row_of(a), @row_of(b))
  column = min(@column_of(a), @column_of(b))
  if a.y == b.y {
    for offset in 1..step_columns { @rows[row][column + offset] = across }
  } else {
    for offset in 1..step_rows { @rows[row + offset][column] = down }
  }
}

fn Canvas.label(edit self, point: Point, text: Str) {
  row = @row_of(point)
  column = @column_of(point)
  for offset, character in text.char_list() { @rows[row][column + offset] = character }
}

fn Canvas.lines(self) -> List<Text> {
  @rows.map(row => {
    var line = ""
    for character in row { line.push_char(character) }
    copy line.trim_end()
  })
}

// Lines that stay together on the page, such as a caption and the picture below it.
pub data Panel { lines: List<Text> }

fn Panel.width(self) -> Int { @lines.map(line => line.char_count()).max() else 0 }

// Sets panels side by side, in as many columns as fit the page, with a blank line between rows.
pub fn gallery(panels: [Panel]) -> Text {
  widest = panels.map(panel => panel.width()).max() else return ""
  pitch = widest + gap_columns
  per_row = max((page_columns + gap_columns) / pitch, 1)
  panels.chunks(per_row).map(row => side_by_side(row, pitch)).join("\n")
}

fn side_by_side(panels: [Panel], pitch: Int) -> Text {
  var lines = List<Text>()
  for column, panel in panels {
    lines.grow_to(panel.lines.size, "")
    for row, line in panel.lines {
      if not line.is_empty() { lines[row] = lines[row].pad_end(column * pitch) + line }
    }
  }

  lines.join("\n") + "\n"
}
