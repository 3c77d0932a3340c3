// Draws folds as text.
//
//     ●4───○3
//     :    │
//     ●1───○2
part proofs/drawing

import ./folds { Fold, max_beads }
import ./lattice { Contact, Point, are_adjacent }
import ./sequences { Bead, Sequence }

pub const legend = "● sticky (H)   ○ plain (P)   ── bond   ·· contact"

// One grid step. A character is about twice as tall as it's wide, and a label takes up to three.
const step_columns = 5
const step_rows = 2

const page_columns = 80
const gap_columns = 4

// Returns the lines of a picture. Only the contacts that score are drawn.
pub fn picture(fold: Fold, sequence: Sequence) -> List<Text> { Canvas.of(fold, sequence).lines() }

// Rows of characters. `corner` is the grid point of the first one.
type Canvas { corner: Point, rows: List<List<Char>> }

fn Canvas.of(fold: Fold, sequence: Sequence) -> Canvas {
  require sequence.beads.size == fold.points.size

  // Every bead, bond and scoring contact is there, and the rest is blank.
  claim every point in fold.points { result.has_room(point) }
  claim result.shows(fold, sequence, fold.points.size)

  var canvas = Canvas.around(fold.points)
  spec blank = canvas
  for i in 1..fold.points.size {
    invariant canvas.is_sized_as(blank) and canvas.shows_lines(fold.points, i, [], sequence)

    canvas.join(fold.points[i - 1], fold.points[i], '─', '│')
  }

  for at, contact in fold.contacts {
    invariant canvas.shows_lines(fold.points, fold.points.size, fold.contacts[..at], sequence)

    if sequence.attracts(contact) {
      canvas.join(fold.points[contact.earlier], fold.points[contact.later], '·', ':')
    }
  }

  for i, point in fold.points {
    invariant canvas.is_sized_as(blank) and canvas.shows(fold, sequence, i)

    canvas.write(point, label(sequence.beads[i], i + 1))
  }

  canvas
}

fn label(bead: Bead, number: Int) -> List<Char> {
  require 1 <= number <= max_beads

  claim result.size == label_size(number)
  claim every offset, character in result { is_label_character(character, bead, number, offset) }

  "{bead.symbol}{number}".char_list()
}

fn Canvas.around(points: [Point]) -> Canvas {
  claim every point in points { result.has_room(point) }
  claim every characters in result.rows {
    every character in characters { character == ' ' }
  }

  (left, right) = bounds(points.map(point => point.x))
  (bottom, top) = bounds(points.map(point => point.y))
  blank_row = List.filled((right - left + 1) * step_columns, Char(' '))
  Canvas {
    corner: Point { x: left, y: top },
    rows: List.filled((top - bottom) * step_rows + 1, blank_row),
  }
}

fn bounds(values: [Int]) -> (Int, Int) {
  (some(low), some(high)) = (values.min(), values.max()) else panic("a fold has a bead")
  (low, high)
}

fn Canvas.row_of(self, point: Point) -> Int { (@corner.y - point.y) * step_rows }
fn Canvas.column_of(self, point: Point) -> Int { (point.x - @corner.x) * step_columns }

// Draws a line between two adjacent points. A label may cover its start.
fn Canvas.join(edit self, a: Point, b: Point, across: Char, down: Char) {
  proved require are_adjacent(a, b)

  claim @is_sized_as(old self)
  claim every row, characters in @rows {
    every column, character in characters {
      character
        == if @cell(row, column).is_between(a, b) {
          if row % 2 == 0 { across } else { down }
        } else {
          (old @rows)[row][column]
        }
    }
  }

  top = min(@row_of(a), @row_of(b))
  left = min(@column_of(a), @column_of(b))
  if a.y == b.y {
    for offset in 1..step_columns { @rows[top][left + offset] = across }
  } else {
    for offset in 1..step_rows { @rows[top + offset][left] = down }
  }
}

fn Canvas.write(edit self, point: Point, text: [Char]) {
  claim @is_sized_as(old self)
  claim every row, characters in @rows {
    every column, character in characters {
      character
        == if @cell(row, column).is_within(point, text.size) {
          text[@cell(row, column).columns_after(point)]
        } else {
          (old @rows)[row][column]
        }
    }
  }

  top = @row_of(point)
  left = @column_of(point)
  for offset, character in text { @rows[top][left + offset] = character }
}

fn Canvas.lines(self) -> List<Text> {
  @rows.map(row => {
    var line = ""
    for character in row { line.push_char(character) }
    copy line.trim_end()
  })
}

// Lines that stay together on the page, such as a caption and the picture below it.
pub data Panel { lines: List<Text> }

fn Panel.width(self) -> Int { @lines.map(line => line.char_count()).max() else 0 }

// Sets panels side by side, in as many columns as fit the page, with a blank line between rows.
pub fn gallery(panels: [Panel]) -> Text {
  widest = panels.map(panel => panel.width()).max() else return ""
  pitch = widest + gap_columns
  per_row = max((page_columns + gap_columns) / pitch, 1)
  panels.chunks(per_row).map(row => side_by_side(row, pitch)).join("\n")
}

fn side_by_side(panels: [Panel], pitch: Int) -> Text {
  var lines = List<Text>()
  for column, panel in panels {
    lines.grow_to(panel.lines.size, "")
    for row, line in panel.lines {
      if not line.is_empty() { lines[row] = lines[row].pad_end(column * pitch) + line }
    }
  }

  lines.join("\n") + "\n"
}
