// Says which character belongs at each place in a picture. A grid step is two rows or five columns.
// Nothing here runs.
part of drawing

// The canvas has all of the fold's bonds and scoring contacts, with the labels of its first
// `labeled` beads on top, and nothing else.
spec fn Canvas.shows(self, fold: Fold, sequence: Sequence, labeled: Int) -> Bool {
  labeled <= fold.points.size
    and labeled <= sequence.beads.size
    and every row, characters in @rows {
      every column, character in characters {
        belongs(character, @cell(row, column), fold, sequence, labeled)
      }
    }
}

spec fn belongs(character: Char, cell: Cell, fold: Fold, sequence: Sequence, labeled: Int) -> Bool {
  require labeled <= fold.points.size and labeled <= sequence.beads.size

  // No bond is lost under a contact.
  if cell.is_on_bond(fold.points, fold.points.size)
      and cell.is_on_contact(fold.points, fold.contacts, sequence) {
    return false
  }

  if not any i in 0..labeled { cell.is_within(fold.points[i], label_size(i + 1)) } {
    return character == line_character(cell, fold.points, fold.points.size, fold.contacts, sequence)
  }

  every i in 0..labeled {
    if cell.is_within(fold.points[i], label_size(i + 1)) {
      is_label_character(character, sequence.beads[i], i + 1, cell.columns_after(fold.points[i]))
    }
  }
}

// A label is the bead's symbol, and then its number.
spec fn label_size(number: Int) -> Int {
  if number < 10 { 2 } else { 3 }
}

spec fn is_label_character(character: Char, bead: Bead, number: Int, offset: Int) -> Bool {
  if offset == 0 {
    return character == if bead is :sticky { '●' } else { '○' }
  }

  digit = if offset == label_size(number) - 1 { number % 10 } else { number / 10 }
  Int(character) == Int('0') + digit
}

// The canvas has the bonds between the first `bonded` beads, those of the contacts that score, and
// nothing else.
spec fn Canvas.shows_lines(
  self,
  points: [Point],
  bonded: Int,
  contacts: [Contact],
  sequence: Sequence,
) -> Bool {
  every row, characters in @rows {
    every column, character in characters {
      character == line_character(@cell(row, column), points, bonded, contacts, sequence)
    }
  }
}

spec fn line_character(
  cell: Cell,
  points: [Point],
  bonded: Int,
  contacts: [Contact],
  sequence: Sequence,
) -> Char {
  is_level = cell.row % 2 == 0
  if cell.is_on_contact(points, contacts, sequence) {
    return if is_level { '·' } else { ':' }
  }

  if cell.is_on_bond(points, bonded) {
    return if is_level { '─' } else { '│' }
  }

  ' '
}

// A place on a canvas whose first character is at the grid point `corner`.
spec data Cell { corner: Point, row: Int, column: Int }

spec fn Canvas.cell(self, row: Int, column: Int) -> Cell { Cell { corner: @corner, row, column } }

spec fn Cell.rows_below(self, point: Point) -> Int { @row - 2 * (@corner.y - point.y) }
spec fn Cell.columns_after(self, point: Point) -> Int { @column - 5 * (point.x - @corner.x) }

// The cell is one of the first `size` that start at the point.
spec fn Cell.is_within(self, point: Point, size: Int) -> Bool {
  @rows_below(point) == 0 and 0 <= @columns_after(point) < size
}

// The cell is on the straight line between two adjacent points.
spec fn Cell.is_between(self, a: Point, b: Point) -> Bool {
  if a.y == b.y {
    @rows_below(a) == 0 and are_opposite(@columns_after(a), @columns_after(b))
  } else {
    @columns_after(a) == 0 and are_opposite(@rows_below(a), @rows_below(b))
  }
}

spec fn are_opposite(a: Int, b: Int) -> Bool { a < 0 < b or b < 0 < a }

spec fn Cell.is_on_bond(self, points: [Point], bonded: Int) -> Bool {
  any i in 1..min(bonded, points.size) { @is_between(points[i - 1], points[i]) }
}

spec fn Cell.is_on_contact(self, points: [Point], contacts: [Contact], sequence: Sequence) -> Bool {
  any contact in contacts {
    0 <= contact.earlier < contact.later < min(points.size, sequence.beads.size)
      and sequence.beads[contact.earlier] is :sticky
      and sequence.beads[contact.later] is :sticky
      and @is_between(points[contact.earlier], points[contact.later])
  }
}

// The point is on the canvas, with a grid step's columns for its label and the line after it.
spec fn Canvas.has_room(self, point: Point) -> Bool {
  0 <= 2 * (@corner.y - point.y) < @rows.size
    and point.x >= @corner.x
    and every characters in @rows { 5 * (point.x - @corner.x) + 5 <= characters.size }
}

spec fn Canvas.is_sized_as(self, other: Canvas) -> Bool {
  @corner == other.corner
    and @rows.size == other.rows.size
    and every row in 0..@rows.size { @rows[row].size == other.rows[row].size }
}
