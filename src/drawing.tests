import ./folds { Catalog }
import ./helpers { sequence_of }
import ./model

fn character_at(lines: [Text], row: Int, column: Int) -> Char? {
  (try lines.get(row)).char_list().get(column)
}

// Reads a picture as a student would, by finding each bead's label and looking beside it.
fn expect_faithful(lines: [Text], name: Str, letters: Str) {
  points = model.points_of(name)
  left = points.map(point => point.0).sorted()[0]
  top = points.map(point => point.1).sorted()[points.size - 1]
  for i, (x, y) in points {
    row = (top - y) * 2
    column = (x - left) * 5
    label = "{if letters[i] == 'H' { "●" } else { "○" }}{i + 1}"
    for offset, character in label.char_list() {
      expect character_at(lines, row, column + offset) == character
    }

    across = character_at(lines, row, column + 3) else ' '
    down = character_at(lines, row + 1, column) else ' '
    expect across == expected_link(letters, i, points.find((x + 1, y)), '─', '·')
    expect down == expected_link(letters, i, points.find((x, y - 1)), '│', ':')
  }

  whole = lines.join("\n")
  expect whole.count("●") + whole.count("○") == letters.size
  expect whole.count("─●") + whole.count("─○") + whole.count("│") == letters.size - 1
  expect whole.count("·●") + whole.count(":") == model.score(name, letters)
}

fn expected_link(letters: Str, bead: Int, beside: Int?, bond: Char, contact: Char) -> Char {
  other = beside else return ' '
  if (bead - other).abs() == 1 { return bond }
  if letters[bead] == 'H' and letters[other] == 'H' { contact } else { ' ' }
}

test "a picture shows each bead, bond and contact, and no others" {
  letters = each("H", "PH", "HPPH", "HHHHHHHH", "HPHHPPHH", "HHPHPHHPHPH")
  sequence = sequence_of(letters)
  for fold in Catalog(sequence.length()).folds {
    expect_faithful(picture(fold, sequence), fold.name(), letters)
  }
}

test "a gallery lines up panels of different sizes" {
  panels = [Panel { lines: ["●"] }, Panel { lines: ["○─○", "b"] }, Panel { lines: ["c", "", "d"] }]
  expect gallery(panels) == "●      ○─○    c\n       b\n              d\n"
}

test "a gallery wraps at the edge of the page" {
  fits = Panel { lines: ["x".repeat(38)] }
  expect gallery([fits, fits, fits]).lines().map(line => line.size) == [80, 0, 38]

  wider = Panel { lines: ["x".repeat(39)] }
  expect gallery([wider, wider]).lines().map(line => line.size) == [39, 0, 39]
}

expect gallery([]) == ""
