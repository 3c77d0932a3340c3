// Finds the fold that a student names, however it's rotated or mirrored.
import ./folds { Catalog, Fold, spells }
import ./lattice { Point, is_walk, lists_contacts, origin }
import ./proofs/symmetry { Symmetry }

// The text names some fold of that many beads.
pub spec fn is_name(name: Str, beads: Int) -> Bool {
  follow(name) is some(typed) and typed.size == beads and is_walk(typed)
}

// The fold is the one that the name spells from bead 1, rotated or mirrored, and it has just the
// contacts that the name has as it was typed.
pub spec fn is_name_of(name: Str, fold: Fold) -> Bool {
  follow(name) is some(typed)
    and (any symmetry: Symmetry { symmetry.maps(typed, fold.points) })
    and lists_contacts(fold.contacts, typed)
}

// Returns the points that a name visits from the origin, or none if it isn't a name. They may
// repeat.
pub fn follow(name: Str) -> List<Point>? {
  claim (result is not none)
    == (name == "-"
      or (name.size >= 1
        and every letter in name.bytes { letter is 'R' | 'U' | 'L' | 'D' | 'r' | 'u' | 'l' | 'd' }))
  claim if result is some(points) {
    points.size >= 1
      and points[0] == origin
      and if name == "-" {
        points.size == 1
      } else {
        spells(name.bytes.map(letter => letter.upper_ascii()), points)
      }
  }

  var points: List<Point> = [origin]
  if name == "-" { return points }
  if name.is_empty() { return none }
  for at, letter in name.bytes {
    direction = try "RULD".find(letter.upper_ascii())
    points.push(points[at].neighbors()[direction])
  }

  points
}

// The point's images under the grid's four rotations and its four reflections.
fn images(point: Point) -> [Point; 8] {
  (x, y) = (point.x, point.y)
  [
    Point { x, y },
    Point { x: -y, y: x },
    Point { x: -x, y: -y },
    Point { x: y, y: -x },
    Point { x, y: -y },
    Point { x: y, y: x },
    Point { x: -x, y },
    Point { x: -y, y: -x },
  ]
}

// The symmetry that gives the image at this place in that list.
spec fn symmetry_at(way: Int) -> Symmetry {
  Symmetry {
    swaps_axes: way is 1 | 3 | 5 | 7,
    flips_x: way is 1 | 2 | 6 | 7,
    flips_y: way is 2 | 3 | 4 | 7,
  }
}

// Returns the place in the catalog of the fold that visits these points, once it's rotated or
// mirrored. There's none if two of them are the same.
pub fn find_fold(catalog: Catalog, points: [Point]) -> Int? {
  require points.size == catalog.length and points[0] == origin

  claim (result is not none) == is_walk(points)
  claim if result is some(at) {
    0 <= at < catalog.folds.size
      and any symmetry: Symmetry { symmetry.maps(points, catalog.folds[at].points) }
  }

  // Rotating or mirroring a fold neither makes a contact nor breaks one.
  claim if result is some(at) { lists_contacts(catalog.folds[at].contacts, points) }

  for way in 0..8 {
    invariant every tried in 0..way {
      every fold in catalog.folds { not symmetry_at(tried).maps(points, fold.points) }
    }

    image = points.map(point => images(point)[way])
    prove symmetry_at(way).maps(points, image)
    if catalog.folds.find_where(fold => fold.points == image) is some(at) { return at }
  }

  // The catalog has an image of every walk, and all eight have been tried.
  prove not is_walk(points) by {
    if is_walk(points) { symmetry.no_fold_is_missed(catalog, points) }
    prove every other: Symmetry {
      any way in 0..8 { symmetry_at(way) == other }
    }
  }

  none
}
