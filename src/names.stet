// Finds the fold that a student names, however it's rotated or mirrored.
import ./folds { Catalog }
import ./lattice { Point, origin }

// Returns the points that a name visits from the origin, or none if it isn't a name. They may
// repeat.
pub fn follow(name: Str) -> List<Point>? {
  var points: List<Point> = [origin]
  if name == "-" { return points }
  if name.is_empty() { return none }
  for at, letter in name.bytes {
    direction = try "RULD".find(letter.upper_ascii())
    points.push(points[at].neighbors()[direction])
  }

  points
}

// The point's images under the grid's four rotations and its four reflections.
fn images(point: Point) -> [Point; 8] {
  (x, y) = (point.x, point.y)
  [
    Point { x, y },
    Point { x: -y, y: x },
    Point { x: -x, y: -y },
    Point { x: y, y: -x },
    Point { x, y: -y },
    Point { x: y, y: x },
    Point { x: -x, y },
    Point { x: -y, y: -x },
  ]
}

// Returns the place in the catalog of the fold that visits these points, once it's rotated or
// mirrored. There's none if two of them are the same.
pub fn find_fold(catalog: Catalog, points: [Point]) -> Int? {
  require points.size == catalog.length and points[0] == origin

  for way in 0..8 {
    image = points.map(point => images(point)[way])
    if catalog.folds.find_where(fold => fold.points == image) is some(at) { return at }
  }

  none
}
