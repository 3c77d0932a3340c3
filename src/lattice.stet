// The square grid, and the walks that a chain can take on it. x grows to the right, and y upward.

pub data Point { x: Int, y: Int }

pub const origin = Point { x: 0, y: 0 }

// Returns the four points that are one step away: right, up, left and down.
pub fn Point.neighbors(self) -> [Point; 4] {
  [
    Point { x: @x + 1, y: @y },
    Point { x: @x, y: @y + 1 },
    Point { x: @x - 1, y: @y },
    Point { x: @x, y: @y - 1 },
  ]
}

pub spec fn are_adjacent(a: Point, b: Point) -> Bool { (a.x - b.x).abs() + (a.y - b.y).abs() == 1 }

// Each bead is one step from the last, and no two are on the same point.
pub spec fn is_walk(points: [Point]) -> Bool {
  (every i in 1..points.size { are_adjacent(points[i - 1], points[i]) })
    and every j in 0..points.size {
      every i in 0..j { points[i] != points[j] }
    }
}

// Of all the ways to place a walk, the standard one starts at the origin, takes its first step to
// the right, and makes its first turn upward.
pub spec fn is_standard(points: [Point]) -> Bool {
  points.size >= 1
    and points[0] == origin
    and (points.size == 1 or points[1] == Point { x: 1, y: 0 })
    and every j in 0..points.size {
      points[j].y >= 0 or any i in 0..j { points[i].y > 0 }
    }
}
