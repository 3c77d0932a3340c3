// Proves that a catalog counts rotated and mirrored folds once, and misses none. The catalog itself
// only promises to have each walk that's in the standard position. Nothing here runs.
import ../folds { Catalog }
import ../lattice { Point, is_standard, is_walk, origin }

// The eight combinations are the grid's four rotations and its four reflections.
pub data Symmetry { swaps_axes: Bool, flips_x: Bool, flips_y: Bool }

pub spec fn Symmetry.x_of(self, point: Point) -> Int {
  x = if @swaps_axes { point.y } else { point.x }
  if @flips_x { -x } else { x }
}

pub spec fn Symmetry.y_of(self, point: Point) -> Int {
  y = if @swaps_axes { point.x } else { point.y }
  if @flips_y { -y } else { y }
}

// The symmetry takes each bead of the walk to the same bead of the image.
pub spec fn Symmetry.maps(self, walk: [Point], image: [Point]) -> Bool {
  walk.size == image.size and every i in 0..walk.size {
    image[i].x == @x_of(walk[i]) and image[i].y == @y_of(walk[i])
  }
}

// No fold in a catalog is a rotation or a mirror image of another.
pub proof fn no_fold_is_listed_twice(catalog: Catalog, a: Int, b: Int, symmetry: Symmetry) {
  require 0 <= a < catalog.folds.size and 0 <= b < catalog.folds.size and a != b

  claim not symmetry.maps(catalog.folds[a].points, catalog.folds[b].points)

  if symmetry.maps(catalog.folds[a].points, catalog.folds[b].points) {
    standard_image_is_unique(catalog.folds[a].points, catalog.folds[b].points, symmetry)
  }
}

proof fn standard_image_is_unique(walk: [Point], image: [Point], symmetry: Symmetry) {
  require is_standard(walk) and is_standard(image) and symmetry.maps(walk, image)

  claim walk == image

  if walk.size > 1 {
    // Both first steps go right, which only leaves a flip from top to bottom.
    prove not symmetry.swaps_axes and not symmetry.flips_x
    if symmetry.flips_y and walk.find_where(point => point.y != 0) is some(turn) {
      // A flip can't leave both first turns going up.
      prove walk[turn].y > 0 and image[turn].y > 0
    }
  }
}

// Every way to lay the chain out from the origin is a rotation or a mirror image of a listed fold.
pub proof fn no_fold_is_missed(catalog: Catalog, walk: [Point]) {
  require walk.size == catalog.length and is_walk(walk) and walk[0] == origin

  claim any fold in catalog.folds {
    any symmetry: Symmetry { symmetry.maps(walk, fold.points) }
  }

  // Move the walk into the standard position, where the catalog has it.
  stays_near(walk, walk.size)
  symmetry = standardizer(walk)
  image = walk.map(point => moved(point, symmetry))
  prove symmetry.maps(walk, image)
  prove is_walk(image)
  prove is_standard(image)
}

// Returns the symmetry that makes a walk's first step go right, and its first turn go up.
spec fn standardizer(walk: [Point]) -> Symmetry {
  if walk.size < 2 {
    return Symmetry { swaps_axes: false, flips_x: false, flips_y: false }
  }

  heading = Symmetry {
    swaps_axes: walk[1].x == 0,
    flips_x: walk[1].x < 0 or walk[1].y < 0,
    flips_y: false,
  }

  turn = walk.find_where(point => heading.y_of(point) != 0) else return heading
  Symmetry { ..heading, flips_y: heading.y_of(walk[turn]) < 0 }
}

// The lowest Int has no negation, but `stays_near` shows that no walk gets there.
spec fn moved(point: Point, symmetry: Symmetry) -> Point {
  if point.x == Int.min_value() or point.y == Int.min_value() { return point }
  Point { x: symmetry.x_of(point), y: symmetry.y_of(point) }
}

proof fn stays_near(walk: [Point], beads: Int) {
  require 1 <= beads <= walk.size and is_walk(walk) and walk[0] == origin

  claim every i in 0..beads { walk[i].x.abs() + walk[i].y.abs() <= i }

  if beads > 1 { stays_near(walk, beads - 1) }
}
