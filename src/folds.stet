// Lists the distinct folds of a chain. Only walks in the standard position are built, so rotated
// and mirrored copies never arise.
import ./lattice { Contact, Point, find_contacts, is_standard, is_walk, lists_contacts, origin }

pub const max_beads = 14

pub type Length = Int where 1 <= it <= max_beads, "has to be from 1 to 14"

// points[i] is where bead i lies. Beads count from 0 in the code, and from 1 in the output.
pub type Fold { pub readonly points: List<Point>, pub readonly contacts: List<Contact> }
  claim is_walk(@points)
  claim is_standard(@points)
  claim lists_contacts(@contacts, @points)

fn Fold.along(take points: List<Point>) -> Fold {
  proved require is_walk(points) and is_standard(points)

  Fold { contacts: find_contacts(points), points }
}

// The step that the letter stands for leads from one point to the other.
pub spec fn is_step(letter: u8, from: Point, to: Point) -> Bool {
  match letter {
    'R' => to.x == from.x + 1 and to.y == from.y
    'U' => to.x == from.x and to.y == from.y + 1
    'L' => to.x == from.x - 1 and to.y == from.y
    'D' => to.x == from.x and to.y == from.y - 1
    else => false
  }
}

// Following the letters from the first point visits each of the others in turn.
pub spec fn spells(name: [u8], points: [Point]) -> Bool {
  name.size == points.size - 1
    and every i in 0..name.size { is_step(name[i], points[i], points[i + 1]) }
}

// Returns the fold's name, which has a letter for each step: Right, Up, Left or Down.
pub fn Fold.name(self) -> Text {
  claim if @points.size == 1 { result == "-" } else { spells(result, @points) }

  if @points.size == 1 { return "-" }
  var name = ""
  for i in 1..@points.size {
    invariant spells(name, @points[..i])

    name.add(step_letter(@points[i - 1], @points[i]))
  }

  name
}

// Folds that have the same name are the same fold, so no name is listed twice.
pub proof fn name_identifies_fold(a: Fold, b: Fold) {
  claim if a.name() == b.name() { a.points == b.points }

  if a.name() == b.name() and a.points.size > 1 and b.points.size > 1 {
    same_steps_visit_same_points(a.name(), a.points, b.points, a.points.size)
  }
}

proof fn same_steps_visit_same_points(name: [u8], a: [Point], b: [Point], beads: Int) {
  require spells(name, a) and spells(name, b) and a[0] == b[0] and 1 <= beads <= a.size

  claim every i in 0..beads { a[i] == b[i] }

  if beads > 1 { same_steps_visit_same_points(name, a, b, beads - 1) }
}

fn step_letter(from: Point, to: Point) -> Str {
  if to.x > from.x { "R" } else if to.y > from.y { "U" } else if to.x < from.x { "L" } else { "D" }
}

// Says whether the next bead may go on a point that's beside the last one.
fn Fold.allows(self, next: Point) -> Bool {
  if @points.size == 1 { return next == Point { x: 1, y: 0 } }
  not @points.has(next) and (next.y >= 0 or @points.any(point => point.y > 0))
}

// The folds are the standard walks of this length, once each.
pub spec fn are_all_folds(folds: [Fold], length: Int) -> Bool {
  (every fold in folds { fold.points.size == length })
    and folds.all_distinct(fold => fold.points)
    and every walk: List<Point> {
      if walk.size == length and is_walk(walk) and is_standard(walk) { has_walk(folds, walk) }
    }
}

pub spec fn has_walk(folds: [Fold], walk: [Point]) -> Bool {
  any fold in folds { fold.points == walk }
}

// Returns each way to add one bead to the end.
fn Fold.extensions(self) -> List<Fold> {
  claim every fold in result {
    fold.points.size == @points.size + 1 and fold.points[..@points.size] == @points
  }

  claim result.all_distinct(fold => fold.points)
  claim every next: Point {
    if is_walk(@points + [next]) and is_standard(@points + [next]) {
      has_walk(result, @points + [next])
    }
  }

  @points[@points.size - 1].neighbors()
    .filter(next => @allows(next))
    .map(next => Fold.along(@points + [next]))
}

// Turns the folds of one length into those of the next.
fn lengthen(folds: [Fold], length: Int) -> List<Fold> {
  proved require length >= 1 and are_all_folds(folds, length)

  claim are_all_folds(result, length + 1)

  var longer = List<Fold>()
  for at, fold in folds {
    invariant every made in longer {
      made.points.size == length + 1 and has_walk(folds[..at], made.points[..length])
    }

    invariant every walk: List<Point> {
      if walk.size == length + 1
          and is_walk(walk)
          and is_standard(walk)
          and has_walk(folds[..at], walk[..length]) {
        has_walk(longer, walk)
      }
    }

    extensions = fold.extensions()

    // Nothing is added twice, since each earlier extension starts with some other fold.
    prove every made in longer { made.points[..length] != fold.points }

    // Nothing is missed, since a standard walk is a shorter one with a bead added.
    prove every walk: List<Point> {
      if walk.size == length + 1
          and is_walk(walk)
          and is_standard(walk)
          and walk[..length] == fold.points {
        has_walk(extensions, walk)
      }
    } by {
      prove walk == fold.points + [walk[length]]
    }

    longer.append(extensions)
  }

  longer
}

// Every distinct fold of a chain of one length. Other modules know a fold by its place in `folds`,
// and only call that place a `shape` if the fold is a stable sequence's one best fold.
pub type Catalog { pub readonly length: Length, pub readonly folds: List<Fold> }
  claim are_all_folds(@folds, @length)

pub fn Catalog.new(length: Length) -> Catalog {
  claim result.length == length

  var folds: List<Fold> = [Fold.along([origin])]
  for beads in 1..length { folds = lengthen(folds, beads) }

  Catalog { length, folds }
}
