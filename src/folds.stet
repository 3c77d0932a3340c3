// Lists the distinct folds of a chain. Only walks in the standard position are built, so rotated
// and mirrored copies never arise.
import ./lattice { Contact, Point, find_contacts, is_standard, is_walk, lists_contacts, origin }

pub const max_beads = 14

pub type Length = Int where 1 <= it <= max_beads, "has to be from 1 to 14"

// points[i] is where bead i lies. Beads count from 0 in the code, and from 1 in the output.
pub type Fold { pub readonly points: List<Point>, pub readonly contacts: List<Contact> }
  claim is_walk(@points)
  claim is_standard(@points)
  claim lists_contacts(@contacts, @points)

fn Fold.along(take points: List<Point>) -> Fold {
  proved require is_walk(points) and is_standard(points)

  Fold { contacts: find_contacts(points), points }
}

// Returns the fold's name, which has a letter for each step: Right, Up, Left or Down.
pub fn Fold.name(self) -> Text {
  if @points.size == 1 { return "-" }
  var name = ""
  for i in 1..@points.size { name.add(step_letter(@points[i - 1], @points[i])) }
  name
}

fn step_letter(from: Point, to: Point) -> Str {
  if to.x > from.x { "R" } else if to.y > from.y { "U" } else if to.x < from.x { "L" } else { "D" }
}

// Says whether the next bead may go on a point that's beside the last one.
fn Fold.allows(self, next: Point) -> Bool {
  if @points.size == 1 { return next == Point { x: 1, y: 0 } }
  not @points.has(next) and (next.y >= 0 or @points.any(point => point.y > 0))
}

// Returns each way to add one bead to the end.
fn Fold.extensions(self) -> List<Fold> {
  var longer = List<Fold>()
  for next in @points[@points.size - 1].neighbors() {
    if @allows(next) { longer.push(Fold.along(@points + [next])) }
  }

  longer
}

// Every distinct fold of a chain of one length.
pub type Catalog { pub readonly length: Length, pub readonly folds: List<Fold> }
  claim every fold in @folds { fold.points.size == @length }

pub fn Catalog.new(length: Length) -> Catalog {
  var folds: List<Fold> = [Fold.along([origin])]
  for _ in 1..length { folds = folds.flat_map(fold => fold.extensions()) }

  Catalog { length, folds }
}
