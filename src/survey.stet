// Finds all the stable sequences of one length. Few sequences are stable (386 of the 16,384 that
// have 14 beads), so a student needs somewhere to start.
import ./folds { Catalog }
import ./scoring { shape_of, wins_alone }
import ./sequences { Sequence }
import ./ties { TieFinder }

// A shape, and the sequences that are stable in it.
pub data Family { shape: Int, members: List<Sequence> }

// Returns the largest family first.
pub fn families(catalog: Catalog) -> List<Family> {
  claim every family in result {
    every sequence in family.members { wins_alone(catalog, sequence, family.shape) }
  }

  ties = TieFinder(catalog)
  var found = List<Family>()
  for sequence in Sequence.all(catalog.length) {
    if ties.has_tie(sequence) { continue }
    shape = shape_of(catalog, sequence) else panic("a sequence with no tie is stable")
    if found.find_where(family => family.shape == shape) is some(at) {
      found[at].members.push(sequence)
    } else {
      found.push(Family { shape, members: [sequence] })
    }
  }

  found.sorted_by(family => (-family.members.size, family.shape))
}
