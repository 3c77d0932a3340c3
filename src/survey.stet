// Finds all the stable sequences of one length. Few sequences are stable (386 of the 16,384 that
// have 14 beads), so a student needs somewhere to start.
import ./folds { Catalog }
import ./scoring { is_stable, shape_of, wins_alone }
import ./sequences { Sequence }
import ./ties { TieFinder }

// A shape, and the sequences that are stable in it.
pub data Family { shape: Int, members: List<Sequence> }

// Each family has a shape of its own, and holds only sequences that are stable in it, once each.
pub spec fn are_families(found: [Family], catalog: Catalog) -> Bool {
  found.all_distinct(family => family.shape) and every family in found {
    not family.members.is_empty()
      and family.members.all_distinct(member => member)
      and every member in family.members { wins_alone(catalog, member, family.shape) }
  }
}

pub spec fn is_listed(found: [Family], sequence: Sequence) -> Bool {
  any family in found { family.members.has(sequence) }
}

// Returns the largest family first.
pub fn families(catalog: Catalog) -> List<Family> {
  claim are_families(result, catalog)

  // No stable sequence is left out, and none is in two families.
  claim every sequence: Sequence { is_listed(result, sequence) == is_stable(catalog, sequence) }
  claim every j in 0..result.size {
    every i in 0..j {
      every member in result[i].members { not result[j].members.has(member) }
    }
  }

  claim every i in 1..result.size { result[i - 1].members.size >= result[i].members.size }

  ties = TieFinder(catalog)
  sequences = Sequence.all(catalog.length)
  var found = List<Family>()
  for at, sequence in sequences {
    invariant are_families(found, catalog)
    invariant every other: Sequence {
      is_listed(found, other) == (sequences[..at].has(other) and is_stable(catalog, other))
    }

    if ties.has_tie(sequence) { continue }
    shape = shape_of(catalog, sequence) else panic("a sequence with no tie is stable")
    if found.find_where(family => family.shape == shape) is some(place) {
      found[place].members.push(sequence)
    } else {
      found.push(Family { shape, members: [sequence] })
    }
  }

  found.sorted_by(family => (-family.members.size, family.shape))
}

// The map has each stable sequence with its shape, and no other sequence.
pub spec fn are_shapes(found: Map<Sequence, Int>, catalog: Catalog) -> Bool {
  (every sequence, shape in found { wins_alone(catalog, sequence, shape) })
    and every sequence: Sequence { found.has(sequence) == is_stable(catalog, sequence) }
}

pub fn shapes(catalog: Catalog) -> Map<Sequence, Int> {
  claim are_shapes(result, catalog)

  var found = Map<Sequence, Int>()
  all = families(catalog)
  for at, family in all {
    invariant every sequence: Sequence {
      if is_listed(all[..at], sequence) { found.has(sequence) }
    }

    for member in family.members { found[member] = family.shape }
  }

  found
}
