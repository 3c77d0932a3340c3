// Finds all the stable sequences of one length. Few sequences are stable (386 of the 16,384 that
// have 14 beads), so a student needs somewhere to start.
import ./folds { Catalog }
import ./lattice { Contact }
import ./scoring { shape_of, wins_alone }
import ./sequences { Sequence }

// A shape, and the sequences that are stable in it.
pub data Family { shape: Int, members: List<Sequence> }

// Returns the largest family first.
pub fn families(catalog: Catalog) -> List<Family> {
  claim every family in result {
    every sequence in family.members { wins_alone(catalog, sequence, family.shape) }
  }

  ties = TieFinder(catalog)
  var found = List<Family>()
  for sequence in Sequence.all(catalog.length) {
    if ties.has_tie(sequence) { continue }
    shape = shape_of(catalog, sequence) else panic("a sequence with no tie is stable")
    if found.find_where(family => family.shape == shape) is some(at) {
      found[at].members.push(sequence)
    } else {
      found.push(Family { shape, members: [sequence] })
    }
  }

  found.sorted_by(family => (-family.members.size, family.shape))
}

// A quick way to rule out the sequences that have several best folds. It keeps a set of contacts as
// a word, with a bit for each of `contacts`, of which 14 beads have 36. Folds that have the same
// set always score alike, so it only counts them, which leaves about a twentieth as many to score.
type TieFinder { contacts: List<Contact>, sets: List<ContactSet> }
data ContactSet { bits: u64, fold_count: Int }

fn TieFinder.new(catalog: Catalog) -> TieFinder {
  contacts = Set.of(catalog.folds.flat_map(fold => fold.contacts)).keys()
  var fold_counts = Map<u64, Int>()
  for fold in catalog.folds {
    fold_counts.increment(bits_where(contacts, contact => fold.contacts.has(contact)))
  }

  TieFinder {
    contacts,
    sets: fold_counts.map((bits, fold_count) => ContactSet { bits, fold_count }),
  }
}

fn bits_where(contacts: [Contact], is_included: fn(Contact) -> Bool) -> u64 {
  var bits: u64 = 0
  for place, contact in contacts {
    if is_included(contact) { bits |= u64(1) << place }
  }

  bits
}

fn TieFinder.has_tie(self, sequence: Sequence) -> Bool {
  sticky = bits_where(@contacts, contact => sequence.attracts(contact))
  var best_score = 0, best_count = 0
  for set in @sets {
    score = (set.bits & sticky).count_ones()
    if score > best_score {
      best_score = score
      best_count = 0
    }

    if score == best_score { best_count += set.fold_count }
  }

  best_count > 1
}
