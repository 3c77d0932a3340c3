import ./folds
import ./lattice
import ./sequences

// A quick way to rule out the sequences that have several best folds. It keeps a set of contacts as
// a word, with a bit for each of `contacts`, of which 14 beads have 36. Folds that have the same
// set always score alike, so it only counts them, which leaves about a twentieth as many to score.
pub type TieFinder { contacts: List<lattice.Contact>, sets: List<ContactSet> }
data ContactSet { bits: u64, fold_count: Int }

pub fn TieFinder.new(catalog: folds.Catalog) -> TieFinder {
  contacts = Set.of(catalog.folds.flat_map(fold => fold.contacts)).keys()
  var fold_counts = Map<u64, Int>()
  for fold in catalog.folds {
    fold_counts.increment(bits_where(contacts, contact => fold.contacts.has(contact)))
  }

  TieFinder {
    contacts,
    sets: fold_counts.map((bits, fold_count) => ContactSet { bits, fold_count }),
  }
}

fn bits_where(contacts: [lattice.Contact], is_included: fn(lattice.Contact) -> Bool) -> u64 {
  var bits: u64 = 0
  for place, contact in contacts {
    if is_included(contact) { bits |= u64(1) << place }
  }

  bits
}

pub fn TieFinder.has_tie(self, sequence: sequences.Sequence) -> Bool {
  sticky = bits_where(@contacts, contact => sequence.attracts(contact))
  var best_score = 0, best_count = 0
  for set in @sets {
    score = (set.bits & sticky).count_ones()
    if score > best_score {
      best_score = score
      best_count = 0
    }

    if score == best_score { best_count += set.fold_count }
  }

  best_count > 1
}
