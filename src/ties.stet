// A quick way to rule out the sequences that have several best folds. It keeps a set of contacts as
// a word, with a bit for each contact that any fold has, of which 14 beads have 36. Folds that have
// the same set always score alike, so it only counts them, which leaves about a twentieth as many
// to score.
part proofs/ties

import ./folds { Catalog, Fold }
import ./lattice { Contact }
import ./scoring { is_stable, score, wins_alone }
import ./sequences { Sequence }

pub type TieFinder {
  contacts: List<Contact>,  // Bit i of a word stands for contacts[i].
  sets: List<ContactSet>,
  pub readonly catalog: ProofOnly<Catalog>,
  words: ProofOnly<List<u64>>,  // each fold's contacts, in the catalog's order
}
  claim @contacts.size <= 64 and @contacts.all_distinct(contact => contact)
  claim @words.size == @catalog.folds.size
  claim every at, fold in @catalog.folds { stands_for(@words[at], @contacts, fold) }
  claim is_tally(@sets, @words)

data ContactSet { bits: u64, fold_count: Int }

pub fn TieFinder.new(catalog: Catalog) -> TieFinder {
  claim result.catalog == catalog

  contacts = Set.of(catalog.folds.flat_map(fold => fold.contacts)).keys()
  if contacts.size > 64 { panic("the contacts of 14 beads fit in a word") }
  words = catalog.folds.map(fold => bits_where(contacts, contact => fold.contacts.has(contact)))
  TieFinder { contacts, sets: tally(words), catalog: proof_only(catalog), words: proof_only(words) }
}

fn bits_where(contacts: [Contact], is_included: fn(Contact) -> Bool) -> u64 {
  require contacts.size <= 64

  claim every place in 0..64 {
    has_bit(result, place) == (place < contacts.size and is_included(contacts[place]))
  }

  var bits: u64 = 0
  proof zero_has_no_bits()
  for place, contact in contacts {
    invariant every k in 0..64 { has_bit(bits, k) == (k < place and is_included(contacts[k])) }

    proof set_bit_if(bits, place, is_included(contact))
    if is_included(contact) { bits |= u64(1) << place }
  }

  bits
}

// Counts the folds that have each word.
fn tally(words: [u64]) -> List<ContactSet> {
  claim is_tally(result, words)

  var fold_counts = Map<u64, Int>()
  for at, word in words {
    invariant every _, count in fold_counts { 1 <= count <= at }
    invariant every sticky: u64 {
      every points: Int {
        fold_counts.entry_list()
            .sum(entry => if shared_bits(entry.key, sticky) == points { entry.value } else { 0 })
          == words_scoring(words[..at], sticky, points)
      }
    }

    fold_counts.increment(word)
  }

  fold_counts.map((bits, fold_count) => ContactSet { bits, fold_count })
}

pub fn TieFinder.has_tie(self, sequence: Sequence) -> Bool {
  proved require sequence.beads.size == @catalog.length

  // It agrees with scoring each fold in the plain way.
  claim @catalog.folds.is_empty() or result == not is_stable(@catalog, sequence)

  sticky = bits_where(@contacts, contact => sequence.attracts(contact))
  var best_score = 0, best_count = 0
  for at, set in @sets {
    invariant every done in 0..at { shared_bits(@sets[done].bits, sticky) <= best_score }
    invariant best_count == folds_scoring(@sets[..at], sticky, best_score)
    invariant if at == 0 { best_score == 0 } else { best_count >= 1 }

    points = (set.bits & sticky).count_ones()
    if points > best_score {
      best_score = points
      best_count = 0
    }

    if points == best_score { best_count += set.fold_count }
  }

  // The bits give each fold its true score, so `best_count` is the number of best folds.
  prove every at, fold in @catalog.folds {
    shared_bits(@words[at], sticky) == score(fold, sequence)
  } by {
    shared_bits_are_the_score(@contacts, fold, @words[at], sequence, sticky)
  }

  proof no_word_beats_the_sets(@sets, @words, sticky, best_score)

  // Counting by sets gives the same as counting the folds one by one.
  prove best_count == words_scoring(@words, sticky, best_score)
  prove if best_count >= 1 { (best_count == 1) == is_stable(@catalog, sequence) } by {
    one_best_word_is_stability(@catalog, sequence, @words, sticky, best_score)
  }

  best_count > 1
}
