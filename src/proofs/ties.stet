// Why counting bits, and counting the folds that share a word, gives the same answer as scoring
// each fold. Nothing here runs.
part of ties

// The word has a bit for each of the fold's contacts, and no others.
spec fn stands_for(word: u64, contacts: [Contact], fold: Fold) -> Bool {
  (every contact in fold.contacts { contacts.has(contact) }) and every place in 0..64 {
    has_bit(word, place) == (place < contacts.size and fold.contacts.has(contacts[place]))
  }
}

spec fn shared_bits(a: u64, b: u64) -> Int { (a & b).count_ones() }

// These two count the folds that score `points`, when `sticky` has the contacts that attract.
spec fn words_scoring(words: [u64], sticky: u64, points: Int) -> Int {
  words.count(word => shared_bits(word, sticky) == points)
}

spec fn folds_scoring(sets: [ContactSet], sticky: u64, points: Int) -> Int {
  sets.sum(set => if shared_bits(set.bits, sticky) == points { set.fold_count } else { 0 })
}

// Whatever the sequence, the sets have as many folds with each score as the words do.
spec fn is_tally(sets: [ContactSet], words: [u64]) -> Bool {
  (every set in sets { set.fold_count >= 1 }) and every sticky: u64 {
    every points: Int {
      folds_scoring(sets, sticky, points) == words_scoring(words, sticky, points)
    }
  }
}

// The bits that a fold's word shares with `sticky` are its contacts that score, once each.
proof fn shared_bits_are_the_score(
  contacts: [Contact],
  fold: Fold,
  word: u64,
  sequence: Sequence,
  sticky: u64,
) {
  require contacts.size <= 64 and contacts.all_distinct(contact => contact)
  require stands_for(word, contacts, fold) and sequence.beads.size == fold.points.size
  require every place in 0..64 {
    has_bit(sticky, place) == (place < contacts.size and sequence.attracts(contacts[place]))
  }

  claim shared_bits(word, sticky) == score(fold, sequence)

  scored = fold.contacts.filter(
    contact => is_sticky(sequence, contact.earlier) and is_sticky(sequence, contact.later)
  )
  ones_count_the_chosen(word & sticky, contacts, scored, 64)
  chosen_are_counted_once(contacts, scored)
}

spec fn is_sticky(sequence: Sequence, bead: Int) -> Bool {
  sequence.beads.get(bead) is some(:sticky)
}

spec fn bits_below(word: u64, end: Int) -> u64 {
  if end <= 0 { 0 } else if end >= 64 { word } else { word & ((u64(1) <<% end) -% 1) }
}

// Counts a word's ones from the lowest bit up, in step with the contacts that they stand for.
proof fn ones_count_the_chosen(word: u64, contacts: [Contact], chosen: [Contact], end: Int) {
  require contacts.size <= 64 and 0 <= end <= 64
  require every place in 0..64 {
    has_bit(word, place) == (place < contacts.size and chosen.has(contacts[place]))
  }

  claim bits_below(word, end).count_ones()
    == contacts[..min(end, contacts.size)].count(contact => chosen.has(contact))

  if end > 0 {
    ones_count_the_chosen(word, contacts, chosen, end - 1)
    one_more_bit(word, end - 1)
  }
}

proof fn one_more_bit(word: u64, place: Int) {
  require 0 <= place < 64

  claim bits_below(word, place + 1).count_ones()
    == bits_below(word, place).count_ones() + Int(has_bit(word, place))
}

proof fn chosen_are_counted_once(all: [Contact], chosen: [Contact]) {
  require all.all_distinct(contact => contact) and chosen.all_distinct(contact => contact)
  require every contact in chosen { all.has(contact) }

  claim all.count(contact => chosen.has(contact)) == chosen.size

  if chosen.last() is some(last) and all.find(last) is some(at) {
    rest = chosen[..chosen.size - 1]
    chosen_are_counted_once(all, rest)
  }
}

// A word with a higher score would have to be counted in some set.
proof fn no_word_beats_the_sets(sets: [ContactSet], words: [u64], sticky: u64, best: Int) {
  require is_tally(sets, words) and every set in sets { shared_bits(set.bits, sticky) <= best }

  claim every word in words { shared_bits(word, sticky) <= best } by {
    prove words_scoring(words, sticky, shared_bits(word, sticky)) >= 1
    prove folds_scoring(sets, sticky, shared_bits(word, sticky)) >= 1
  }
}

// The first fold with the best score wins alone just when no later fold has that score too.
proof fn one_best_word_is_stability(
  catalog: Catalog,
  sequence: Sequence,
  words: [u64],
  sticky: u64,
  best: Int,
) {
  require words.size == catalog.folds.size and sequence.beads.size == catalog.length
  require every at, fold in catalog.folds {
    shared_bits(words[at], sticky) == score(fold, sequence)
  }

  require every word in words { shared_bits(word, sticky) <= best }
  require words_scoring(words, sticky, best) >= 1

  claim (words_scoring(words, sticky, best) == 1) == is_stable(catalog, sequence)

  if words.find_where(word => shared_bits(word, sticky) == best) is some(first) {
    prove words_scoring(words, sticky, best) == 1 + words_scoring(words[first + 1..], sticky, best)
    prove (words_scoring(words[first + 1..], sticky, best) == 0)
      == wins_alone(catalog, sequence, first)
  }
}
