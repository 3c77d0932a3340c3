// Scores a sequence in each fold, and says whether it's stable.
import ./folds { Catalog, Fold }
import ./sequences { Sequence }

// Counts the contacts whose beads are both sticky.
pub fn score(fold: Fold, sequence: Sequence) -> Int {
  require sequence.beads.size == fold.points.size

  claim never panics
  claim result == fold.contacts.count(
    contact => sequence.beads[contact.earlier] == :sticky
      and sequence.beads[contact.later] == :sticky
  )

  fold.contacts.count(contact => sequence.attracts(contact))
}

// The fold at this place in the catalog scores more than every other.
pub spec fn wins_alone(catalog: Catalog, sequence: Sequence, winner: Int) -> Bool {
  sequence.beads.size == catalog.length
    and 0 <= winner < catalog.folds.size
    and every other in 0..catalog.folds.size {
      other == winner
        or score(catalog.folds[other], sequence) < score(catalog.folds[winner], sequence)
    }
}

pub spec fn is_stable(catalog: Catalog, sequence: Sequence) -> Bool {
  any at in 0..catalog.folds.size { wins_alone(catalog, sequence, at) }
}

// The highest score, and the places in the catalog of the folds that reach it.
pub data Best { score: Int, folds: List<Int> }

pub fn best_folds(catalog: Catalog, sequence: Sequence) -> Best {
  require sequence.beads.size == catalog.length

  // No fold beats the best, and the list has just the folds that equal it, once each.
  claim every fold in catalog.folds { score(fold, sequence) <= result.score }
  claim every at in result.folds { 0 <= at < catalog.folds.size }
  claim every at, fold in catalog.folds {
    result.folds.has(at) == (score(fold, sequence) == result.score)
  }

  claim result.folds.all_distinct(at => at)
  claim catalog.folds.is_empty() or result.folds.size >= 1

  // They're in the catalog's order, since `score` only shows the first few.
  claim result.folds.is_sorted()

  // A sequence is called stable just when one fold beats all the others.
  claim every at: Int { (result.shape() == at) == wins_alone(catalog, sequence, at) }

  var best = Best { score: 0, folds: [] }
  for at, fold in catalog.folds {
    // `best` is right for the folds that have been scored so far.
    invariant every done in 0..at { score(catalog.folds[done], sequence) <= best.score }
    invariant every done in best.folds { 0 <= done < at }
    invariant if at == 0 { best.score == 0 } else { best.folds.size >= 1 }

    contacts = score(fold, sequence)
    if contacts > best.score {
      best.score = contacts
      best.folds.clear()
    }

    if contacts == best.score { best.folds.push(at) }
  }

  // If the list has a second fold, the two tie, and so nothing wins alone.
  prove if best.folds.size >= 1 { score(catalog.folds[best.folds[0]], sequence) == best.score }
  prove if best.folds.size >= 2 {
    best.folds[1] != best.folds[0] and score(catalog.folds[best.folds[1]], sequence) == best.score
  }

  best
}

// Returns the only best fold of a stable sequence, or none if the sequence isn't stable.
pub fn Best.shape(self) -> Int? {
  if @folds.size == 1 { @folds[0] } else { none }
}

pub fn shape_of(catalog: Catalog, sequence: Sequence) -> Int? {
  require sequence.beads.size == catalog.length

  claim every at: Int { (result == at) == wins_alone(catalog, sequence, at) }

  best_folds(catalog, sequence).shape()
}
