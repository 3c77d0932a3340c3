// Tries each single-bead change of a sequence, and says what it does to the shape.
import ./folds { Catalog }
import ./scoring { Best, best_folds, is_stable, shape_of, wins_alone }
import ./sequences { Sequence, differ_only_at }

pub table Effect | description: Str    | plural: Str {
  keeps          | "keeps the shape"   | "keep the shape"
  changes        | "changes the shape" | "change the shape"
  loses          | "loses stability"   | "lose stability"
  gains          | "becomes stable"    | "become stable"
  stays_unstable | "stays unstable"    | "stay unstable"
}

// Each argument is a stable sequence's fold, or none for a sequence that isn't stable.
pub fn effect_of(before: Int?, after: Int?) -> Effect {
  match (before, after) {
    (some(was), some(now)) => if was == now { :keeps } else { :changes }
    (some(_), none) => :loses
    (none, some(_)) => :gains
    (none, none) => :stays_unstable
  }
}

pub data Mutation { mutant: Sequence, best: Best, effect: Effect }

// One fold is the only best fold of both sequences.
pub spec fn share_a_shape(catalog: Catalog, a: Sequence, b: Sequence) -> Bool {
  any at in 0..catalog.folds.size { wins_alone(catalog, a, at) and wins_alone(catalog, b, at) }
}

// Returns a mutation for each bead, in the chain's order.
pub fn try_all(catalog: Catalog, sequence: Sequence) -> List<Mutation> {
  require sequence.beads.size == catalog.length

  claim result.size == sequence.beads.size
  claim every bead, mutation in result { differ_only_at(sequence, mutation.mutant, bead) }
  claim every mutation in result { mutation.best == best_folds(catalog, mutation.mutant) }
  claim every mutation in result {
    (mutation.effect is :keeps) == share_a_shape(catalog, sequence, mutation.mutant)
  }

  // The effect also tells the truth about which of the two sequences are stable.
  claim every mutation in result {
    (mutation.effect is :keeps | :changes | :loses) == is_stable(catalog, sequence)
      and (mutation.effect is :keeps | :changes | :gains) == is_stable(catalog, mutation.mutant)
  }

  shape = shape_of(catalog, sequence)
  List.filled_by(sequence.beads.size, bead => {
    mutant = sequence.mutated(bead)
    best = best_folds(catalog, mutant)
    Mutation { mutant, effect: effect_of(shape, best.shape()), best }
  })
}
