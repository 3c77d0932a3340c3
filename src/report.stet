// Words each command's answer.
import ./folds { Catalog }
import ./scoring
import ./sequences { Sequence }

// A sequence with no sticky beads has over 100,000 best folds.
const best_folds_shown = 6

pub fn fold_list(catalog: Catalog) -> Text {
  count = catalog.folds.size.with_noun("distinct fold", "distinct folds")
  var out = "A chain of {catalog.length.with_noun("bead", "beads")} has {count}.\n\n"
  for fold in catalog.folds { out.add("{fold.name()}\n") }
  out
}

pub fn score(catalog: Catalog, sequence: Sequence, shows_all: Bool) -> Text {
  best = scoring.best_folds(catalog, sequence)
  contacts = best.score.with_noun("contact")
  var out = if best.shape() is not none {
    "{sequence} is stable: it has one best fold, with {contacts}.\n\n"
  } else {
    "{sequence} isn't stable: {best.folds.size.with_commas()} folds tie for best, with {contacts}.\n\n"
  }

  shown = if shows_all { best.folds[..] } else { best.folds.first_items(best_folds_shown) }
  for at in shown { out.add("{catalog.folds[at].name()}\n") }
  if shown.size < best.folds.size {
    out.add("\nThose are the first {shown.size}. Add --all to see the rest.\n")
  }

  out
}
