// Words the answers of `score`, which draws the best folds or checks one that a student named.
part of report

// A sequence with no sticky beads has over 100,000 best folds.
const best_folds_shown = 6

pub fn score(catalog: Catalog, sequence: Sequence, shows_all: Bool) -> Text {
  claim gives_verdict(result, sequence, is_stable(catalog, sequence))

  best = scoring.best_folds(catalog, sequence)
  var out = "{verdict(sequence, best)}\n\n"
  shown = if shows_all { best.folds[..] } else { best.folds.first_items(best_folds_shown) }
  panels = shown.map(at => fold_panel(catalog.folds[at], sequence))
  out.add(figures(panels))
  if shown.size < best.folds.size {
    out.add("\nThose are the first {shown.size}. Add --all to see the rest.\n")
  }

  out
}

// Says how the fold that a student named did, without giving any other away.
pub fn named_fold(catalog: Catalog, sequence: Sequence, at: Int) -> Text {
  require sequence.beads.size == catalog.length and 0 <= at < catalog.folds.size

  claim result.starts_with(
    "{sequence} has {scoring.score(catalog.folds[at], sequence).with_noun("contact")} in "
      + "{catalog.folds[at].name()}.\n{standing(catalog, sequence, at)}\n"
  )

  fold = catalog.folds[at]
  contacts = scoring.score(fold, sequence).with_noun("contact")
  var out = "{sequence} has {contacts} in {fold.name()}.\n{standing(catalog, sequence, at)}\n"
  out.add("\n{figures([fold_panel(fold, sequence)])}")
  out
}

fn standing(catalog: Catalog, sequence: Sequence, at: Int) -> Text {
  require sequence.beads.size == catalog.length and 0 <= at < catalog.folds.size

  spec named_score = scoring.score(catalog.folds[at], sequence)
  spec best_score = scoring.best_folds(catalog, sequence).score
  spec beaten_by = catalog.folds.count(fold => scoring.score(fold, sequence) > named_score)
  claim if beaten_by == 0 {
    result.starts_with("No fold beats it,")
  } else {
    result.starts_with("{beaten_by.with_noun("fold beats", "folds beat")} it,")
      and result.ends_with(" best score is {best_score.with_noun("contact")}.")
  }

  // Nobody is told that they've found the shape unless they have, or wrongly that there's none.
  claim result.ends_with(" is stable in this shape.") == wins_alone(catalog, sequence, at)
  claim if result.ends_with(" isn't stable.") { not is_stable(catalog, sequence) }

  contacts = scoring.score(catalog.folds[at], sequence)
  better = catalog.folds.count(fold => scoring.score(fold, sequence) > contacts)
  best = scoring.best_folds(catalog, sequence)
  if better > 0 {
    beat = better.with_noun("fold beats", "folds beat")
    line = "{beat} it, and the best score is {best.score.with_noun("contact")}."

    // Its last letter tells this line from the other two, which end with "shape" and "stable".
    prove line[line.size - 2] is 't' | 's'
    return line
  }

  if best.shape() == at {
    return "No fold beats it, so {sequence} is stable in this shape."
  }

  // Being unbeaten isn't enough, since a stable sequence has exactly one best fold.
  tie = (best.folds.size - 1).with_noun("fold ties", "folds tie")
  "No fold beats it, but {tie} with it, so {sequence} isn't stable."
}
