// Words each command's answer.
import ./drawing { Panel }
import ./folds { Catalog, Fold }
import ./scoring
import ./sequences { Bead, Sequence }

// A sequence with no sticky beads has over 100,000 best folds.
const best_folds_shown = 6

fn panel(take caption: List<Text>, fold: Fold, sequence: Sequence) -> Panel {
  Panel { lines: caption + drawing.picture(fold, sequence) }
}

pub fn fold_list(catalog: Catalog, draws: Bool) -> Text {
  count = catalog.folds.size.with_noun("distinct fold", "distinct folds")
  var out = "A chain of {catalog.length.with_noun("bead", "beads")} has {count}.\n\n"
  if draws {
    plain = Sequence { beads: List.filled(catalog.length, Bead.plain) }
    out.add(drawing.gallery(catalog.folds.map(fold => panel([fold.name()], fold, plain))))
  } else {
    for fold in catalog.folds { out.add("{fold.name()}\n") }
  }

  out
}

pub fn score(catalog: Catalog, sequence: Sequence, shows_all: Bool) -> Text {
  best = scoring.best_folds(catalog, sequence)
  contacts = best.score.with_noun("contact")
  var out = if best.shape() is not none {
    "{sequence} is stable: it has one best fold, with {contacts}.\n\n"
  } else {
    "{sequence} isn't stable: {best.folds.size.with_commas()} folds tie for best, with {contacts}.\n\n"
  }

  shown = if shows_all { best.folds[..] } else { best.folds.first_items(best_folds_shown) }
  panels = shown.map(at => panel([catalog.folds[at].name()], catalog.folds[at], sequence))
  out.add("{drawing.gallery(panels)}\n{drawing.legend}\n")
  if shown.size < best.folds.size {
    out.add("\nThose are the first {shown.size}. Add --all to see the rest.\n")
  }

  out
}
