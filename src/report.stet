// Words each command's answer. Each command has a part in report/, and this file has only what
// several of them share.
part report/folds, report/stable, report/score, report/mutate, report/paths, report/evolve

import unicode
import ./drawing { Panel }
import ./evolution { Journey }
import ./folds { Catalog, Fold }
import ./mutations { Effect, Mutation }
import ./routes { Route }
import ./scoring { Best, is_stable, wins_alone }
import ./sequences { Bead, Sequence }
import ./survey

// Why `paths` or `evolve` has no path to show.
pub data NoPath { reason: Text }

// A picture, captioned with the fold's name.
fn fold_panel(fold: Fold, sequence: Sequence) -> Panel {
  caption: List<Text> = [fold.name()]
  Panel { lines: caption + drawing.picture(fold, sequence) }
}

// A picture, captioned with any title, then the sequence, and then the fold's name.
fn sequence_panel(fold: Fold, sequence: Sequence, title: Str? = none) -> Panel {
  var caption = List<Text>()
  if title is some(line) { caption.push(line) }
  caption.push(sequence.text())
  Panel { lines: caption + fold_panel(fold, sequence).lines }
}

// Sets the panels side by side, above the legend.
fn figures(panels: [Panel]) -> Text { "{drawing.gallery(panels)}\n{drawing.legend}\n" }

// The page opens with the sequence, and then says whether it's stable.
spec fn gives_verdict(page: [u8], sequence: Sequence, stable: Bool) -> Bool {
  page.starts_with(
    sequence.text().bytes + if stable { " is stable:".bytes } else { " isn't stable:".bytes }
  )
}

fn verdict(sequence: Sequence, best: Best) -> Text {
  claim gives_verdict(result, sequence, best.shape() is not none)

  contacts = best.score.with_noun("contact")
  if best.shape() is not none {
    return "{sequence} is stable: it has one best fold, with {contacts}."
  }

  "{sequence} isn't stable: {best.folds.size.with_commas()} folds tie for best, with {contacts}."
}

// Returns "H → P" or "P → H".
fn describe_change(from: Sequence, to: Sequence, bead: Int) -> Text {
  "{from.beads[bead].letter} → {to.beads[bead].letter}"
}
