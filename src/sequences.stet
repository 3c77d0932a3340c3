// A sequence says which of a chain's beads are sticky.
import ./folds { Length, max_beads }

// These are the usual letters for this model, and stand for hydrophobic and polar.
pub table Bead | letter: Str {
  sticky       | "H"
  plain        | "P"
}

pub data Sequence { beads: List<Bead> } where 1 <= beads.size <= max_beads

pub fn Sequence.length(self) -> Length { @beads.size }

pub Sequence is Shown {
  fn text(self) -> Text { @beads.map(bead => bead.letter).join("") }
}

pub Sequence is FromText {
  misfit = "has to be 1 to 14 letters, each H (sticky) or P (plain)"

  fn read(text: Str) -> Sequence? {
    if not (1 <= text.size <= max_beads) { return none }
    var beads = List<Bead>()
    for letter in text.bytes {
      match letter {
        'H' | 'h' => beads.push(:sticky)
        'P' | 'p' => beads.push(:plain)
        else => return none
      }
    }

    Sequence { beads }
  }
}
