// A sequence says which of a chain's beads are sticky.
import ./folds { Length, max_beads }
import ./lattice { Contact }

// These are the usual letters for this model, and stand for hydrophobic and polar.
pub table Bead | letter: Str | symbol: Str {
  sticky       | "H"         | "●"
  plain        | "P"         | "○"
}

pub data Sequence { beads: List<Bead> } where 1 <= beads.size <= max_beads

// Returns every sequence of this length, in alphabetical order.
pub fn Sequence.all(length: Length) -> List<Sequence> {
  claim every sequence: Sequence { result.has(sequence) == (sequence.beads.size == length) }
  claim result.all_distinct(sequence => sequence)

  var chains: List<List<Bead>> = [[]]
  for size in 0..length { chains = lengthen(chains, size) }

  chains.map(beads => Sequence { beads })
}

// The list has each way to choose this many beads, once.
spec fn are_all_chains(chains: [List<Bead>], size: Int) -> Bool {
  (every chain in chains { chain.size == size })
    and chains.all_distinct(chain => chain)
    and every chain: List<Bead> {
      if chain.size == size { chains.has(chain) }
    }
}

// Adds a bead to each chain, in both ways.
fn lengthen(chains: [List<Bead>], size: Int) -> List<List<Bead>> {
  proved require size >= 0 and are_all_chains(chains, size)

  claim are_all_chains(result, size + 1)

  var longer = List<List<Bead>>()
  for at, chain in chains {
    invariant every made in longer { made.size == size + 1 and chains[..at].has(made[..size]) }
    invariant every wanted: List<Bead> {
      if wanted.size == size + 1 and chains[..at].has(wanted[..size]) { longer.has(wanted) }
    }

    // Nothing is added twice, since each earlier chain starts some other way.
    prove every made in longer { made[..size] != chain }

    longer.push(chain + [Bead.sticky])
    longer.push(chain + [Bead.plain])
  }

  longer
}

pub fn Sequence.length(self) -> Length { @beads.size }

// A contact only counts if both of its beads are sticky.
pub fn Sequence.attracts(self, contact: Contact) -> Bool {
  @beads[contact.earlier] is :sticky and @beads[contact.later] is :sticky
}

// The two sequences differ in this bead, and in no other.
pub spec fn differ_only_at(a: Sequence, b: Sequence, bead: Int) -> Bool {
  a.beads.size == b.beads.size
    and 0 <= bead < a.beads.size
    and every i in 0..a.beads.size { (a.beads[i] != b.beads[i]) == (i == bead) }
}

pub fn Sequence.mutated(self, bead: Int) -> Sequence {
  require 0 <= bead < @beads.size

  claim differ_only_at(self, result, bead)

  var beads = @beads
  beads[bead] = match @beads[bead] {
    :sticky => :plain
    :plain => :sticky
  }

  Sequence { beads }
}

// The letters are the sequence's, in capitals.
pub spec fn is_written(letters: [u8], beads: [Bead]) -> Bool {
  letters.size == beads.size and every i, bead in beads {
    letters[i] == if bead is :sticky { 'H' } else { 'P' }
  }
}

pub Sequence is Shown {
  fn text(self) -> Text {
    claim is_written(result, @beads)

    @beads.map(bead => bead.letter).join("")
  }
}

pub Sequence is FromText {
  misfit = "has to be 1 to 14 letters, each H (sticky) or P (plain)"

  fn read(text: Str) -> Sequence? {
    claim (result is not none)
      == (1 <= text.size <= 14 and every letter in text.bytes { letter is 'H' | 'h' | 'P' | 'p' })
    claim if result is some(sequence) {
      is_written(text.bytes.map(letter => letter.upper_ascii()), sequence.beads)
    }

    if not (1 <= text.size <= max_beads) { return none }
    var beads = List<Bead>()
    for letter in text.bytes {
      match letter {
        'H' | 'h' => beads.push(:sticky)
        'P' | 'p' => beads.push(:plain)
        else => return none
      }
    }

    Sequence { beads }
  }
}
