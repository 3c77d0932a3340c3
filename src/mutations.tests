import ./helpers { sequence_of }
import ./model

test "every change of every short sequence has the model's effect" {
  length = each(1..=8)
  catalog = Catalog(length)
  shapes = model.stable_shapes(length)
  for letters in model.sequences(length) {
    scan = try_all(catalog, sequence_of(letters))
    expect scan.size == length
    for bead, mutation in scan {
      mutant = mutation.mutant.text()
      expect model.differences(letters, mutant) == [bead]

      is_same = shapes.get(letters) == shapes.get(mutant)
      expect (shapes.has(letters), shapes.has(mutant), is_same) == match mutation.effect {
        :keeps => (true, true, true)
        :changes => (true, true, false)
        :loses => (true, false, false)
        :gains => (false, true, false)
        :stays_unstable => (false, false, true)
      }
    }
  }
}
