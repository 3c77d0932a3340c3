import ./helpers { sequence_of }
import ./model

test "every short sequence has the model's routes" {
  length = each(1..=8)
  catalog = Catalog(length)
  shapes = model.stable_shapes(length)
  for letters in model.sequences(length) {
    found = explore(catalog, sequence_of(letters))
    expect (found is not none) == shapes.has(letters)
    network = found else continue

    expected = model.distances(shapes, letters)
    expect network.routes.size == expected.size
    expect Map.of(network.routes, route => (route.end().text(), route.changes.size)) == expected
    for route in network.routes {
      steps = route.sequences.map(sequence => sequence.text())
      expect steps[0] == letters
      expect steps.all(step => shapes.get(step) == shapes.get(letters))
      for i, bead in route.changes { expect model.differences(steps[i], steps[i + 1]) == [bead] }
    }
  }
}
