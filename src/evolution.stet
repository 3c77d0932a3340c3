// Finds the best way for a sequence to evolve. Unlike the routes that `paths` shows, these may
// change shape, and may pass through sequences that aren't stable.
import ./folds { Catalog }
import ./routes { Route }
import ./scoring { shape_of }
import ./sequences { Sequence }
import ./survey

// A route, and how many unstable sequences it has between its two ends.
pub data Journey { route: Route, unstable: Int }

// The better journey has fewer unstable sequences, or else fewer steps, or else changes the
// lower-numbered bead at the first step where they differ.
fn beats(a: Journey, b: Journey) -> Bool {
  (a.unstable, a.route.changes.size, a.route.changes[..])
    < (b.unstable, b.route.changes.size, b.route.changes[..])
}

// The old end now lies between the two ends, unless it's the start.
fn Journey.extended(self, bead: Int, shapes: Map<Sequence, Int>) -> Journey {
  is_free = @route.changes.is_empty() or shapes.has(@route.end())
  Journey { route: @route.extended(bead), unstable: @unstable + if is_free { 0 } else { 1 } }
}

// Returns the best journey to each sequence of start's length, by Dijkstra's algorithm.
fn explore(shapes: Map<Sequence, Int>, start: Sequence) -> Map<Sequence, Journey> {
  var best = Map<Sequence, Journey>(), waiting = Heap<Journey>()
  best[start] = Journey { route: Route.at(start), unstable: 0 }
  waiting.push(best[start], beats)
  while waiting.pop(beats) is some(journey) {
    for bead in 0..start.length() {
      longer = journey.extended(bead, shapes)
      if best.get(longer.route.end()) is some(known) and not beats(longer, known) { continue }
      best[longer.route.end()] = longer
      waiting.push(longer, beats)
    }
  }

  best
}

pub fn to_sequence(catalog: Catalog, start: Sequence, goal: Sequence) -> Journey {
  require start.beads.size == catalog.length and goal.beads.size == catalog.length

  explore(survey.shapes(catalog), start)[goal]
}

// Returns the best journey to each shape that some sequence is stable in.
fn explore_shapes(catalog: Catalog, start: Sequence) -> Map<Int, Journey> {
  shapes = survey.shapes(catalog)
  journeys = explore(shapes, start)
  var best = Map<Int, Journey>()
  for sequence, shape in shapes {
    if best.get(shape) is some(known) and not beats(journeys[sequence], known) { continue }
    best[shape] = journeys[sequence]
  }

  best
}

// Returns none if no sequence is stable in the shape.
pub fn to_shape(catalog: Catalog, start: Sequence, shape: Int) -> Journey? {
  require start.beads.size == catalog.length

  explore_shapes(catalog, start).get(shape)
}

// A shape, and the best journey to it.
pub data Arrival { shape: Int, journey: Journey }

// Covers each shape that some sequence is stable in, except start's own. Those with the fewest
// unstable sequences come first, then those with the fewest steps, then the earliest folds.
pub fn to_new_shapes(catalog: Catalog, start: Sequence) -> List<Arrival> {
  require start.beads.size == catalog.length

  own = shape_of(catalog, start)
  explore_shapes(catalog, start)
    .map((shape, journey) => Arrival { shape, journey })
    .filter(arrival => arrival.shape != own)
    .sorted_by(
      arrival => (arrival.journey.unstable, arrival.journey.route.changes.size, arrival.shape)
    )
}
