// Finds the best way for a sequence to evolve. Unlike the routes that `paths` shows, these may
// change shape, and may pass through sequences that aren't stable.
part proofs/evolution

import ./folds { Catalog }
import ./routes { Route }
import ./scoring { is_stable, shape_of, wins_alone }
import ./sequences { Sequence, differ_only_at }
import ./survey { are_shapes }

// A route, and how many unstable sequences it has between its two ends.
pub data Journey { route: Route, unstable: Int }

pub spec fn unstable_between(catalog: Catalog, sequences: [Sequence]) -> Int {
  opaque

  claim result >= 0

  if sequences.size <= 2 { return 0 }
  sequences[1..sequences.size - 1].count(sequence => not is_stable(catalog, sequence))
}

// The journey begins at `start`, and its count of unstable sequences is right.
pub spec fn sets_out(catalog: Catalog, start: Sequence, journey: Journey) -> Bool {
  journey.route.sequences[0] == start
    and journey.unstable == unstable_between(catalog, journey.route.sequences)
}

// A route that has this many unstable sequences, and makes these changes, wouldn't be better.
pub spec fn is_as_good(journey: Journey, unstable: Int, changes: [Int]) -> Bool {
  opaque

  if journey.unstable != unstable { return journey.unstable < unstable }
  if journey.route.changes.size != changes.size { return journey.route.changes.size < changes.size }
  journey.route.changes[..] <= changes
}

// The journey leads from `start` to `goal`, and no route that does so is better.
pub spec fn is_best_to(
  catalog: Catalog,
  start: Sequence,
  goal: Sequence,
  journey: Journey,
) -> Bool {
  sets_out(catalog, start, journey) and journey.route.end() == goal and every other: Route {
    if other.sequences[0] == start and other.end() == goal {
      is_as_good(journey, unstable_between(catalog, other.sequences), other.changes)
    }
  }
}

// The same, where any sequence that's stable in the shape will do as the goal.
pub spec fn is_best_into(catalog: Catalog, start: Sequence, shape: Int, journey: Journey) -> Bool {
  sets_out(catalog, start, journey)
    and wins_alone(catalog, journey.route.end(), shape)
    and every other: Route {
      if other.sequences[0] == start and wins_alone(catalog, other.end(), shape) {
        is_as_good(journey, unstable_between(catalog, other.sequences), other.changes)
      }
    }
}

// Some sequence is stable in the fold at this place.
pub spec fn is_shape(catalog: Catalog, at: Int) -> Bool {
  any sequence: Sequence { wins_alone(catalog, sequence, at) }
}

// The better journey has fewer unstable sequences, or else fewer steps, or else changes the
// lower-numbered bead at the first step where they differ.
fn beats(a: Journey, b: Journey) -> Bool {
  claim result == not is_as_good(b, a.unstable, a.route.changes)

  (a.unstable, a.route.changes.size, a.route.changes[..])
    < (b.unstable, b.route.changes.size, b.route.changes[..])
}

// The old end now lies between the two ends, unless it's the start.
fn Journey.extended(self, bead: Int, shapes: Map<Sequence, Int>) -> Journey {
  is_free = @route.changes.is_empty() or shapes.has(@route.end())
  Journey { route: @route.extended(bead), unstable: @unstable + if is_free { 0 } else { 1 } }
}

// Files the journey under its goal, and returns true, unless the one that's there is as good.
fn keep_if_better(edit best: Map<Sequence, Journey>, goal: Sequence, journey: Journey) -> Bool {
  claim gets_to(best, goal, journey.unstable, journey.route.changes)
  claim if result { best.get(goal) == journey } else { identical(best, old best) }
  claim every other: Sequence { other == goal or best.get(other) == (old best).get(other) }
  claim is_no_worse(best, old best)

  if best.get(goal) is some(known) and not beats(journey, known) { return false }
  best[goal] = journey
  true
}

// Returns the best journey to each sequence of start's length, by Dijkstra's algorithm.
fn explore(
  catalog: Catalog,
  shapes: Map<Sequence, Int>,
  start: Sequence,
) -> Map<Sequence, Journey> {
  proved require are_shapes(shapes, catalog)

  claim every goal, journey in result { is_best_to(catalog, start, goal, journey) }

  var best = Map<Sequence, Journey>(), waiting = Heap<Journey>()
  best[start] = Journey { route: Route.at(start), unstable: 0 }
  waiting.push(best[start], beats)
  while waiting.pop(beats) is some(journey) {
    invariant are_journeys(catalog, start, best) and gets_to(best, start, 0, [])
    invariant every other in waiting.items() { sets_out(catalog, start, other) }

    // Every step from a journey gets tried. The heap's order only saves work.
    invariant every _, other in best {
      waiting.items().has(other) or has_tried(catalog, best, other, start.beads.size)
    }

    for bead in 0..start.length() {
      invariant are_journeys(catalog, start, best) and gets_to(best, start, 0, [])
      invariant every other in waiting.items() { sets_out(catalog, start, other) }
      invariant every _, other in best {
        other == journey
          or waiting.items().has(other)
          or has_tried(catalog, best, other, start.beads.size)
      }

      invariant has_tried(catalog, best, journey, bead)

      longer = journey.extended(bead, shapes)
      proof one_more_sequence(catalog, journey.route.sequences, longer.route.end())
      prove longer.unstable == unstable_onward(catalog, journey)
      prove sets_out(catalog, start, longer)
      prove every mutant: Sequence {
        if differ_only_at(journey.route.end(), mutant, bead) { mutant == longer.route.end() }
      }

      // Replacing a journey with a better one undoes none of the earlier tries.
      spec before = best
      spec end = longer.route.end()
      if keep_if_better(edit best, longer.route.end(), longer) { waiting.push(longer, beats) }
      proof tries_still_hold(catalog, before, best)
      prove gets_to(best, end, unstable_onward(catalog, journey), journey.route.changes + [bead])
    }
  }

  proof none_is_better(catalog, start, best)
  best
}

pub fn to_sequence(catalog: Catalog, start: Sequence, goal: Sequence) -> Journey {
  require start.beads.size == catalog.length and goal.beads.size == catalog.length

  claim is_best_to(catalog, start, goal, result)

  explore(catalog, survey.shapes(catalog), start)[goal]
}

// Returns the best journey to each shape that some sequence is stable in.
fn explore_shapes(catalog: Catalog, start: Sequence) -> Map<Int, Journey> {
  claim every at: Int { result.has(at) == is_shape(catalog, at) }
  claim every shape, journey in result { is_best_into(catalog, start, shape, journey) }

  shapes = survey.shapes(catalog)
  journeys = explore(catalog, shapes, start)
  var best = Map<Int, Journey>()
  for sequence, shape in shapes {
    invariant every reached, journey in best {
      sets_out(catalog, start, journey) and wins_alone(catalog, journey.route.end(), reached)
    }

    invariant every done, reached in shapes {
      _rest.has(done)
        or (journeys.get(done) is some(journey)
          and best.has(reached)
          and is_as_good(best[reached], journey.unstable, journey.route.changes))
    }

    if best.get(shape) is some(known) and not beats(journeys[sequence], known) { continue }
    best[shape] = journeys[sequence]
  }

  // Any other route ends at a sequence whose own best journey was considered.
  prove every shape, journey in best {
    every other: Route {
      if other.sequences[0] == start and wins_alone(catalog, other.end(), shape) {
        is_as_good(journey, unstable_between(catalog, other.sequences), other.changes)
      }
    }
  } by {
    prove shapes.get(other.end()) == shape
    prove is_best_to(catalog, start, other.end(), journeys[other.end()])
    is_as_good_is_transitive(
      journey,
      journeys[other.end()],
      unstable_between(catalog, other.sequences),
      other.changes,
    )
  }

  best
}

// Returns none if no sequence is stable in the fold at this place.
pub fn to_fold(catalog: Catalog, start: Sequence, at: Int) -> Journey? {
  require start.beads.size == catalog.length

  claim (result is not none) == is_shape(catalog, at)
  claim if result is some(journey) { is_best_into(catalog, start, at, journey) }

  explore_shapes(catalog, start).get(at)
}

// A shape, and the best journey to it.
pub data Arrival { shape: Int, journey: Journey }

// Covers each shape that some sequence is stable in, except start's own. Those with the fewest
// unstable sequences come first, then those with the fewest steps, then the earliest folds.
pub fn to_new_shapes(catalog: Catalog, start: Sequence) -> List<Arrival> {
  require start.beads.size == catalog.length

  // Every new shape is listed once, with the journey that asking for that shape gives.
  claim every at: Int {
    result.any(arrival => arrival.shape == at)
      == (is_shape(catalog, at) and not wins_alone(catalog, start, at))
  }

  claim result.all_distinct(arrival => arrival.shape)
  claim every arrival in result { to_fold(catalog, start, arrival.shape) == arrival.journey }

  // The report takes the fewest unstable sequences from the first, and the most from the last.
  claim every i in 1..result.size { result[i - 1].journey.unstable <= result[i].journey.unstable }

  start_shape = shape_of(catalog, start)
  explore_shapes(catalog, start)
    .map((shape, journey) => Arrival { shape, journey })
    .filter(arrival => arrival.shape != start_shape)
    .sorted_by(
      arrival => (arrival.journey.unstable, arrival.journey.route.changes.size, arrival.shape)
    )
}
