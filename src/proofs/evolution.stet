// Why the search has the best journeys once no step improves on any of them. Nothing here runs.
part of evolution

// Each journey leads from `start` to the sequence that it's filed under.
spec fn are_journeys(catalog: Catalog, start: Sequence, best: Map<Sequence, Journey>) -> Bool {
  every goal, journey in best {
    sets_out(catalog, start, journey) and journey.route.end() == goal
  }
}

// There's a journey to `goal`, and a route with this count and these changes wouldn't be better.
spec fn gets_to(
  best: Map<Sequence, Journey>,
  goal: Sequence,
  unstable: Int,
  changes: [Int],
) -> Bool {
  best.get(goal) is some(journey) and is_as_good(journey, unstable, changes)
}

spec fn is_no_worse(best: Map<Sequence, Journey>, before: Map<Sequence, Journey>) -> Bool {
  every goal, journey in before { gets_to(best, goal, journey.unstable, journey.route.changes) }
}

proof fn is_as_good_is_transitive(a: Journey, b: Journey, unstable: Int, changes: [Int]) {
  about is_as_good(a, b.unstable, b.route.changes), is_as_good(b, unstable, changes)

  claim if is_as_good(a, b.unstable, b.route.changes) and is_as_good(b, unstable, changes) {
    is_as_good(a, unstable, changes)
  }
}

// A step adds the old end to the count, unless that's the start.
proof fn one_more_sequence(catalog: Catalog, sequences: [Sequence], next: Sequence) {
  require sequences.size >= 1

  claim unstable_between(catalog, sequences + [next])
    == unstable_between(catalog, sequences)
      + if sequences.size == 1 or is_stable(catalog, sequences[sequences.size - 1]) { 0 } else { 1 }
}

// The journey's count of unstable sequences, once it has taken another step.
spec fn unstable_onward(catalog: Catalog, journey: Journey) -> Int {
  if journey.route.changes.size == 0 or is_stable(catalog, journey.route.end()) {
    journey.unstable
  } else {
    journey.unstable + 1
  }
}

// Changing one of the first `beads` beads of the journey's end improves on nothing.
spec fn has_tried(
  catalog: Catalog,
  best: Map<Sequence, Journey>,
  journey: Journey,
  beads: Int,
) -> Bool {
  every bead in 0..beads {
    every mutant: Sequence {
      if differ_only_at(journey.route.end(), mutant, bead) {
        gets_to(best, mutant, unstable_onward(catalog, journey), journey.route.changes + [bead])
      }
    }
  }
}

proof fn tries_still_hold(
  catalog: Catalog,
  before: Map<Sequence, Journey>,
  best: Map<Sequence, Journey>,
) {
  require is_no_worse(best, before)

  claim every journey: Journey {
    every beads: Int {
      if has_tried(catalog, before, journey, beads) { has_tried(catalog, best, journey, beads) }
    }
  }
}

// Of two routes to one sequence, the better is still the better after the same step. The step adds
// as much to each count, unless a route has no steps yet, and nothing is better than that one.
proof fn step_keeps_the_lead(
  catalog: Catalog,
  journey: Journey,
  longer: Journey,
  unstable: Int,
  changes: [Int],
  bead: Int,
) {
  require is_as_good(journey, unstable, changes) and 0 <= journey.unstable
  require if changes.size == 0 { unstable == 0 }
  require is_as_good(longer, unstable_onward(catalog, journey), journey.route.changes + [bead])

  claim is_as_good(
    longer,
    unstable + if changes.size == 0 or is_stable(catalog, journey.route.end()) { 0 } else { 1 },
    changes + [bead],
  )
}

proof fn none_is_better(catalog: Catalog, start: Sequence, best: Map<Sequence, Journey>) {
  require are_journeys(catalog, start, best) and gets_to(best, start, 0, [])
  require every _, journey in best { has_tried(catalog, best, journey, start.beads.size) }

  claim every goal, journey in best { is_best_to(catalog, start, goal, journey) }

  prove every other: Route {
    if other.sequences[0] == start {
      gets_to(best, other.end(), unstable_between(catalog, other.sequences), other.changes)
    }
  } by {
    keeps_up(catalog, start, best, other, other.changes.size)
  }
}

// The journeys keep up with any other route, step by step.
proof fn keeps_up(
  catalog: Catalog,
  start: Sequence,
  best: Map<Sequence, Journey>,
  other: Route,
  steps: Int,
) {
  require are_journeys(catalog, start, best) and gets_to(best, start, 0, [])
  require every _, journey in best { has_tried(catalog, best, journey, start.beads.size) }
  require other.sequences[0] == start and 0 <= steps <= other.changes.size

  claim other.sequences[steps].beads.size == start.beads.size
  claim gets_to(
    best,
    other.sequences[steps],
    unstable_between(catalog, other.sequences[..steps + 1]),
    other.changes[..steps],
  )

  if steps > 0 {
    keeps_up(catalog, start, best, other, steps - 1)
    journey = best[other.sequences[steps - 1]]
    bead = other.changes[steps - 1]
    prove gets_to(
      best,
      other.sequences[steps],
      unstable_onward(catalog, journey),
      journey.route.changes + [bead],
    )
    one_more_sequence(catalog, other.sequences[..steps], other.sequences[steps])
    step_keeps_the_lead(
      catalog,
      journey,
      best[other.sequences[steps]],
      unstable_between(catalog, other.sequences[..steps]),
      other.changes[..steps - 1],
      bead,
    )
  }
}
