import ./helpers { sequence_of }
import ./model

// Returns the journey as the model gives one.
fn Journey.spelled(self) -> (Int, List<Text>) {
  (@unstable, @route.sequences.map(sequence => sequence.text()))
}

test "every pair of short sequences has the model's best path" {
  length = each(1..=7)
  catalog = Catalog(length)
  shapes = survey.shapes(catalog)
  expected = model.stable_shapes(length)
  all = model.sequences(length)
  costs = all.map(goal => model.costs_to(expected, [goal]))
  for start in all {
    journeys = explore(catalog, shapes, sequence_of(start))
    expect journeys.size == all.size
    for at, goal in all {
      expect journeys[sequence_of(goal)].spelled() == costs[at].best_path(start)
    }
  }
}

test "a longer path is better if it has fewer unstable sequences, even if it undoes a change" {
  journey = to_sequence(Catalog(12), sequence_of("HHPHPHPHPPHP"), sequence_of("PHPPHHPHPPHP"))
  expect journey.unstable == 0
  expect journey.route.changes == [3, 5, 4, 0, 5]
}

test "every short sequence has the model's best path to each shape" {
  length = each(1..=8)
  catalog = Catalog(length)
  shapes = model.stable_shapes(length)
  costs = Map.of(Set.of(shapes.values()).keys(), shape => {
    (shape, model.costs_to(shapes, shapes.keys().filter(sequence => shapes[sequence] == shape)))
  })

  for start in model.sequences(length) {
    journeys = explore_shapes(catalog, sequence_of(start))
    expect journeys.size == costs.size
    for shape, journey in journeys {
      expected = costs[model.class_of(catalog.folds[shape].name())]
      expect journey.spelled() == expected.best_path(start)
    }
  }
}

test "each new shape is listed once, in order, with the path that asking for it gives" {
  length = each(1..=8)
  catalog = Catalog(length)
  shapes = model.stable_shapes(length)
  for letters in model.sequences(length) {
    start = sequence_of(letters)
    arrivals = to_new_shapes(catalog, start)
    listed = arrivals.map(arrival => model.class_of(catalog.folds[arrival.shape].name()))
    expected = Set.of(shapes.values()).keys().filter(shape => shape != shapes.get(letters))
    expect listed.sorted() == expected.sorted()
    expect arrivals
      .map(row => (row.journey.unstable, row.journey.route.changes.size, row.shape))
      .is_sorted()
    for arrival in arrivals {
      expect to_fold(catalog, start, arrival.shape) == arrival.journey
    }
  }
}
