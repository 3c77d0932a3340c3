import ./model

test "the folds are the model's, once each" {
  length = each(1..=9)
  classes = Catalog(length).folds.map(fold => model.class_of(fold.name()))
  expect classes.sorted() == model.distinct_folds(length)
}

test "the folds are in the order R, U, L, D" {
  length = each(1..=9)
  expect Catalog(length).folds.map(fold => fold.name()) == model.listed_folds(length)
}

test "a fold's name spells its points" {
  for fold in Catalog(each(1..=8)).folds {
    expect model.points_of(fold.name()) == fold.points.map(point => (point.x, point.y))
  }
}

// These are the well-known counts of self-avoiding walks of 1 to 13 steps (OEIS A001411). The
// straight fold stands for four of them, and every other fold for eight.
const walk_counts = [4, 12, 36, 100, 284, 780, 2172, 5916, 16268, 44100, 120292, 324932, 881500]

test "the number of folds agrees with the published number of walks" {
  length = each(2..=max_beads)
  expect Catalog(length).folds.size * 8 - 4 == walk_counts[length - 2]
}
