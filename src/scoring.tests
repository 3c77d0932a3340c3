import ./helpers { sequence_of }
import ./model

test "every short sequence has the model's best folds" {
  length = each(1..=8)
  catalog = Catalog(length)
  folds = model.distinct_folds(length)
  for letters in model.sequences(length) {
    best = best_folds(catalog, sequence_of(letters))
    expected = model.best_folds(folds, letters)
    expect best.folds.map(at => model.class_of(catalog.folds[at].name())).sorted() == expected
    expect best.score == model.score(expected[0], letters)
    expect (best.shape() is not none) == (expected.size == 1)
  }
}
