import ./model

test "the families hold just the model's stable sequences" {
  length = each(1..=8)
  catalog = Catalog(length)
  listed = families(catalog).flat_map(family => {
    shape = model.class_of(catalog.folds[family.shape].name())
    family.members.map(sequence => (sequence.text(), shape))
  })

  expected = model.stable_shapes(length)
  expect listed.size == expected.size
  expect Map.of_pairs(listed) == expected
}

test "each shape has one family, and the largest comes first" {
  found = families(Catalog(11))
  expect Set.of(found.map(family => family.shape)).size == found.size
  expect found.map(family => -family.members.size).is_sorted()
}
