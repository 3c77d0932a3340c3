import ./model

test "every short name, in either case, finds the fold that the model lists for it" {
  length = each(2..=7)
  catalog = Catalog(length)
  listed = Map.of(model.listed_folds(length), name => (model.class_of(name), name))
  var names: List<Text> = [""]
  for _ in 1..length {
    names = names.flat_map(name => ["R", "U", "L", "D"].map(step => "{name}{step}"))
  }

  for name in names {
    points = follow(name) else panic("a name")
    expect follow(name.lower_ascii()) == points

    // The model lists no walk that crosses itself.
    found = find_fold(catalog, points).map(at => catalog.folds[at].name())
    expect found == listed.get(model.class_of(name))
  }
}

expect follow("-") is some(points) and find_fold(Catalog(1), points) == 0

test "anything else isn't a name" {
  expect follow(each("", "--", "R-", "-R", "RUH", "R U", "RÜ", "12")) is none
}
