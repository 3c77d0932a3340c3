// Words the answer of `folds`.
part of report

pub fn fold_list(catalog: Catalog, draws: Bool) -> Text {
  count = catalog.folds.size.with_noun("distinct fold", "distinct folds")
  var out = "A chain of {catalog.length.with_noun("bead", "beads")} has {count}.\n\n"
  if draws {
    plain = Sequence { beads: List.filled(catalog.length, Bead.plain) }
    out.add(drawing.gallery(catalog.folds.map(fold => fold_panel(fold, plain))))
  } else {
    for fold in catalog.folds { out.add("{fold.name()}\n") }
  }

  out
}
