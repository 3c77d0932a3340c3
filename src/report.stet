// Words each command's answer.
import ./folds { Catalog }

pub fn fold_list(catalog: Catalog) -> Text {
  count = catalog.folds.size.with_noun("distinct fold", "distinct folds")
  var out = "A chain of {catalog.length.with_noun("bead", "beads")} has {count}.\n\n"
  for fold in catalog.folds { out.add("{fold.name()}\n") }
  out
}
