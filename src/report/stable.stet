// Words the answer of `stable`.
part of report

pub fn stable_list(catalog: Catalog, draws: Bool) -> Text {
  families = survey.families(catalog)
  chain = "A chain of {catalog.length.with_noun("bead")}"
  if families.is_empty() { return "{chain} has no stable sequences.\n" }

  count = families.sum(family => family.members.size).with_noun("stable sequence")
  var out = "{chain} has {count}, in {families.size.with_noun("shape")}.\n"
  if draws {
    panels = families.map(family => family_panel(catalog.folds[family.shape], family.members))
    out.add("\nEach shape is drawn with the first of its sequences.\n\n{figures(panels)}")
  } else {
    for family in families {
      out.add("\n")
      for sequence in family.members {
        out.add("{sequence}  {catalog.folds[family.shape].name()}\n")
      }
    }
  }

  out
}

fn family_panel(fold: Fold, members: [Sequence]) -> Panel {
  Panel { lines: fold_panel(fold, members[0]).lines + members.map(member => member.text()) }
}
