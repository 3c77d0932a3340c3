// Words the answer of `mutate`.
part of report

pub fn mutation_scan(catalog: Catalog, sequence: Sequence) -> Text {
  claim gives_verdict(result, sequence, is_stable(catalog, sequence))

  best = scoring.best_folds(catalog, sequence)
  scan = mutations.try_all(catalog, sequence)
  var out = "{verdict(sequence, best)}\n\n{mutation_table(sequence, scan)}\n{effect_totals(scan)}\n"

  var panels = List<Panel>()
  if best.shape() is some(shape) {
    panels.push(sequence_panel(catalog.folds[shape], sequence, "Original"))
  }

  for bead, mutation in scan {
    if mutation.best.shape() is some(shape) and mutation.effect is not :keeps {
      panels.push(sequence_panel(catalog.folds[shape], mutation.mutant, "Bead {bead + 1} changed"))
    }
  }

  if not panels.is_empty() { out.add("\n{figures(panels)}") }
  out
}

fn mutation_table(sequence: Sequence, scan: [Mutation]) -> Text {
  var rows: List<List<Text>> = [["Bead", "Change", "Mutant", "Contacts", "Best folds", "Effect"]]
  for bead, mutation in scan {
    rows.push([
      "{bead + 1}",
      describe_change(sequence, mutation.mutant, bead),
      mutation.mutant.text(),
      "{mutation.best.score}",
      mutation.best.folds.size.with_commas(),
      mutation.effect.description,
    ])
  }

  unicode.format_table(rows, [:right, :left, :left, :right, :right])
}

fn effect_totals(scan: [Mutation]) -> Text {
  var totals = List<Text>()
  for effect in Effect.all {
    count = scan.count(mutation => mutation.effect == effect)
    if count > 0 {
      totals.push(count.with_noun(effect.description, effect.plural))
    }
  }

  "Of {scan.size.with_noun("change")}: {totals.join(", ")}."
}
