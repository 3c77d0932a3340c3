// Words each command's answer.
import unicode
import ./drawing { Panel }
import ./evolution { Journey }
import ./folds { Catalog, Fold }
import ./mutations { Effect, Mutation }
import ./routes { Route }
import ./scoring { Best, is_stable, wins_alone }
import ./sequences { Bead, Sequence }
import ./survey

// A sequence with no sticky beads has over 100,000 best folds.
const best_folds_shown = 6

fn panel(take caption: List<Text>, fold: Fold, sequence: Sequence) -> Panel {
  Panel { lines: caption + drawing.picture(fold, sequence) }
}

fn figures(panels: [Panel]) -> Text { "{drawing.gallery(panels)}\n{drawing.legend}\n" }

pub fn fold_list(catalog: Catalog, draws: Bool) -> Text {
  count = catalog.folds.size.with_noun("distinct fold", "distinct folds")
  var out = "A chain of {catalog.length.with_noun("bead", "beads")} has {count}.\n\n"
  if draws {
    plain = Sequence { beads: List.filled(catalog.length, Bead.plain) }
    out.add(drawing.gallery(catalog.folds.map(fold => panel([fold.name()], fold, plain))))
  } else {
    for fold in catalog.folds { out.add("{fold.name()}\n") }
  }

  out
}

pub fn stable_list(catalog: Catalog, draws: Bool) -> Text {
  families = survey.families(catalog)
  chain = "A chain of {catalog.length.with_noun("bead")}"
  if families.is_empty() { return "{chain} has no stable sequences.\n" }

  count = families.sum(family => family.members.size).with_noun("stable sequence")
  var out = "{chain} has {count}, in {families.size.with_noun("shape")}.\n"
  if draws {
    panels = families.map(family => family_panel(catalog.folds[family.shape], family.members))
    out.add("\nEach shape is drawn with the first of its sequences.\n\n{figures(panels)}")
  } else {
    for family in families {
      out.add("\n")
      for sequence in family.members {
        out.add("{sequence}  {catalog.folds[family.shape].name()}\n")
      }
    }
  }

  out
}

fn family_panel(fold: Fold, members: [Sequence]) -> Panel {
  Panel {
    lines: panel([fold.name()], fold, members[0]).lines + members.map(member => member.text()),
  }
}

// The page opens with the sequence, and then says whether it's stable.
spec fn gives_verdict(page: [u8], sequence: Sequence, stable: Bool) -> Bool {
  page.starts_with(
    sequence.text().bytes + if stable { " is stable:".bytes } else { " isn't stable:".bytes }
  )
}

fn verdict(sequence: Sequence, best: Best) -> Text {
  claim gives_verdict(result, sequence, best.shape() is not none)

  contacts = best.score.with_noun("contact")
  if best.shape() is not none {
    return "{sequence} is stable: it has one best fold, with {contacts}."
  }

  "{sequence} isn't stable: {best.folds.size.with_commas()} folds tie for best, with {contacts}."
}

pub fn score(catalog: Catalog, sequence: Sequence, shows_all: Bool) -> Text {
  claim gives_verdict(result, sequence, is_stable(catalog, sequence))

  best = scoring.best_folds(catalog, sequence)
  var out = "{verdict(sequence, best)}\n\n"
  shown = if shows_all { best.folds[..] } else { best.folds.first_items(best_folds_shown) }
  panels = shown.map(at => panel([catalog.folds[at].name()], catalog.folds[at], sequence))
  out.add(figures(panels))
  if shown.size < best.folds.size {
    out.add("\nThose are the first {shown.size}. Add --all to see the rest.\n")
  }

  out
}

// Says how the student's fold did, without giving any other away. `own` is its place in the
// catalog.
pub fn own_fold(catalog: Catalog, sequence: Sequence, own: Int) -> Text {
  require sequence.beads.size == catalog.length and 0 <= own < catalog.folds.size

  claim result.starts_with(
    "{sequence} has {scoring.score(catalog.folds[own], sequence).with_noun("contact")} in "
      + "{catalog.folds[own].name()}.\n{standing(catalog, sequence, own)}\n"
  )

  fold = catalog.folds[own]
  contacts = scoring.score(fold, sequence).with_noun("contact")
  var out = "{sequence} has {contacts} in {fold.name()}.\n{standing(catalog, sequence, own)}\n"
  out.add("\n{figures([panel([fold.name()], fold, sequence)])}")
  out
}

fn standing(catalog: Catalog, sequence: Sequence, own: Int) -> Text {
  require sequence.beads.size == catalog.length and 0 <= own < catalog.folds.size

  spec own_score = scoring.score(catalog.folds[own], sequence)
  spec best_score = scoring.best_folds(catalog, sequence).score
  spec beaten_by = catalog.folds.count(fold => scoring.score(fold, sequence) > own_score)
  claim if beaten_by == 0 {
    result.starts_with("No fold beats it,")
  } else {
    result.starts_with("{beaten_by.with_noun("fold beats", "folds beat")} it,")
      and result.ends_with(" best score is {best_score.with_noun("contact")}.")
  }

  // Nobody is told that they've found the shape unless they have, or wrongly that there's none.
  claim result.ends_with(" is stable in this shape.") == wins_alone(catalog, sequence, own)
  claim if result.ends_with(" isn't stable.") { not is_stable(catalog, sequence) }

  contacts = scoring.score(catalog.folds[own], sequence)
  better = catalog.folds.count(fold => scoring.score(fold, sequence) > contacts)
  best = scoring.best_folds(catalog, sequence)
  if better > 0 {
    beat = better.with_noun("fold beats", "folds beat")
    line = "{beat} it, and the best score is {best.score.with_noun("contact")}."

    // Its last letter tells this line from the other two, which end with "shape" and "stable".
    prove line[line.size - 2] is 't' | 's'
    return line
  }

  if best.shape() == own {
    return "No fold beats it, so {sequence} is stable in this shape."
  }

  // Being unbeaten isn't enough, since a stable sequence has exactly one best fold.
  tie = (best.folds.size - 1).with_noun("fold ties", "folds tie")
  "No fold beats it, but {tie} with it, so {sequence} isn't stable."
}

pub fn mutation_scan(catalog: Catalog, sequence: Sequence) -> Text {
  claim gives_verdict(result, sequence, is_stable(catalog, sequence))

  best = scoring.best_folds(catalog, sequence)
  scan = mutations.try_all(catalog, sequence)
  var out = "{verdict(sequence, best)}\n\n{mutation_table(sequence, scan)}\n{effect_totals(scan)}\n"

  var panels = List<Panel>()
  if best.shape() is some(shape) {
    fold = catalog.folds[shape]
    panels.push(panel(["Original", sequence.text(), fold.name()], fold, sequence))
  }

  for bead, mutation in scan {
    if mutation.best.shape() is some(shape) and mutation.effect is not :keeps {
      fold = catalog.folds[shape]
      caption: List<Text> = ["Bead {bead + 1} changed", mutation.mutant.text(), fold.name()]
      panels.push(panel(caption, fold, mutation.mutant))
    }
  }

  if not panels.is_empty() { out.add("\n{figures(panels)}") }
  out
}

fn mutation_table(sequence: Sequence, scan: [Mutation]) -> Text {
  var rows: List<List<Text>> = [["Bead", "Change", "Mutant", "Contacts", "Best folds", "Effect"]]
  for bead, mutation in scan {
    rows.push([
      "{bead + 1}",
      change(sequence, mutation.mutant, bead),
      mutation.mutant.text(),
      "{mutation.best.score}",
      mutation.best.folds.size.with_commas(),
      mutation.effect.description,
    ])
  }

  unicode.format_table(rows, [:right, :left, :left, :right, :right])
}

fn change(from: Sequence, to: Sequence, bead: Int) -> Text {
  "{from.beads[bead].letter} → {to.beads[bead].letter}"
}

fn effect_totals(scan: [Mutation]) -> Text {
  var totals = List<Text>()
  for effect in Effect.all {
    count = scan.count(mutation => mutation.effect == effect)
    if count > 0 {
      totals.push(count.with_noun(effect.description, effect.plural))
    }
  }

  "Of {scan.size.with_noun("change")}: {totals.join(", ")}."
}

// Why there's no path to show.
pub data NoPath { reason: Text }

fn no_shape(sequence: Sequence) -> NoPath {
  NoPath { reason: "{sequence} isn't stable, so it has no shape to keep" }
}

pub fn all_paths(catalog: Catalog, start: Sequence) -> Text {
  network = routes.explore(catalog, start) else fail no_shape(start)
  fold = catalog.folds[network.shape]
  others = network.routes.size - 1
  var out = if others == 0 {
    "No single-bead change of {start} keeps its shape.\n"
  } else {
    "{start} can reach {others.with_noun("other sequence")} without changing shape.\n\n{start}\n"
      + branches(network.routes, network.routes[0], "")
  }

  out.add("\n{figures([panel([start.text(), fold.name()], fold, start)])}")
  out
}

// Draws the routes that continue `parent` as a tree, with a line for each step.
fn branches(all: [Route], parent: Route, indent: Str) -> Text {
  depth = parent.changes.size
  children =
    all.filter(route => route.changes.size == depth + 1 and route.sequences[depth] == parent.end())
  var out = ""
  for i, child in children {
    (twig, below) = if i == children.size - 1 { ("└─ ", "   ") } else { ("├─ ", "│  ") }
    out.add("{indent}{twig}{step(child, depth)}\n")
    out.add(branches(all, child, "{indent}{below}"))
  }

  out
}

fn step(route: Route, at: Int) -> Text {
  bead = route.changes[at]
  mutant = route.sequences[at + 1]
  "{mutant}  bead {bead + 1}: {change(route.sequences[at], mutant, bead)}"
}

pub fn one_path(catalog: Catalog, start: Sequence, goal: Sequence) -> Text {
  network = routes.explore(catalog, start) else fail no_shape(start)
  goal_shape = scoring.shape_of(catalog, goal) else fail no_shape(goal)
  fold = catalog.folds[network.shape]
  if goal_shape != network.shape {
    names = "{fold.name()} and {catalog.folds[goal_shape].name()}"
    fail NoPath { reason: "{start} and {goal} have different shapes, {names}" }
  }

  route = network.route_to(goal) else fail NoPath {
    reason: "{start} and {goal} have the same shape, but every path between them leaves it",
  }

  steps = route.changes.size.with_noun("step")
  var out = "{start} reaches {goal} in {steps}, without changing shape.\n\n{start}\n"
  for at in 0..route.changes.size { out.add("{step(route, at)}\n") }

  panels = route.sequences.map(sequence => panel([sequence.text(), fold.name()], fold, sequence))
  out.add("\n{figures(panels)}")
  out
}

pub fn evolution_to_sequence(catalog: Catalog, start: Sequence, goal: Sequence) -> Text {
  journey_page(catalog, evolution.to_sequence(catalog, start, goal), goal.text())
}

pub fn evolution_to_shape(catalog: Catalog, start: Sequence, shape: Int) -> Text {
  name = catalog.folds[shape].name()
  journey = evolution.to_shape(catalog, start, shape)
    else fail NoPath { reason: "no sequence is stable in {name}" }
  journey_page(catalog, journey, name)
}

fn journey_page(catalog: Catalog, journey: Journey, target: Str) -> Text {
  route = journey.route
  steps = route.changes.size.with_noun("step")
  var out = "{route.sequences[0]} reaches {target} in {steps}, via {unstable(journey.unstable)}.\n"
  out.add("\n{unicode.format_table(step_rows(catalog, route), [:right, :right])}")

  panels = shape_changes(catalog, route)
  if not panels.is_empty() { out.add("\n{figures(panels)}") }
  out
}

fn unstable(count: Int) -> Text {
  if count == 0 { "no unstable sequences" } else { count.with_noun("unstable sequence") }
}

// The cell has the name of the sequence's one best fold, or says that it has none.
spec fn gives_shape(cell: Str, catalog: Catalog, sequence: Sequence) -> Bool {
  (is_stable(catalog, sequence) or cell == "none") and every at, fold in catalog.folds {
    if wins_alone(catalog, sequence, at) { cell == fold.name() }
  }
}

// Returns the headings, a row for the start, and a row for each step.
fn step_rows(catalog: Catalog, route: Route) -> List<List<Text>> {
  claim result.size == route.sequences.size + 1
  claim every at, sequence in route.sequences {
    result[at + 1].size == 6
      and result[at + 1][3] == sequence.text()
      and gives_shape(result[at + 1][4], catalog, sequence)
  }

  shapes = route.sequences.map(sequence => scoring.shape_of(catalog, sequence))
  var rows: List<List<Text>> = [
    ["Step", "Bead", "Change", "Sequence", "Shape", "Effect"],
    ["0", "", "", route.sequences[0].text(), shape_name(catalog, shapes[0]), "start"],
  ]

  for at, bead in route.changes {
    rows.push([
      "{at + 1}",
      "{bead + 1}",
      change(route.sequences[at], route.sequences[at + 1], bead),
      route.sequences[at + 1].text(),
      shape_name(catalog, shapes[at + 1]),
      mutations.effect_of(shapes[at], shapes[at + 1]).description,
    ])
  }

  rows
}

fn shape_name(catalog: Catalog, shape: Int?) -> Text {
  if shape is some(at) { catalog.folds[at].name() } else { "none" }
}

// Draws the first stable sequence, and each later one whose shape isn't the last that was drawn.
fn shape_changes(catalog: Catalog, route: Route) -> List<Panel> {
  var panels = List<Panel>(), last_drawn: Int? = none
  for at, sequence in route.sequences {
    if scoring.shape_of(catalog, sequence) is some(shape) and last_drawn != shape {
      fold = catalog.folds[shape]
      panels.push(panel(["Step {at}", sequence.text(), fold.name()], fold, sequence))
      last_drawn = shape
    }
  }

  panels
}

pub fn new_shapes(catalog: Catalog, start: Sequence, shows_all: Bool) -> Text {
  arrivals = evolution.to_new_shapes(catalog, start)
  if arrivals.is_empty() { return "{start} has no new shape to reach.\n" }

  fewest = arrivals[0].journey.unstable
  shown = arrivals.filter(arrival => shows_all or arrival.journey.unstable == fewest)
  most = shown[shown.size - 1].journey.unstable
  via = if most == 0 { unstable(0) } else { "at most {unstable(most)}" }
  var out = "{start} can reach {shown.size.with_noun("new shape")}, via {via}.\n"

  var rows: List<List<Text>> = [["Shape", "Unstable", "Steps", "Arrives as"]]
  var panels = List<Panel>()
  for arrival in shown {
    fold = catalog.folds[arrival.shape]
    route = arrival.journey.route
    rows.push([fold.name(), "{arrival.journey.unstable}", "{route.changes.size}", "{route.end()}"])
    panels.push(panel([route.end().text(), fold.name()], fold, route.end()))
  }

  out.add("\n{unicode.format_table(rows, [:left, :right, :right])}\n{figures(panels)}")
  hidden = arrivals.size - shown.size
  if hidden > 0 {
    out.add("\nAdd --all to see {hidden.with_noun("more shape")}.\n")
  }

  out
}
