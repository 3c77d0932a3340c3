// Words the answers of `paths`: a tree of all the paths from a sequence, or the path to one other.
part of report

fn no_shape(sequence: Sequence) -> NoPath {
  NoPath { reason: "{sequence} isn't stable, so it has no shape to keep" }
}

pub fn all_paths(catalog: Catalog, start: Sequence) -> Text {
  network = routes.explore(catalog, start) else fail no_shape(start)
  fold = catalog.folds[network.shape]
  others = network.routes.size - 1
  var out = if others == 0 {
    "No single-bead change of {start} keeps its shape.\n"
  } else {
    "{start} can reach {others.with_noun("other sequence")} without changing shape.\n\n{start}\n"
      + branches(network.routes, network.routes[0], "")
  }

  out.add("\n{figures([sequence_panel(fold, start)])}")
  out
}

// Draws the routes that continue `parent` as a tree, with a line for each step.
fn branches(all: [Route], parent: Route, indent: Str) -> Text {
  depth = parent.changes.size
  children =
    all.filter(route => route.changes.size == depth + 1 and route.sequences[depth] == parent.end())
  var out = ""
  for i, child in children {
    (twig, below) = if i == children.size - 1 { ("└─ ", "   ") } else { ("├─ ", "│  ") }
    out.add("{indent}{twig}{describe_step(child, depth)}\n")
    out.add(branches(all, child, "{indent}{below}"))
  }

  out
}

// Returns a line such as "HHPH  bead 2: P → H".
fn describe_step(route: Route, at: Int) -> Text {
  bead = route.changes[at]
  mutant = route.sequences[at + 1]
  "{mutant}  bead {bead + 1}: {describe_change(route.sequences[at], mutant, bead)}"
}

pub fn one_path(catalog: Catalog, start: Sequence, goal: Sequence) -> Text {
  network = routes.explore(catalog, start) else fail no_shape(start)
  goal_shape = scoring.shape_of(catalog, goal) else fail no_shape(goal)
  fold = catalog.folds[network.shape]
  if goal_shape != network.shape {
    names = "{fold.name()} and {catalog.folds[goal_shape].name()}"
    fail NoPath { reason: "{start} and {goal} have different shapes, {names}" }
  }

  route = network.route_to(goal) else fail NoPath {
    reason: "{start} and {goal} have the same shape, but every path between them leaves it",
  }

  steps = route.changes.size.with_noun("step")
  var out = "{start} reaches {goal} in {steps}, without changing shape.\n\n{start}\n"
  for at in 0..route.changes.size { out.add("{describe_step(route, at)}\n") }

  panels = route.sequences.map(sequence => sequence_panel(fold, sequence))
  out.add("\n{figures(panels)}")
  out
}
