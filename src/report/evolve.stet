// Words the answers of `evolve`: the path to one target, or a list of the new shapes.
part of report

pub fn evolution_to_sequence(catalog: Catalog, start: Sequence, goal: Sequence) -> Text {
  journey_page(catalog, evolution.to_sequence(catalog, start, goal), goal.text())
}

// Any fold may be asked for, but there's only a path if it's some sequence's shape.
pub fn evolution_to_fold(catalog: Catalog, start: Sequence, at: Int) -> Text {
  name = catalog.folds[at].name()
  journey = evolution.to_fold(catalog, start, at)
    else fail NoPath { reason: "no sequence is stable in {name}" }
  journey_page(catalog, journey, name)
}

fn journey_page(catalog: Catalog, journey: Journey, target: Str) -> Text {
  route = journey.route
  shapes = route.sequences.map(sequence => scoring.shape_of(catalog, sequence))
  steps = route.changes.size.with_noun("step")
  var out =
    "{route.sequences[0]} reaches {target} in {steps}, via {describe_unstable(journey.unstable)}.\n"
  out.add("\n{unicode.format_table(step_rows(catalog, route, shapes), [:right, :right])}")

  panels = shape_changes(catalog, route, shapes)
  if not panels.is_empty() { out.add("\n{figures(panels)}") }
  out
}

fn describe_unstable(count: Int) -> Text {
  if count == 0 { "no unstable sequences" } else { count.with_noun("unstable sequence") }
}

// The cell has the name of the sequence's one best fold, or says that it has none.
spec fn gives_shape(cell: Str, catalog: Catalog, sequence: Sequence) -> Bool {
  (is_stable(catalog, sequence) or cell == "none") and every at, fold in catalog.folds {
    if wins_alone(catalog, sequence, at) { cell == fold.name() }
  }
}

// Returns the headings, a row for the start, and a row for each step.
fn step_rows(catalog: Catalog, route: Route, shapes: [Int?]) -> List<List<Text>> {
  // shapes[at] is the shape of the route's sequences[at], or none if that isn't stable.
  proved require shapes.size == route.sequences.size
  proved require every at, sequence in route.sequences {
    every winner: Int {
      (shapes[at] == winner) == wins_alone(catalog, sequence, winner)
    }
  }

  claim result.size == route.sequences.size + 1
  claim every at, sequence in route.sequences {
    result[at + 1].size == 6
      and result[at + 1][3] == sequence.text()
      and gives_shape(result[at + 1][4], catalog, sequence)
  }

  var rows: List<List<Text>> = [
    ["Step", "Bead", "Change", "Sequence", "Shape", "Effect"],
    ["0", "", "", route.sequences[0].text(), shape_name(catalog, shapes[0]), "start"],
  ]

  for at, bead in route.changes {
    rows.push([
      "{at + 1}",
      "{bead + 1}",
      describe_change(route.sequences[at], route.sequences[at + 1], bead),
      route.sequences[at + 1].text(),
      shape_name(catalog, shapes[at + 1]),
      mutations.effect_of(shapes[at], shapes[at + 1]).description,
    ])
  }

  rows
}

fn shape_name(catalog: Catalog, shape: Int?) -> Text {
  if shape is some(at) { catalog.folds[at].name() } else { "none" }
}

// Draws the first stable sequence, and each later one whose shape isn't the last that was drawn.
fn shape_changes(catalog: Catalog, route: Route, shapes: [Int?]) -> List<Panel> {
  var panels = List<Panel>(), last_drawn: Int? = none
  for at, sequence in route.sequences {
    if shapes[at] is some(shape) and last_drawn != shape {
      panels.push(sequence_panel(catalog.folds[shape], sequence, "Step {at}"))
      last_drawn = shape
    }
  }

  panels
}

pub fn new_shapes(catalog: Catalog, start: Sequence, shows_all: Bool) -> Text {
  arrivals = evolution.to_new_shapes(catalog, start)
  if arrivals.is_empty() { return "{start} has no new shape to reach.\n" }

  fewest = arrivals[0].journey.unstable
  shown = arrivals.filter(arrival => shows_all or arrival.journey.unstable == fewest)
  most = shown[shown.size - 1].journey.unstable
  via = if most == 0 { describe_unstable(0) } else { "at most {describe_unstable(most)}" }
  var out = "{start} can reach {shown.size.with_noun("new shape")}, via {via}.\n"

  var rows: List<List<Text>> = [["Shape", "Unstable", "Steps", "Arrives as"]]
  var panels = List<Panel>()
  for arrival in shown {
    fold = catalog.folds[arrival.shape]
    route = arrival.journey.route
    rows.push([fold.name(), "{arrival.journey.unstable}", "{route.changes.size}", "{route.end()}"])
    panels.push(sequence_panel(fold, route.end()))
  }

  out.add("\n{unicode.format_table(rows, [:left, :right, :right])}\n{figures(panels)}")
  hidden = arrivals.size - shown.size
  if hidden > 0 {
    out.add("\nAdd --all to see {hidden.with_noun("more shape")}.\n")
  }

  out
}
