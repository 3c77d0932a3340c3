// A slow, plain model of SPEC.md, which calls none of the program's code. A fold is its name, such
// as "RUL".

pub fn points_of(name: Str) -> List<(Int, Int)> {
  var x = 0, y = 0
  var points: List<(Int, Int)> = [(0, 0)]
  for letter in name.bytes {
    match letter {
      'R' => x += 1
      'U' => y += 1
      'L' => x -= 1
      'D' => y -= 1
      else => continue  // A single bead's fold is named "-".
    }

    points.push((x, y))
  }

  points
}

// Returns every walk, in every rotation and reflection.
pub fn walks(beads: Int) -> List<Text> {
  var names: List<Text> = [""]
  for _ in 1..beads {
    names = names.flat_map(name => ["R", "U", "L", "D"].map(step => "{name}{step}"))
    names.retain(name => Set.of(points_of(name)).size == name.size + 1)
  }

  names
}

// Returns a name that a walk shares with its rotations and reflections, and with no other walk.
pub fn class_of(name: Str) -> Text {
  images = ["RULD", "ULDR", "LDRU", "DRUL", "RDLU", "DLUR", "LURD", "URDL"].map(letters => {
    var image = ""
    for step in name.bytes {
      if "RULD".find(step) is some(at) { image.add(letters[at..at + 1]) }
    }

    image
  })

  images.sorted()[0]
}

// Returns one walk from each class.
pub fn distinct_folds(beads: Int) -> List<Text> {
  walks(beads).filter(name => class_of(name) == name).sorted()
}

// Returns the folds as they're listed. `walks` is in the order R, U, L, D, and so the first of each
// class starts to the right and makes its first turn upward.
pub fn listed_folds(beads: Int) -> List<Text> {
  var classes = Set<Text>(), names = List<Text>()
  for name in walks(beads) {
    if classes.add(class_of(name)) {
      names.push(if name.is_empty() { "-" } else { name })
    }
  }

  names
}

pub fn sequences(beads: Int) -> List<Text> {
  var all: List<Text> = [""]
  for _ in 0..beads {
    all = all.flat_map(start => ["H", "P"].map(bead => "{start}{bead}"))
  }

  all
}

// Counts the sticky beads that have a sticky bead to their right or above them, bonds aside.
pub fn score(name: Str, sequence: Str) -> Int {
  points = points_of(name)
  var contacts = 0
  for i, (x, y) in points {
    for beside in [(x + 1, y), (x, y + 1)] {
      j = points.find(beside) else continue
      if (i - j).abs() > 1 and sequence[i] == 'H' and sequence[j] == 'H' { contacts += 1 }
    }
  }

  contacts
}

pub fn best_folds(folds: [Text], sequence: Str) -> List<Text> {
  most = folds.map(name => score(name, sequence)).max()
  folds.filter(name => score(name, sequence) == most)
}

// Returns each stable sequence of this length, with its fold.
pub fn stable_shapes(beads: Int) -> Map<Text, Text> {
  folds = distinct_folds(beads)
  var shapes = Map<Text, Text>()
  for sequence in sequences(beads) {
    if best_folds(folds, sequence) is [only] { shapes[sequence] = only }
  }

  shapes
}

// Returns the places where two sequences differ.
pub fn differences(a: Str, b: Str) -> List<Int> {
  var places = List<Int>()
  for i, letter in a.bytes {
    if letter != b[i] { places.push(i) }
  }

  places
}

// Returns the fewest steps to each sequence that can be reached without leaving start's shape.
pub fn distances(shapes: Map<Text, Text>, start: Str) -> Map<Text, Int> {
  var reached = Map<Text, Int>()
  reached[start] = 0
  for steps in 1..shapes.size {
    before = reached.keys()
    for sequence, shape in shapes {
      is_beside = before.any(known => differences(known, sequence).size == 1)
      if is_beside and shape == shapes[start] and not reached.has(sequence) {
        reached[sequence] = steps
      }
    }
  }

  reached
}

fn mutant(sequence: Str, bead: Int) -> Text {
  "{sequence[..bead]}{if sequence[bead] == 'H' { "P" } else { "H" }}{sequence[bead + 1..]}"
}

// For each sequence, the fewest unstable sequences on the way to any goal, and then the fewest
// steps.
pub type Costs { shapes: Map<Text, Text>, goals: List<Text>, from: Map<Text, (Int, Int)> }

// Works back from the goals, until nothing improves.
pub fn costs_to(shapes: Map<Text, Text>, goals: List<Text>) -> Costs {
  var costs = Costs { shapes, goals, from: Map.of(goals, goal => (goal, (0, 0))) }
  loop {
    before = copy costs.from
    for next, _ in before {
      cost = costs.by_way_of(next)
      for bead in 0..next.size {
        edit known = costs.from.get_or_insert(mutant(next, bead), cost)
        if cost < known { known = cost }
      }
    }

    if costs.from == before { return costs }
  }
}

// The cost of a path whose first step is to `next`.
fn Costs.by_way_of(self, next: Str) -> (Int, Int) {
  (unstable, steps) = @from[next]
  (unstable + if @goals.has(next) or @shapes.has(next) { 0 } else { 1 }, steps + 1)
}

// Returns the best path's count of unstable sequences, and all its sequences. Each step changes the
// lowest-numbered bead that costs nothing extra.
pub fn Costs.best_path(self, start: Str) -> (Int, List<Text>) {
  var path: List<Text> = [start]
  for step in 0..@from[start].1 {
    mutants = List.filled_by(start.size, bead => mutant(path[step], bead))
    path.push(mutants.filter(next => @by_way_of(next) == @from[path[step]])[0])
  }

  (@from[start].0, path)
}
