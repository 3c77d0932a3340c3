// Traces the paths of mutations that leave a stable sequence's shape unchanged. A path is called a
// route here, since a Path names a file.
import ./folds { Catalog }
import ./scoring { shape_of, wins_alone }
import ./sequences { Sequence, differ_only_at }

// Step i turns sequences[i] into sequences[i + 1], by changing the bead that changes[i] names.
pub type Route { pub readonly sequences: List<Sequence>, pub readonly changes: List<Int> }
  claim @sequences.size == @changes.size + 1
  // Each step changes exactly one bead.
  claim every i, bead in @changes { differ_only_at(@sequences[i], @sequences[i + 1], bead) }

pub fn Route.end(self) -> read Sequence { @sequences[@changes.size] }

fn Route.extended(self, bead: Int) -> Route {
  Route { sequences: @sequences + [@end().mutated(bead)], changes: @changes + [bead] }
}

// The route begins at `start`, and each of its sequences has `shape` as its only best fold.
pub spec fn keeps_shape(catalog: Catalog, route: Route, start: Sequence, shape: Int) -> Bool {
  route.sequences[0] == start and every sequence in route.sequences {
    sequence.beads.size == catalog.length and wins_alone(catalog, sequence, shape)
  }
}

// A shape, and a shortest route to each sequence that can be reached without leaving it. The
// routes are nearest first, so the first has no steps.
pub data Network { shape: Int, routes: List<Route> }

// Returns none if the sequence isn't stable, since it then has no shape to keep.
pub fn explore(catalog: Catalog, start: Sequence) -> Network? {
  require start.beads.size == catalog.length

  claim if result is some(network) {
    every route in network.routes { keeps_shape(catalog, route, start, network.shape) }
  }

  shape = try shape_of(catalog, start)
  var routes: List<Route> = [Route { sequences: [start], changes: [] }]
  var next = 0
  while next < routes.size {
    invariant every route in routes { keeps_shape(catalog, route, start, shape) }

    for bead in 0..catalog.length {
      invariant every route in routes { keeps_shape(catalog, route, start, shape) }

      longer = routes[next].extended(bead)
      is_known = routes.any(route => route.end() == longer.end())
      if not is_known and shape_of(catalog, longer.end()) == shape { routes.push(longer) }
    }

    next += 1
  }

  Network { shape, routes }
}

pub fn Network.route_to(self, goal: Sequence) -> read Route? {
  claim if result is some(route) { @routes.has(route) and route.end() == goal }
  claim (result is none) == every route in @routes { route.end() != goal }

  @routes.first_where(route => route.end() == goal)
}
