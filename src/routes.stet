// Traces the paths of mutations that leave a stable sequence's shape unchanged. A path is called a
// route here, since a Path names a file.
import ./folds { Catalog }
import ./scoring { shape_of, wins_alone }
import ./sequences { Sequence, differ_only_at }

// Step i turns sequences[i] into sequences[i + 1], by changing the bead that changes[i] names.
pub type Route { pub readonly sequences: List<Sequence>, pub readonly changes: List<Int> }
  claim @sequences.size == @changes.size + 1
  // Each step changes exactly one bead.
  claim every i, bead in @changes { differ_only_at(@sequences[i], @sequences[i + 1], bead) }

pub fn Route.at(start: Sequence) -> Route { Route { sequences: [start], changes: [] } }

pub fn Route.end(self) -> read Sequence {
  // The claims about routes call this too, so they'd share any slip in it.
  claim result == @sequences[@sequences.size - 1]

  @sequences[@changes.size]
}

pub fn Route.extended(self, bead: Int) -> Route {
  Route { sequences: @sequences + [@end().mutated(bead)], changes: @changes + [bead] }
}

// The route begins at `start`, and each of its sequences has `shape` as its only best fold.
pub spec fn keeps_shape(catalog: Catalog, route: Route, start: Sequence, shape: Int) -> Bool {
  route.sequences[0] == start and every sequence in route.sequences {
    sequence.beads.size == catalog.length and wins_alone(catalog, sequence, shape)
  }
}

// One of the routes gets to `goal` in no more than this many steps.
pub spec fn reaches(routes: [Route], goal: Sequence, steps: Int) -> Bool {
  any route in routes { route.end() == goal and route.changes.size <= steps }
}

pub spec fn end_apart(routes: [Route]) -> Bool { routes.all_distinct(route => route.end()) }

// Wherever changing this bead of the route's end keeps the shape, the routes get there in one more
// step, or sooner.
spec fn has_tried(catalog: Catalog, shape: Int, routes: [Route], route: Route, bead: Int) -> Bool {
  every mutant: Sequence {
    if differ_only_at(route.end(), mutant, bead) and wins_alone(catalog, mutant, shape) {
      reaches(routes, mutant, route.changes.size + 1)
    }
  }
}

// A shape, and a shortest route to each sequence that can be reached without leaving it. The
// routes are nearest first, so the first has no steps.
pub data Network { shape: Int, routes: List<Route> }

// Returns none if the sequence isn't stable, since it then has no shape to keep.
pub fn explore(catalog: Catalog, start: Sequence) -> Network? {
  require start.beads.size == catalog.length

  claim result?.shape == shape_of(catalog, start)
  claim if result is some(network) {
    every route in network.routes { keeps_shape(catalog, route, start, network.shape) }
  }

  // No other route that keeps the shape gets anywhere new, or anywhere sooner.
  claim if result is some(network) {
    every other: Route {
      if keeps_shape(catalog, other, start, network.shape) {
        reaches(network.routes, other.end(), other.changes.size)
      }
    }
  }

  // Each sequence has just one route, so the one that's shown is that shortest one.
  claim if result is some(network) { end_apart(network.routes) }

  // The first route has no steps, so a tree of the routes can grow from it.
  claim if result is some(network) {
    network.routes.size >= 1 and network.routes[0].changes.is_empty()
  }

  shape = try shape_of(catalog, start)
  var routes: List<Route> = [Route.at(start)]
  var next = 0
  while next < routes.size {
    invariant every route in routes { keeps_shape(catalog, route, start, shape) }

    // The search is breadth first, so the routes are in order of length.
    invariant every j in 0..routes.size {
      every i in 0..j { routes[i].changes.size <= routes[j].changes.size }
    }

    // So whatever it has already found, a step from the next route wouldn't reach any sooner.
    invariant next == routes.size
      or every route in routes { route.changes.size <= routes[next].changes.size + 1 }
    invariant every done in 0..next {
      every bead in 0..catalog.length { has_tried(catalog, shape, routes, routes[done], bead) }
    }

    routes.extend(branch_out(catalog, shape, routes, routes[next]))
    next += 1
  }

  prove every other: Route {
    if keeps_shape(catalog, other, start, shape) {
      reaches(routes, other.end(), other.changes.size)
    }
  } by {
    keeps_up(catalog, shape, routes, other, other.changes.size)
  }

  Network { shape, routes }
}

// Returns the routes that add a step to `route`, keep the shape, and end somewhere new.
fn branch_out(catalog: Catalog, shape: Int, known: [Route], route: Route) -> List<Route> {
  proved require keeps_shape(catalog, route, route.sequences[0], shape)
  proved require every other in known { other.changes.size <= route.changes.size + 1 }
  proved require end_apart(known)

  claim end_apart(known + result)
  claim every longer in result {
    keeps_shape(catalog, longer, route.sequences[0], shape)
      and longer.changes.size == route.changes.size + 1
  }

  claim every bead in 0..catalog.length { has_tried(catalog, shape, known + result, route, bead) }

  var branches = List<Route>()
  for bead in 0..catalog.length {
    // Each branch changes a different bead, so none ends where the next one will.
    invariant every longer in branches { longer.end().beads[bead..] == route.end().beads[bead..] }

    longer = route.extended(bead)
    prove every mutant: Sequence {
      if differ_only_at(route.end(), mutant, bead) { mutant == longer.end() }
    }

    is_known = known.any(other => other.end() == longer.end())
    if not is_known and shape_of(catalog, longer.end()) == shape { branches.push(longer) }
  }

  branches
}

// Once every change has been tried, the routes keep up with any other route, step by step.
proof fn keeps_up(catalog: Catalog, shape: Int, routes: [Route], other: Route, steps: Int) {
  require 0 <= steps <= other.changes.size
  require keeps_shape(catalog, other, other.sequences[0], shape)
    and reaches(routes, other.sequences[0], 0)
  require every route in routes {
    every bead in 0..catalog.length { has_tried(catalog, shape, routes, route, bead) }
  }

  claim reaches(routes, other.sequences[steps], steps)

  if steps > 0 { keeps_up(catalog, shape, routes, other, steps - 1) }
}

pub fn Network.route_to(self, goal: Sequence) -> read Route? {
  claim if result is some(route) { @routes.has(route) and route.end() == goal }
  claim (result is none) == every route in @routes { route.end() != goal }

  @routes.first_where(route => route.end() == goal)
}
