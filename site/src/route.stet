// Finds the child's way over the course, by a breadth-first search of its squares.
import ./course { Course, Foot, are_linked, is_open }
import ./grid { Cell, is_on_grid }
import ./marker { Marker, is_within_reach }

// A square that she stands on, and the foot that she stands on it with.
pub data Step { cell: Cell, foot: Foot }

// A route begins with the square that she's standing on.
pub spec fn is_legal(course: Course, start: Cell, route: [Step]) -> Bool {
  route.size > 0
    and route[0].cell == start
    and (every step in route { is_open(course, step.cell) })
    and (every step in route { course.squares.get(step.cell) == step.foot })
    and (every i in 1..route.size { are_linked(course, route[i - 1].cell, route[i].cell) })
}

pub spec fn leads_to(course: Course, start: Cell, route: [Step], marker: Marker) -> Bool {
  is_legal(course, start, route) and is_within_reach(marker, route[route.size - 1].cell)
}

// Whether some legal route ends on this square.
pub spec fn can_get_to(course: Course, start: Cell, end: Cell) -> Bool {
  opaque

  any route: List<Step> {
    is_legal(course, start, route) and route[route.size - 1].cell == end
  }
}

// Whether no legal route gets as far as this row.
pub spec fn is_closed(course: Course, start: Cell, row: Int) -> Bool {
  every end: Cell {
    if can_get_to(course, start, end) { end.row < row }
  }
}

// Returns a route with the fewest hops that ends beside the marker.
pub fn find_route(course: Course, start: Cell, marker: Marker) -> List<Step>? {
  proved require is_open(course, start)
  claim if result is some(route) { leads_to(course, start, route, marker) }
  claim if result is none {
    every route: List<Step> { not leads_to(course, start, route, marker) }
  }

  came_from = explore(course, start, marker)
  for cell, _ in came_from {
    if marker.is_beside(cell) { return trace_back(course, start, came_from, cell) }
  }

  prove every route: List<Step> {
    if is_legal(course, start, route) { came_from.has(route[route.size - 1].cell) }
  } by {
    routes_stay_inside(course, start, came_from, route, route.size - 1)
  }

  none
}

// The squares that she could get to, including her own.
pub fn reachable_squares(course: Course, start: Cell) -> Set<Cell> {
  proved require is_on_grid(start)
  claim terminates
  claim never panics
  claim result.has(start)
  claim if is_open(course, start) {
    every cell in result { can_get_to(course, start, cell) }
  }

  claim every cell: Cell {
    if can_get_to(course, start, cell) { result.has(cell) }
  }

  came_from = explore(course, start, none)
  prove every route: List<Step> {
    if is_legal(course, start, route) { came_from.has(route[route.size - 1].cell) }
  } by {
    routes_stay_inside(course, start, came_from, route, route.size - 1)
  }

  prove every cell, _ in came_from {
    if is_open(course, start) { can_get_to(course, start, cell) }
  } by {
    prove is_legal(course, start, trace_back(course, start, came_from, cell))
  }

  Set.of(came_from.keys())
}

// Maps each square that she can get to, nearest first, to the one that she'd hop there from. It
// stops early once it's beside the goal, so that replaying a long run doesn't take long.
fn explore(course: Course, start: Cell, goal: Marker?) -> Map<Cell, Cell> {
  proved require is_on_grid(start)
  claim result.has(start) and has_only_legal_hops(course, start, result)
  claim (every cell, _ in result { is_explored(course, result, cell) })
    or (goal is some(marker) and any cell, _ in result { is_within_reach(marker, cell) })
  claim terminates

  var came_from = Map<Cell, Cell>(), waiting: List<Cell> = [start]
  came_from[start] = start
  while not waiting.is_empty() {
    invariant came_from.has(start) and has_only_legal_hops(course, start, came_from)
    invariant every cell in waiting { came_from.has(cell) }
    invariant every cell, _ in came_from {
      waiting.has(cell) or is_explored(course, came_from, cell)
    }

    invariant came_from.size <= course.squares.size + 1
    decreases course.squares.size + 1 - came_from.size + waiting.size

    from = waiting.remove(0)
    if goal is some(marker) and marker.is_beside(from) { return came_from }
    spec finished_count = came_from.size - waiting.size
    landings = hops_from(course, from)
    for i, to in landings {
      invariant came_from.has(start)
        and came_from.has(from)
        and has_only_legal_hops(course, start, came_from)
      invariant every cell in waiting { came_from.has(cell) }
      invariant came_from.size - waiting.size == finished_count
      invariant every cell in landings[..i] { came_from.has(cell) }
      invariant every cell, _ in came_from {
        cell == from or waiting.has(cell) or is_explored(course, came_from, cell)
      }

      if came_from.has(to) { continue }
      came_from[to] = from
      waiting.push(to)
    }

    proof pigeonhole(came_from.keys(), cell => cell, course.squares.keys() + [start])
  }

  came_from
}

// Each move is in lanes and then rows. Where two routes tie, she prefers an earlier move.
const moves = [
  (0, 1), (-1, 1), (1, 1), (-1, 0), (1, 0), (0, -1), (-1, -1), (1, -1),
  (0, 2), (-2, 2), (2, 2), (-2, 0), (2, 0), (0, -2), (-2, -2), (2, -2),
]

pub fn hops_from(course: Course, from: Cell) -> List<Cell> {
  proved require is_on_grid(from)
  claim never panics
  claim every to: Cell { result.has(to) == can_hop(course, from, to) }

  nearby = moves.map(((lanes, rows)) => from.shifted(lanes, rows))
  nearby.filter(to => course.links(from, to) and course.is_free(to))
}

fn trace_back(course: Course, start: Cell, came_from: Map<Cell, Cell>, end: Cell) -> List<Step> {
  proved require is_open(course, start)
    and came_from.has(end)
    and has_only_legal_hops(course, start, came_from)
  claim is_legal(course, start, result) and result[result.size - 1].cell == end
  claim terminates
  claim never panics

  var cell = end, route: List<Step> = [step_on(course, end)]
  while cell != start {
    invariant came_from.has(cell)
      and is_legal(course, cell, route)
      and route[route.size - 1].cell == end
    invariant route.size + found_at(came_from, cell) <= came_from.size
    decreases found_at(came_from, cell)

    cell = came_from.get(cell) else panic("the search never came to this square")
    route.insert(0, step_on(course, cell))
  }

  route
}

pub fn step_on(course: Course, cell: Cell) -> Step {
  Step { cell, foot: course.squares.get(cell) else panic("there's no square to step on") }
}

spec fn can_hop(course: Course, from: Cell, to: Cell) -> Bool {
  are_linked(course, from, to) and is_open(course, to)
}

// Each square was found after the one that she'd hop there from, so tracing back can't go in a
// loop.
spec fn has_only_legal_hops(course: Course, start: Cell, came_from: Map<Cell, Cell>) -> Bool {
  every to, from in came_from {
    to == start
      or (came_from.has(from)
        and can_hop(course, from, to)
        and found_at(came_from, from) < found_at(came_from, to))
  }
}

spec fn found_at(came_from: Map<Cell, Cell>, cell: Cell) -> Int { came_from.position(cell) else 0 }

spec fn is_explored(course: Course, came_from: Map<Cell, Cell>, from: Cell) -> Bool {
  every to: Cell {
    if can_hop(course, from, to) { came_from.has(to) }
  }
}

// Once no hop leads out of the squares that the search found, no route does either.
proof fn routes_stay_inside(
  course: Course,
  start: Cell,
  came_from: Map<Cell, Cell>,
  route: [Step],
  i: Int,
) {
  require is_legal(course, start, route) and 0 <= i < route.size
  require came_from.has(start)
    and every cell, _ in came_from { is_explored(course, came_from, cell) }
  claim came_from.has(route[i].cell)

  if i > 0 { routes_stay_inside(course, start, came_from, route, i - 1) }
}
