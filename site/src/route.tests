import ./testing/sketch { Tile, at, sketch, stone_on, tiled }

// The route from the bottom left to a stone that's tossed on a cell, as "lane,row foot" for each
// step.
fn route_to(lines: [Str], lane: Int, row: Int) -> Text? {
  var course = sketch(lines)
  course.markers.push(stone_on(lane, row))
  route = try find_route(course, at(0, 0), stone_on(lane, row))
  route.map(step => "{step.cell.lane},{step.cell.row} {step.foot.name}").join("; ")
}

test "she stops on the square before the marker" {
  expect route_to(["B", "L", "L", "B"], 0, 3) == "0,0 both; 0,1 left; 0,2 left"
}

test "she needn't hop to a marker at her feet" { expect route_to(["L", "B"], 0, 1) == "0,0 both" }

test "she goes around a marker, and can't go through one" {
  expect route_to(["B.", "R.", "xR", "B."], 0, 3) == "0,0 both; 1,1 right; 0,2 right"
  expect route_to(["B.", "R.", "x.", "B."], 0, 3) is none
}

test "she leaps a marker between two squares for both feet" {
  expect route_to(["L", "B", "x", "B"], 0, 3) == "0,0 both; 0,2 both"
}

test "a swap of feet closes a branch" { expect route_to(["B", "R", "L", "B"], 0, 3) is none }

test "she turns back if that's the only way" {
  lines = ["...B", "x..R", "L..R", "L..R", ".BB."]
  route = find_route(sketch(lines), at(0, 2), stone_on(3, 4)) else panic("no route")
  expect route.map(step => step.cell.row) == [2, 1, 0, 0, 1, 2, 3]
}

// A slow model, which counts the hops to each square by trying every pair until nothing improves.
fn hop_counts(course: Course, start: Cell) -> Map<Cell, Int> {
  var counts = Map<Cell, Int>()
  counts[start] = 0
  for hops in 0..course.squares.size {
    for from, _ in course.squares {
      if counts.get(from) != hops { continue }
      for to, _ in course.squares {
        if not counts.has(to) and course.links(from, to) and course.is_free(to) {
          counts[to] = hops + 1
        }
      }
    }
  }

  counts
}

test "a route has the fewest hops, and the reachable squares match a slow model" (
  tiles: [Tile; 24],
  goal: u8,
) {
  var course = tiled(tiles)
  marker = stone_on(goal % 4, 1 + goal / 4 % 6)
  course.markers.push(marker)
  counts = hop_counts(course, at(0, 0))
  fewest =
    counts.keys().filter(cell => marker.is_beside(cell)).filter_map(cell => counts.get(cell)).min()
  expect find_route(course, at(0, 0), marker).map(route => route.size - 1) == fewest
  expect reachable_squares(course, at(0, 0)) == Set.of(counts.keys())
}
