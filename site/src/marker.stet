// The things that are tossed, and what they touch where they lie.
import ./grid { Cell, Point, Spot, is_in_cell, is_on_grid, is_on_line, line_width, square_size }

pub table Kind | label: Str   | radius: Int {
  beanbag      | "Beanbag"    | 90
  stone        | "Stone"      | 65
  cap          | "Bottle cap" | 48
}

// A marker is a disc that has come to rest.
pub data Marker { kind: Kind, center: Point }

pub spec fn covers(marker: Marker, spot: Spot) -> Bool {
  across = spot.x - marker.center.x
  along = spot.y - marker.center.y
  across * across + along * along <= marker.kind.radius * marker.kind.radius
}

// Whether any part of the marker is in this cell.
pub spec fn marks(marker: Marker, cell: Cell) -> Bool {
  opaque

  any spot: Spot { covers(marker, spot) and is_in_cell(spot, cell) }
}

pub spec fn crosses_line(marker: Marker, cell: Cell) -> Bool {
  opaque

  any spot: Spot { covers(marker, spot) and is_on_line(spot, cell) }
}

// Whether all of the marker is in this cell, and clear of where its line would be.
pub spec fn is_enclosed(marker: Marker, cell: Cell) -> Bool {
  opaque

  every spot: Spot {
    if covers(marker, spot) { is_in_cell(spot, cell) and not is_on_line(spot, cell) }
  }
}

// A child can bend down to a marker that touches any of the cells around her own.
pub spec fn is_within_reach(marker: Marker, cell: Cell) -> Bool {
  opaque

  x = marker.center.x.clamp((cell.lane - 1) * square_size, (cell.lane + 2) * square_size)
  y = marker.center.y.clamp((cell.row - 1) * square_size, (cell.row + 2) * square_size)
  covers(marker, Spot { x, y })
}

pub fn Marker.touches(self, cell: Cell) -> Bool {
  proved require is_on_grid(cell)
  claim never panics
  claim result == marks(self, cell)

  proof stays_in_its_box(self)

  // A search asks this of every marker for every square, and nearly all of them are rows away.
  near_edge = cell.row * square_size
  if not (near_edge - square_size < @center.y < near_edge + 2 * square_size) { return false }
  nearest = @nearest_in_box(cell.center(), square_size / 2)
  @reaches(nearest)
}

pub fn Marker.is_beside(self, cell: Cell) -> Bool {
  proved require is_on_grid(cell)
  claim never panics
  claim result == is_within_reach(self, cell)

  @reaches(@nearest_in_box(cell.center(), square_size / 2 + square_size))
}

fn Marker.nearest_in_box(self, middle: Point, half_side: Int) -> Point {
  Point {
    x: @center.x.clamp(middle.x - half_side, middle.x + half_side),
    y: @center.y.clamp(middle.y - half_side, middle.y + half_side),
  }
}

fn Marker.reaches(self, point: Point) -> Bool {
  proof covers_nearer(self, Spot { x: point.x, y: point.y })
  proof stays_in_its_box(self)

  // The square of a much longer distance could overflow.
  if not (point.x - square_size < @center.x < point.x + square_size) { return false }
  if not (point.y - square_size < @center.y < point.y + square_size) { return false }
  (across, along) = (point.x - @center.x, point.y - @center.y)
  across * across + along * along <= @kind.radius * @kind.radius
}

pub fn Marker.touches_line(self, cell: Cell) -> Bool {
  proved require is_on_grid(cell)
  claim never panics
  claim result == crosses_line(self, cell)

  // These are the nearest points of the square's four sides.
  middle = cell.center()
  inside = square_size / 2 - line_width
  Point { x, y } = @nearest_in_box(middle, square_size / 2)
  (left, right) = (min(x, middle.x - inside), max(x, middle.x + inside))
  (near, far) = (min(y, middle.y - inside), max(y, middle.y + inside))
  @reaches(Point { x: left, y })
    or @reaches(Point { x: right, y })
    or @reaches(Point { x, y: near })
    or @reaches(Point { x, y: far })
}

pub proof fn clears_cells_behind(marker: Marker, cell: Cell) {
  require marker.center.y - marker.kind.radius > (cell.row + 1) * square_size
  claim not marks(marker, cell)
}

pub proof fn is_reached_from_nearby(marker: Marker) {
  claim every cell: Cell {
    if is_within_reach(marker, cell) {
      (cell.row - 1) * square_size <= marker.center.y + marker.kind.radius
    }
  }
}

// A marker can't be partly in a square without crossing its line.
pub proof fn is_in_or_out(marker: Marker) {
  spec under = marker.center.cell()
  claim every cell: Cell {
    is_enclosed(marker, cell) == (cell == under and not crosses_line(marker, cell))
      and marks(marker, cell) == (cell == under or crosses_line(marker, cell))
  } by {
    is_in_or_out_of(marker, cell)
  }

  claim if is_enclosed(marker, under) {
    every cell: Cell { not crosses_line(marker, cell) }
  }
}

proof fn is_in_or_out_of(marker: Marker, cell: Cell) {
  spec is_centered = marker.center.cell() == cell
  claim is_enclosed(marker, cell) == (is_centered and not crosses_line(marker, cell))
  claim marks(marker, cell) == (is_centered or crosses_line(marker, cell))

  spec (x, y) = (marker.center.x, marker.center.y)
  spec (left, near) = (cell.lane * square_size, cell.row * square_size)
  spec (right, far) = (left + square_size, near + square_size)

  // From outside, the nearest spot of the square is on its line.
  covers_nearer(marker, Spot { x: x.clamp(left, right), y: y.clamp(near, far) })

  // From inside, the line is nearer than any spot that's beyond it.
  prove every spot: Spot {
    if is_centered and covers(marker, spot) and not is_in_cell(spot, cell) {
      crosses_line(marker, cell)
    }
  } by {
    covers_nearer(marker, Spot { x: spot.x.clamp(left, right), y: spot.y.clamp(near, far) })
  }
}

proof fn stays_in_its_box(marker: Marker) {
  spec (x, y, radius) = (marker.center.x, marker.center.y, marker.kind.radius)
  claim every spot: Spot {
    if covers(marker, spot) {
      (spot.x - x).abs() <= radius and (spot.y - y).abs() <= radius
    }
  }
}

// A marker that covers some spot also covers any that's nearer to its center.
proof fn covers_nearer(marker: Marker, near: Spot) {
  spec (x, y) = (marker.center.x, marker.center.y)
  claim every far: Spot {
    if (near.x - x).abs() <= (far.x - x).abs() and (near.y - y).abs() <= (far.y - y).abs() {
      if covers(marker, far) { covers(marker, near) }
    }
  } by {
    // The nearer spot's distance across the sidewalk has the smaller square.
    squares_keep_order(near.x - x, far.x - x)

    // The same goes for the distance along the sidewalk.
    squares_keep_order(near.y - y, far.y - y)
  }
}

proof fn squares_keep_order(small: Int, large: Int) {
  require small.abs() <= large.abs()
  claim small * small <= large * large
}
