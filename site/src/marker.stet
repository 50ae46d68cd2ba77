// The things that are tossed, and what they touch where they lie.
import ./grid { Cell, Point, Spot, is_in_cell, is_on_line, line_width, square_size }

pub table Kind | label: Str   | radius: Int {
  beanbag      | "Beanbag"    | 90
  stone        | "Stone"      | 65
  cap          | "Bottle cap" | 48
}

// A marker is a disc that has come to rest.
pub data Marker { kind: Kind, center: Point }

pub spec fn covers(marker: Marker, spot: Spot) -> Bool {
  across = spot.x - marker.center.x
  along = spot.y - marker.center.y
  across * across + along * along <= marker.kind.radius * marker.kind.radius
}

// Whether any part of the marker is in this cell.
pub fn Marker.touches(self, cell: Cell) -> Bool {
  claim result == any spot: Spot { covers(self, spot) and is_in_cell(spot, cell) }

  nearest = @nearest_in_box(cell.center(), square_size / 2)
  prove is_in_cell(Spot { x: nearest.x, y: nearest.y }, cell)
  @reaches(nearest)
}

// A child can bend down to a marker that touches any of the cells around her own.
pub fn Marker.is_beside(self, cell: Cell) -> Bool {
  @reaches(@nearest_in_box(cell.center(), square_size / 2 + square_size))
}

fn Marker.nearest_in_box(self, middle: Point, half_side: Int) -> Point {
  Point {
    x: @center.x.clamp(middle.x - half_side, middle.x + half_side),
    y: @center.y.clamp(middle.y - half_side, middle.y + half_side),
  }
}

fn Marker.reaches(self, point: Point) -> Bool {
  (across, along) = (point.x - @center.x, point.y - @center.y)
  across * across + along * along <= @kind.radius * @kind.radius
}

// Whether the whole marker is inside the lines of the cell that it's in.
pub fn Marker.is_inside_lines(self) -> Bool {
  claim result == every spot: Spot {
    every cell: Cell { not (covers(self, spot) and is_on_line(spot, cell)) }
  }

  proof extent_of(self)
  home = @center.cell()
  middle = home.center()
  inside = square_size / 2 - line_width
  room = inside - @kind.radius

  // If the marker has run out of room on some side, it covers that line's nearest spot.
  spec (x, y) = (@center.x, @center.y)
  spec left = Spot { x: min(x, middle.x - inside), y }
  spec right = Spot { x: max(x, middle.x + inside), y }
  spec near = Spot { x, y: min(y, middle.y - inside) }
  spec far = Spot { x, y: max(y, middle.y + inside) }
  prove if middle.x - x >= room { covers(self, left) and is_on_line(left, home) }
  prove if x - middle.x >= room { covers(self, right) and is_on_line(right, home) }
  prove if middle.y - y >= room { covers(self, near) and is_on_line(near, home) }
  prove if y - middle.y >= room { covers(self, far) and is_on_line(far, home) }

  (@center.x - middle.x).abs() < room and (@center.y - middle.y).abs() < room
}

// A marker reaches just as far as its radius in each direction.
proof fn extent_of(marker: Marker) {
  spec (x, y, radius) = (marker.center.x, marker.center.y, marker.kind.radius)
  claim every spot: Spot {
    if covers(marker, spot) {
      (spot.x - x).abs() <= radius and (spot.y - y).abs() <= radius
    }
  }

  claim covers(marker, Spot { x: x - radius, y }) and covers(marker, Spot { x: x + radius, y })
  claim covers(marker, Spot { x, y: y - radius }) and covers(marker, Spot { x, y: y + radius })
}
