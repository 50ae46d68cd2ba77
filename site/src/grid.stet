// The sidewalk's grid. Lengths are whole millimeters, so that a close call has one exact answer.

pub const lane_count = 5
pub const middle_lane = 2
pub const square_size = 500

// A square's chalk line runs around the inside of its cell.
pub const line_width = 26

// x runs across the sidewalk from the left of lane 0, and y runs toward the horizon.
pub data Point { x: Int, y: Int }

// A place on the grid, which may or may not have a square chalked on it.
pub data Cell { lane: Int, row: Int }

pub fn Cell.center(self) -> Point {
  // Half a square either way from it is still in the cell.
  spec half = square_size / 2
  claim is_in_cell(Spot { x: result.x - half, y: result.y - half }, self)
  claim is_in_cell(Spot { x: result.x + half, y: result.y + half }, self)

  Point { x: @lane * square_size + square_size / 2, y: @row * square_size + square_size / 2 }
}

pub fn Cell.shifted(self, lanes: Int, rows: Int) -> Cell {
  Cell { lane: @lane + lanes, row: @row + rows }
}

pub fn Point.cell(self) -> Cell {
  claim is_in_cell(Spot { x: @x, y: @y }, result)

  Cell { lane: @x.floor_div(square_size), row: @y.floor_div(square_size) }
}

// The point that's this share of the way to the other one.
pub fn Point.toward(self, other: Point, share: F64) -> Point {
  Point {
    x: @x + (F64(other.x - @x) * share).to_int_clamped(),
    y: @y + (F64(other.y - @y) * share).to_int_clamped(),
  }
}

// A course that went this far would have more squares than a Map can hold. So this limits no run,
// and shows that no square's place can overflow.
pub const last_possible_row = 1_000_000_000_000

// The page draws these cells, from the start onward, and no others.
pub spec fn is_on_grid(cell: Cell) -> Bool {
  0 <= cell.lane < lane_count and 0 <= cell.row <= last_possible_row
}

// A point that a claim speaks of. Its numbers have no limit, so they can't overflow.
pub spec data Spot { x: Int, y: Int }

// A cell includes its edges.
pub spec fn is_in_cell(spot: Spot, cell: Cell) -> Bool {
  cell.lane * square_size <= spot.x <= (cell.lane + 1) * square_size
    and cell.row * square_size <= spot.y <= (cell.row + 1) * square_size
}

// Whether the spot would be chalk, if this cell had a square.
pub spec fn is_on_line(spot: Spot, cell: Cell) -> Bool {
  across = spot.x - cell.lane * square_size
  along = spot.y - cell.row * square_size
  far_line = square_size - line_width
  is_in_cell(spot, cell) and not (line_width < across < far_line and line_width < along < far_line)
}
