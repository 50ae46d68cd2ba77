// Maps the sidewalk to the screen. The ground curves away like a barrel, which brings the horizon
// close and keeps distant squares big enough to aim at.
import ./grid { Cell, Point, lane_count, square_size }

// Millimeters from the camera's focus to the horizon.
const horizon_distance = 7500
const depth = F64(horizon_distance)

// The size of a thing on the horizon, as a share of its size at the focus.
const far_size = 0.27

const middle_x = lane_count * square_size / 2

pub data Pixel { x: F64, y: F64 }

// The pixel as an SVG path or transform takes it.
pub fn Pixel.pair(self) -> Text { "{@x.to_fixed(1)} {@y.to_fixed(1)}" }

// The width and height are the window's, and the focus is how far along the child is.
pub data Camera { width: F64, height: F64, focus: Int }

// In an upright window, the panels go above and below the course, and so need room there.
fn Camera.is_upright(self) -> Bool { @height >= @width }

pub fn Camera.horizon(self) -> F64 {
  @height * (if @is_upright() { 0.32 } else { 0.26 })
}

pub fn Camera.farthest_y(self) -> Int { @focus + horizon_distance }

pub fn Camera.nearest_y(self) -> Int { @point_at(Pixel { x: 0.0, y: @height }).y }

pub fn Camera.shows(self, point: Point) -> Bool {
  @nearest_y() - square_size < point.y < @farthest_y()
}

// Pixels from the horizon down to the focus.
fn Camera.drop(self) -> F64 {
  below_focus = if @is_upright() { min(160.0, @height * 0.3) } else { @height * 0.13 }
  @height - below_focus - @horizon()
}

// The pixels of width that the panels leave for the course. layout.css keeps them within this, and
// lets larger text widen them only where `scale` leaves the course narrower.
fn Camera.clear_width(self) -> F64 {
  if @is_upright() { @width } else { @width - 2.0 * min(250.0, 0.28 * @width) }
}

// This is 1 at the focus and 0 on the horizon, and is negative beyond that.
fn Camera.nearness(self, y: Int) -> F64 { 1.0 - F64(y - @focus) / depth }

// Pixels to a millimeter across the sidewalk, or up from it.
pub fn Camera.scale(self, y: Int) -> F64 {
  at_focus = min(@clear_width() / 2700.0, @drop() / 1900.0)
  at_focus * (far_size + (1.0 - far_size) * max(@nearness(y), 0.0).powi(2))
}

// Pixels to a millimeter along the sidewalk.
fn Camera.depth_scale(self, y: Int) -> F64 { 2.0 * @drop() * max(@nearness(y), 0.0) / depth }

// A point beyond the horizon sinks behind it.
pub fn Camera.pixel(self, point: Point) -> Pixel {
  Pixel {
    x: @width / 2.0 + F64(point.x - middle_x) * @scale(point.y),
    y: @horizon() + @drop() * @nearness(point.y).powi(2),
  }
}

// The point of the ground that's under a pixel. The sky counts as the horizon.
pub fn Camera.point_at(self, pixel: Pixel) -> Point {
  nearness = (max(pixel.y - @horizon(), 0.0) / @drop()).sqrt()
  y = @focus + ((1.0 - nearness) * depth).round().to_int_clamped()
  Point { x: middle_x + ((pixel.x - @width / 2.0) / @scale(y)).round().to_int_clamped(), y }
}

// A path around a rectangle of ground, which is cut off at the horizon.
pub fn Camera.patch(self, left: Int, near: Int, right: Int, far: Int) -> Text {
  corners = [(left, near), (right, near), (right, far), (left, far)]
  pairs = corners.map(((x, y)) => @pixel(Point { x, y: min(y, @farthest_y()) }).pair())
  "M {pairs.join(" L ")} Z"
}

pub fn Camera.cell_patch(self, cell: Cell, inset: Int = 0) -> Text {
  (middle, half) = (cell.center(), square_size / 2 - inset)
  @patch(middle.x - half, middle.y - half, middle.x + half, middle.y + half)
}

// A transform for a drawing, in millimeters, that stands upright at this point.
pub fn Camera.standing_at(self, point: Point) -> Text {
  "translate({@pixel(point).pair()}) scale({@scale(point.y).to_fixed(4)})"
}

// A transform for a drawing, in millimeters, that lies flat around this point.
pub fn Camera.lying_at(self, point: Point) -> Text {
  pixel = @pixel(point)
  slant = @pixel(Point { ..point, y: point.y - 1 }).x - pixel.x
  (across, along) = (@scale(point.y), @depth_scale(point.y))
  "translate({pixel.pair()}) matrix({across.to_fixed(4)} 0 {slant.to_fixed(4)} {along.to_fixed(4)} 0 0)"
}
