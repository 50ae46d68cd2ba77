// Helpers with which tests draw a small course.
import ../course { Course, Foot }
import ../grid { Cell, Point }
import ../marker { Marker }

// The last line is row 0. L, R and B are squares for the left foot, the right foot and both, and an
// x is a square for both feet that has a stone on it.
pub fn sketch(lines: [Str]) -> Course {
  var course = Course()
  for row, line in lines.reversed() {
    for lane, letter in line.bytes {
      cell = Cell { lane, row }
      match letter {
        'L' => course.chalk(cell, :left)
        'R' => course.chalk(cell, :right)
        'B' | 'x' => course.chalk(cell, :both)
        else => continue
      }

      if letter == 'x' { course.markers.push(stone_on(lane, row)) }
    }
  }

  course
}

pub fn at(lane: Int, row: Int) -> Cell { Cell { lane, row } }

pub fn stone_on(lane: Int, row: Int) -> Marker {
  Marker { kind: :stone, center: at(lane, row).center() }
}

pub fn stone_at(x: Int, y: Int) -> Marker { Marker { kind: :stone, center: Point { x, y } } }

pub fn beanbag_at(x: Int, y: Int) -> Marker { Marker { kind: :beanbag, center: Point { x, y } } }

pub type Tile = bare | left | right | both | marked

// A course that's four tiles wide. The first is always a free square for her to stand on.
pub fn tiled(tiles: [Tile]) -> Course {
  var course = sketch(["B"])
  for i in 1..tiles.size {
    cell = at(i % 4, i / 4)
    if tiles[i] == :bare { continue }
    course.chalk(cell, Foot.from_name(tiles[i].name) else :both)
    if tiles[i] == :marked { course.markers.push(stone_on(cell.lane, cell.row)) }
  }

  course
}
