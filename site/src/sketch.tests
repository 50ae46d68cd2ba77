// Helpers with which tests draw a small course.
import ./course { Course }
import ./grid { Cell, Point }
import ./marker { Marker }

// The last line is row 0. L, R and B are squares for the left foot, the right foot and both, and an
// x is a square for both feet that has a stone on it.
pub fn sketch(lines: [Str]) -> Course {
  var course = Course()
  for row, line in lines.reversed() {
    for lane, letter in line.bytes {
      cell = Cell { lane, row }
      match letter {
        'L' => course.chalk(cell, :left)
        'R' => course.chalk(cell, :right)
        'B' | 'x' => course.chalk(cell, :both)
        else => continue
      }

      if letter == 'x' { course.markers.push(stone_on(lane, row)) }
    }
  }

  course
}

pub fn at(lane: Int, row: Int) -> Cell { Cell { lane, row } }

pub fn stone_on(lane: Int, row: Int) -> Marker {
  Marker { kind: :stone, center: at(lane, row).center() }
}

pub fn stone_at(x: Int, y: Int) -> Marker { Marker { kind: :stone, center: Point { x, y } } }
