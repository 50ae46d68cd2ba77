// Draws the chalk squares.
import ./camera { Camera }
import ./course { Course, Foot }
import ./grid { Cell, lane_count, line_width, square_size }

// A square is cut off if it has no marker, but she can't get to it.
type Access = reachable | cut_off | marked

pub view Squares(camera: Camera, course: Course, reachable: Set<Cell>) {
  live first_row = camera.nearest_y().floor_div(square_size)
  live last_row = camera.farthest_y().floor_div(square_size)

  for row in @first_row..=@last_row {
    for lane in 0..lane_count {
      cell = Cell { lane, row }
      foot = course.squares.get(cell) else continue
      <Square camera={camera} cell={cell} foot={foot} access={access(course, reachable, cell)}/>
    }
  }
}

fn access(course: Course, reachable: Set<Cell>, cell: Cell) -> Access {
  if reachable.has(cell) { :reachable } else if course.is_free(cell) { :cut_off } else { :marked }
}

view Square(camera: Camera, cell: Cell, foot: Foot, access: Access) {
  // The line is drawn just where the rules say that the chalk is.
  live inside = camera.cell_patch(cell, inset: line_width)

  <g class="square {foot.name} {access.name}" data-cell="{cell.lane},{cell.row}">
    <path class="tint" d={@inside}/>
    <path class="line" d="{camera.cell_patch(cell)} {@inside}"/>
    <g transform={camera.lying_at(cell.center())}>
      if access == :marked {
        <path class="letter" d="M -165 -165 L 165 165 M 165 -165 L -165 165"/>
      } else {
        <Footprints foot={foot}/>
      }
    </g>
  </g>
}

pub view FreshChalk(camera: Camera, cell: Cell) {
  <path class="fresh" d={camera.cell_patch(cell)}/>
}

// A square by itself, for the rules to show.
pub view Swatch(foot: Foot) {
  <svg class={foot.name} viewBox="-250 -250 500 500">
    <path class="letter" d="M -232 -232 H 232 V 232 H -232 Z"/>
    <Footprints foot={foot}/>
  </svg>
}

// The letters are for anyone who can't tell the colors apart.
view Footprints(foot: Foot) {
  match foot {
    :left => {
      <Shoe transform="translate(-90 0)"/>
      <path class="letter" d="M 48 -95 L 44 92 L 142 88"/>
    }
    :right => {
      <Shoe transform="translate(95 0) scale(-1 1)"/>
      <path class="letter" d="M -140 95 L -137 -92 C -10 -110 -10 10 -132 4 L -42 95"/>
    }
    :both => {
      <Shoe transform="translate(-75 0)"/>
      <Shoe transform="translate(75 0) scale(-1 1)"/>
    }
  }
}

view Shoe(transform: Str) {
  <path
    class="print"
    transform={transform}
    d="M 12 -145 C 58 -140 56 -50 32 34 L -36 38 C -66 -50 -48 -148 12 -145 Z M -34 62 L 32 58 C 50 165 -40 170 -34 62 Z"
  />
}
