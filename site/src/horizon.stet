// The course never falls short of a toss, or of what the player can see. This has only claims,
// which tie the rows that a run draws to her arm's range and the camera's depth.
import ./camera { Camera }
import ./chalker { is_unbroken_to, joins_every_row }
import ./flight { Luck, launch, swayed, tosses_have_a_limit, within_range }
import ./grid { Cell, Point, square_size }
import ./marker { Kind, is_reached_from_nearby, is_within_reach }
import ./run { Run }

// This is for a view that's on any of the children, or on its way between two of them.
pub proof fn course_passes_the_horizon(run: Run, camera: Camera) {
  require any player in run.players { camera.focus <= (player.child.row + 1) * square_size }
  claim is_drawn_beyond(run, camera.farthest_y())

  joins_every_row(run.course, run.chalker.last_fork)
}

// This is for any toss that she can make, however it's aimed, timed or skids.
pub proof fn course_passes_every_toss(
  run: Run,
  kind: Kind,
  target: Point,
  seconds: F64,
  luck: Luck,
) {
  spec child = run.player().child
  spec tosses_made = run.player().tosses.size
  spec aim = swayed(kind, child, within_range(kind, child, target), tosses_made, seconds)
  spec marker = launch(kind, child, aim, luck).marker
  claim is_drawn_beyond(run, marker.center.y + kind.radius)

  // The page only shows new rows when a turn ends, so these have to last until she has hopped out.
  claim every stop: Cell {
    every camera: Camera {
      if is_within_reach(marker, stop) and camera.focus <= (stop.row + 1) * square_size {
        is_drawn_beyond(run, camera.farthest_y())
      }
    }
  }

  tosses_have_a_limit(kind, child, target, tosses_made, seconds, luck)
  is_reached_from_nearby(marker)
  joins_every_row(run.course, run.chalker.last_fork)
}

spec fn is_drawn_beyond(run: Run, y: Int) -> Bool {
  next_row = y.floor_div(square_size) + 1
  is_unbroken_to(run.course, next_row) and next_row <= run.last_row()
}
