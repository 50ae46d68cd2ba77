// Draws a whole run from above, with the start on the left.
import ./grid { Cell, Point, lane_count, square_size }
import ./marker_art { MarkerArt }
import ./motion { own_spot }
import ./run { Run }

const fewest_rows = 24
const margin = 650

// A long run wraps onto several strips, as lines of text do.
pub view Journey(run: Run) {
  live last_marker_row = run.course.markers.map(marker => marker.center.cell().row).max() else 0
  live rows = max(@last_marker_row + 2, fewest_rows)
  live strips = (F64(@rows) / 36.0).sqrt().ceil().to_int_clamped()
  live strip_length = @rows.ceil_div(@strips) * square_size

  <div
    class="journey"
    role="img"
    aria-label={
      if run.is_match() {
        "A map of each child's hops and the markers"
      } else {
        "A map of her hops and your markers"
      }
    }
  >
    for strip in 0..@strips {
      height = lane_count * square_size + 2 * margin
      <svg viewBox="{strip * @strip_length} {-margin} {@strip_length} {height}">
        <Plan run={run}/>
      </svg>
    }
  </div>
}

view Plan(run: Run) {
  for cell, foot in run.course.squares key (cell.lane, cell.row) {
    <path class={foot.name} d="M {on_map(cell.center())} m -220 -220 h 440 v 440 h -440 Z"/>
  }
  if not run.is_match() { <polyline points={trail(run, 0)}/> }
  for i, toss in run.tosses key i {
    if not toss.stays() { continue }
    <g transform="translate({on_map(toss.marker.center)}) scale(4)">
      if toss.is_miss() { <circle class="missed" r="85"/> }
      <MarkerArt kind={toss.marker.kind}/>
    </g>
  }
  if run.is_match() {
    for seat, player in run.players key seat {
      <g class="trail" style.--paint={player.friend.color.paint}>
        <polyline points={trail(run, seat)}/>
        <circle r="130" transform="translate({on_map(spot(run, seat, player.child))})"/>
      </g>
    }
  }
}

fn trail(run: Run, seat: Int) -> Text {
  run.players[seat].trail().map(step => on_map(spot(run, seat, step.cell))).join(" ")
}

// Trails that use the same squares run side by side.
fn spot(run: Run, seat: Int, cell: Cell) -> Point {
  own_spot(cell.center(), seat, run.players.size)
}

fn on_map(point: Point) -> Text { "{point.y},{point.x}" }
