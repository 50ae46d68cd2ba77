// Draws a whole run from above, with the start on the left.
import ./grid { Cell, Point, lane_count, square_size }
import ./map_sheet { sheet_for }
import ./marker_art { MarkerArt }
import ./motion { own_spot }
import ./run { Run }

const margin = 650

pub view Journey(run: Run) {
  live sheet = sheet_for(run)

  <div
    class="journey"
    role="img"
    aria-label={
      if run.is_match() {
        "A map of each child's hops and the markers"
      } else {
        "A map of her hops and your markers"
      }
    }
  >
    for strip in 0..@sheet.strips {
      height = lane_count * square_size + 2 * margin
      <svg viewBox="{strip * @sheet.strip_length} {-margin} {@sheet.strip_length} {height}">
        <Plan run={run}/>
      </svg>
    }
  </div>
}

view Plan(run: Run) {
  for cell, foot in run.course.squares key (cell.lane, cell.row) {
    <path class={foot.name} d="M {on_map(cell.center())} m -220 -220 h 440 v 440 h -440 Z"/>
  }
  if not run.is_match() { <polyline points={trail(run, 0)}/> }
  for i, toss in run.tosses key i {
    if not toss.stays() { continue }
    <g transform="translate({on_map(toss.marker.center)}) scale(4)">
      if toss.is_miss() { <circle class="missed" r="85"/> }
      <MarkerArt kind={toss.marker.kind}/>
    </g>
  }
  if run.is_match() {
    for seat, player in run.players key seat {
      <g class="trail" style.--paint={player.friend.color.paint}>
        <polyline points={trail(run, seat)}/>
        <circle r="130" transform="translate({on_map(spot(run, seat, player.child))})"/>
      </g>
    }
  }
}

fn trail(run: Run, seat: Int) -> Text {
  run.players[seat].trail().map(step => on_map(spot(run, seat, step.cell))).join(" ")
}

// Trails that use the same squares run side by side.
fn spot(run: Run, seat: Int, cell: Cell) -> Point {
  own_spot(cell.center(), seat, run.players.size)
}

fn on_map(point: Point) -> Text { "{point.y},{point.x}" }
