// How much of the course a summary's map takes in.
import ./grid { square_size }
import ./players { Player }
import ./run { Run }

const fewest_rows = 24

// A map gets a second strip when it has more rows than this.
const most_rows_on_one_strip = 36

// A long run wraps onto several strips, as lines of text do. Their length is in millimeters.
pub data Sheet { strips: Int, strip_length: Int }

pub fn sheet_for(run: Run) -> Sheet {
  spec end = result.strips * result.strip_length

  // It has the whole of every square that a child has hopped on, and of the one that she's on now.
  claim every player in run.players {
    every step in player.trail() { (step.cell.row + 1) * square_size <= end }
  }

  claim every player in run.players { (player.child.row + 1) * square_size <= end }

  // It has every marker that stayed, with a square's length beyond it to draw it in.
  claim every toss in run.tosses {
    if toss.stays() { toss.marker.center.y + square_size <= end }
  }

  last_marker_row = run.course.markers.map(marker => marker.center.cell().row).max() else 0
  last_hop_row = run.players.map(player => farthest_row_of(player)).max() else 0
  rows = max(max(last_marker_row, last_hop_row) + 2, fewest_rows)

  // To keep the map's shape, its strips get longer as they get more. Two of them are twice as tall
  // as one, and so may each be twice as long, and hold four times the rows.
  strips = (F64(rows) / F64(most_rows_on_one_strip)).sqrt().ceil().to_int_clamped()
  Sheet { strips, strip_length: rows.ceil_div(strips) * square_size }
}

// A route can pass its marker, and then end there or double back.
fn farthest_row_of(player: Player) -> Int {
  claim result >= player.child.row and every step in player.trail() { result >= step.cell.row }

  max(player.trail().map(step => step.cell.row).max() else 0, player.child.row)
}
