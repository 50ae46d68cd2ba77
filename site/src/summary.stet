// What's shown when a run ends: the score, and a map of the whole journey.
import ./best
import ./game
import ./grid { Point, lane_count, square_size }
import ./marker_art { MarkerArt }
import ./run { Run }
import ./wording { meters }

pub view Summary() {
  live scores = game.run.tosses.map(toss => toss.score)

  <section class="panel summary" aria-label="How the run went" tabindex="-1" autofocus>
    <h2>"Time to come in for dinner!"</h2>
    <p>"That was the third unreachable toss. You claimed"</p>
    <p class="total">{meters(game.run.score())}</p>
    <p class="standing">
      if game.is_new_best {
        <span class="badge success">"A new best!"</span>
      } else {
        "Your best is {meters(best.centimeters)}."
      }
    </p>
    <Journey run={game.run}/>
    <dl>
      <div>
        <dt>"Tosses that scored"</dt>
        <dd>"{@scores.count(score => score > 0)} of {@scores.size}"</dd>
      </div>
      <div><dt>"Biggest claim"</dt><dd>{meters(@scores.max() else 0)}</dd></div>
      <div><dt>"Hops"</dt><dd>{game.run.tosses.sum(toss => toss.hops())}</dd></div>
    </dl>
    <footer class="row">
      <button class="primary" on.click={game.start(game.any_course())}>"Try a new course"</button>
      <button on.click={game.start(game.course_number)}>
        "Replay course {game.course_number}"
      </button>
    </footer>
    <small>"Send this page's address to a friend, and they'll get the same course."</small>
  </section>
}

// The course from above, with the start on the left.
view Journey(run: Run) {
  live last_row =
    max(run.course.markers.map(marker => marker.center.cell().row).max() else 0, 24) + 1
  live length = (@last_row + 1) * square_size

  <svg
    viewBox="-100 -450 {@length + 200} {lane_count * square_size + 900}"
    role="img"
    aria-label="A map of her hops and your markers"
  >
    for cell, foot in run.course.squares key (cell.lane, cell.row) {
      if cell.row > @last_row { continue }
      <rect
        class={foot.name}
        x={cell.row * square_size + 30}
        y={cell.lane * square_size + 30}
        width="440"
        height="440"
        rx="50"
      />
    }
    <polyline points={trail(run)}/>
    for i, toss in run.tosses key i {
      <g transform="translate({on_map(toss.marker.center)}) scale(3.4)">
        if toss.is_miss() { <circle class="missed" r="85"/> }
        <MarkerArt kind={toss.marker.kind}/>
      </g>
    }
  </svg>
}

fn trail(run: Run) -> Text {
  steps = run.tosses.flat_map(toss => toss.route else [])
  steps.map(step => on_map(step.cell.center())).join(" ")
}

fn on_map(point: Point) -> Text { "{point.y},{point.x}" }
