// What's shown when a run ends: the score, and a map of the whole journey.
import ./best
import ./game
import ./journey { Journey }
import ./wording { meters }

pub view Summary() {
  live scores = game.run.tosses.map(toss => toss.score)

  <section class="panel summary" aria-label="How the run went" tabindex="-1" autofocus>
    <h2>"Time to come in for dinner!"</h2>
    <p>"That was the third unreachable toss. You claimed"</p>
    <p class="total">{meters(game.player.score())}</p>
    <p class="standing">
      if game.is_new_best {
        <span class="badge success">"A new best!"</span>
      } else {
        "Your best is {meters(best.centimeters)}."
      }
    </p>
    <Journey run={game.run}/>
    <dl>
      <div>
        <dt>"Tosses that scored"</dt>
        <dd>"{@scores.count(score => score > 0)} of {@scores.size}"</dd>
      </div>
      <div><dt>"Biggest claim"</dt><dd>{meters(@scores.max() else 0)}</dd></div>
      <div><dt>"Hops"</dt><dd>{game.run.tosses.sum(toss => toss.hops())}</dd></div>
    </dl>
    <footer class="row">
      <button class="primary" on.click={game.start(game.any_course())}>"Try a new course"</button>
      <button on.click={game.start(game.course_number)}>
        "Replay course {game.course_number}"
      </button>
    </footer>
    <small>"Send this page's address to a friend, and they'll get the same course."</small>
  </section>
}
