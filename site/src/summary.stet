// What's shown when a run ends: the scores, and a map of the whole journey.
import fields
import extra/data_table
import ./best
import ./clicks { once_only }
import ./game
import ./journey { Journey }
import ./lineup { Color }
import ./players { place_among, ranked }
import ./session
import ./wording { meters, news_from_elsewhere, who_won }

pub view Summary() {
  live scores = game.run.tosses.map(toss => toss.score)

  <section id="summary" class="panel summary" aria-label="How the run went" tabindex="-1" autofocus>
    <NewsFromElsewhere/>
    <h2>"Time to come in for dinner!"</h2>
    <p>"That was the third unreachable toss. You claimed"</p>
    <p class="total">{meters(game.player.score())}</p>
    <p class="standing">
      if game.is_new_best {
        <span class="badge success">"A new best!"</span>
      } else {
        "Your best is {meters(best.centimeters)}."
      }
    </p>
    <Journey run={game.run}/>
    <dl>
      <div>
        <dt>"Tosses that scored"</dt>
        <dd>"{@scores.count(score => score > 0)} of {@scores.size}"</dd>
      </div>
      <div><dt>"Biggest claim"</dt><dd>{meters(@scores.max() else 0)}</dd></div>
      <div><dt>"Hops"</dt><dd>{game.run.tosses.sum(toss => toss.hops())}</dd></div>
    </dl>
    <small>"Send this page's address to a friend, and they'll get the same course."</small>
    <footer class="row">
      <button class="primary" on.click={session.start_another_course()}>"Try a new course"</button>
      <button on.click={once_only(event, () => session.start_afresh())}>
        "Replay course {game.course_number}"
      </button>
    </footer>
  </section>
}

data Standing { place: Int, name: Text, color: Color, score: Text, misses: Int }
Standing is fields.Fields

pub view MatchSummary() {
  live standings = ranked(game.run.players).map(player => Standing {
    place: place_among(game.run.players, player),
    name: player.friend.name,
    color: player.friend.color,
    score: meters(player.score()),
    misses: player.misses(),
  })

  live columns = [
    data_table.column("place", "Place", sortable: false),
    data_table.column("name", "Player", sortable: false),
    data_table.column("score", "Claimed", sortable: false, numeric: true),
    data_table.column("misses", "Misses", sortable: false, numeric: true),
  ]
  live table = data_table.table(@standings, standing => standing.color.name, @columns)

  <section
    id="summary"
    class="panel summary of-match"
    aria-label="How the match went"
    tabindex="-1"
    autofocus
  >
    <NewsFromElsewhere/>
    <h2>{who_won(game.run)}</h2>
    <data_table.Table table={@table} label="Standings" cards={false} class="standings">
      view cell(standing, field) {
        if field == "name" {
          <span class="player" style.--paint={standing.color.paint}>{standing.name}</span>
        } else {
          {@table.cell_text(standing, field)}
        }
      }
    </data_table.Table>
    <Journey run={game.run}/>
    <footer class="row">
      <button class="primary" on.click={once_only(event, () => session.start_afresh())}>
        "Rematch"
      </button>
      <button on.click={session.start_another_course()}>"Try a new course"</button>
      <button on.click={session.play_on()}>"Play on"</button>
    </footer>
  </section>
}

// A summary can cover the news, so it says this too.
view NewsFromElsewhere() {
  if session.went_on_elsewhere { <p class="elsewhere">{news_from_elsewhere}</p> }
}
