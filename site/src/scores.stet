// A match's scoreboard.
import ./game
import ./panels { Misses }
import ./wording { meters }

pub view MatchScoreboard() {
  <ol class="panel players" aria-label="Scoreboard">
    for seat, player in game.run.players key seat {
      is_her_turn = seat == game.run.turn and not game.run.is_over()
      <li aria-current={is_her_turn} style.--paint={player.friend.color.paint}>
        <strong class="name">{player.friend.name}</strong>
        <b class="score">{meters(player.score())}</b>
        <span class="strikes">
          <span class="sr-only">"Misses: "</span>
          <Misses count={player.misses()}/>
        </span>
        if player.tosses_left() is some(left) {
          <span class="tosses-left">"{left} "<span class="sr-only">"tosses "</span>"left"</span>
        }
      </li>
    }
  </ol>
}
