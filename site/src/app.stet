// Hopscotch to the Horizon: toss markers along an endless chalk course, and hop out to them.
import widgets/dialog
import widgets/tooltips
import ./game
import ./help { Legend }
import ./keys
import ./panels { Announcement, Pocket, Scoreboard }
import ./scene { Scene }
import ./scores { MatchScoreboard }
import ./session
import ./sky { hour_at }
import ./summary { MatchSummary, Summary }
import ./sway { RandomSway, Sway }
import ./title { Title }
import ./toolbar { Toolbar }
import ./turn
import ./who_plays { WhoPlays }

with Sway = RandomSway {}

view Page() {
  live farthest = game.run.players.map(player => player.frontier).max() else 0

  <main class={hour_at(@farthest).name} on.keydown={keys.press(event)}>
    <Scene/>
    <div class="panels" class.for-match={game.is_match}>
      <Title steps_aside={game.is_match}/>
      if game.is_match { <MatchScoreboard/> } else { <Scoreboard/> }
      <Announcement/>
      <Pocket/>
      <Toolbar/>
      <Legend/>
    </div>
    if turn.shows_summary {
      // The key starts it afresh if the page catches up with another ending.
      if game.is_match {
        <MatchSummary key={game.run.moves()}/>
      } else {
        <Summary key={game.run.moves()}/>
      }
    }
    if session.is_choosing_players { <WhoPlays/> }
    <dialog.ConfirmDialog/>
    <tooltips.Tooltips/>
  </main>
}
