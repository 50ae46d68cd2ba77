// Hopscotch to the Horizon: toss markers along an endless chalk course, and hop out to them.
import ./game
import ./keys
import ./panels { Announcement, Pocket, Scoreboard }
import ./scene { Scene }
import ./sky { hour_at }

view Page() {
  <main class={hour_at(game.run.frontier).name} on.keydown={keys.press(event)}>
    <Scene/>
    <div class="panels dark">
      <Scoreboard/>
      <Announcement/>
      <Pocket/>
    </div>
  </main>
}
