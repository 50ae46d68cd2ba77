// Hopscotch to the Horizon: toss markers along an endless chalk course, and hop out to them.
import ./game
import ./scene { Scene }
import ./sky { hour_at }

view Page() {
  <main class={hour_at(game.run.frontier).name}>
    <Scene/>
  </main>
}
