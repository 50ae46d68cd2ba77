// Hopscotch to the Horizon: toss markers along an endless chalk course, and hop out to them.
import ./scene { Scene }

view Page() {
  <main>
    <Scene/>
  </main>
}
