// The picture of the street, from back to front.
import ./game
import ./ground { Grain, Ground }
import ./squares { Squares }

pub view Scene() {
  <svg class="scene" role="img" aria-label="The chalk course">
    <Ground camera={game.camera}/>
    <Squares camera={game.camera} course={game.run.course} reachable={game.reachable}/>
    <Grain camera={game.camera}/>
  </svg>
}
