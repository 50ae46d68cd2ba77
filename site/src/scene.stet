// The picture of the street, from back to front.
import ./camera { Camera }
import ./child { Child, Puzzlement, would_hide }
import ./game
import ./ground { Grain, Ground }
import ./guides { AimGuide, Callout, CatchGuide, RouteGuide }
import ./hand
import ./marker { Kind }
import ./marker_art { PlacedMarker }
import ./motion { Pose, Tumble }
import ./sky { Sky }
import ./squares { FreshChalk, Squares }
import ./street { Gardens, overhang }
import ./turn
import ./viewpoint
import ./wording { verdict_on_last_toss }

pub view Scene() {
  <svg
    id="scene"
    class="scene"
    role="application"
    tabindex="0"
    aria-label="The chalk course. Aim with the arrow keys, and toss with Space."
    on.pointerdown={hand.press(event)}
    on.pointermove={hand.follow(event)}
    on.pointerup={hand.release(event)}
    on.pointercancel={hand.cancel(event)}
  >
    <Street camera={viewpoint.camera}/>
    <Squares camera={viewpoint.camera} course={turn.course} reachable={turn.reachable}/>
    <Grain camera={viewpoint.camera}/>
    if turn.can_toss {
      <RouteGuide camera={viewpoint.camera} goal={hand.goal} outcome={hand.preview}/>
    }
    for cell in game.run.detour key (cell.lane, cell.row) {
      <FreshChalk camera={viewpoint.camera} cell={cell}/>
    }
    <Pieces/>
    if turn.can_toss and hand.preview is :caught(catcher) {
      <CatchGuide camera={viewpoint.camera} goal={hand.goal} catcher={game.run.name_of(catcher)}/>
    }
    if turn.can_toss {
      <AimGuide camera={viewpoint.camera} flight={hand.expected}/>
    }
    if turn.phase is :stumped { <Puzzlement camera={viewpoint.camera} pose={turn.pose}/> }
    if turn.is_between_tosses
        and game.run.latest_toss() is some(toss)
        and viewpoint.camera.shows(toss.marker.center) {
      <Callout
        camera={viewpoint.camera}
        marker={toss.marker}
        verdict={verdict_on_last_toss(game.run)}
      />
    }
  </svg>
}

view Street(camera: Camera) {
  <Sky camera={camera}/>
  <Gardens camera={camera} near={camera.farthest_y()} far={camera.farthest_y() + overhang}/>
  <Ground camera={camera}/>
  <Gardens camera={camera} near={camera.nearest_y() - 2000} far={camera.farthest_y()}/>
}

// While she waits in front of a marker, she fades and the markers are drawn over her.
view Pieces() {
  live is_in_the_way = turn.is_between_tosses and hides_a_marker(turn.pose)

  <OtherChildren/>
  if not @is_in_the_way { <Markers/> }
  if turn.phase is :flying(kind, tumble) {
    <PlacedMarker camera={viewpoint.camera} kind={kind} tumble={tumble}/>
  }
  if not (game.is_match and game.player.is_out()) and viewpoint.camera.shows(turn.pose.point) {
    <Child
      key={game.run.turn}
      camera={viewpoint.camera}
      pose={turn.pose}
      color={game.player.friend.color}
      seats={game.run.players.size}
      holding={if turn.can_toss { hand.kind } else { caught_by(game.run.turn) }}
      is_see_through={@is_in_the_way}
    />
  }
  if @is_in_the_way { <Markers/> }
}

// These are under every marker and the ring, and fade in front of either. The farthest come first.
view OtherChildren() {
  live others = List
    .filled_by(game.run.players.size, seat => seat)
    .filter(seat => seat != game.run.turn and not game.run.players[seat].is_out())
    .sorted_by(seat => -turn.waiting_pose(seat).point.y)

  for seat in @others {
    pose = turn.waiting_pose(seat)
    if not viewpoint.camera.shows(pose.point) { continue }
    <Child
      camera={viewpoint.camera}
      pose={pose}
      color={game.run.players[seat].friend.color}
      seats={game.run.players.size}
      holding={caught_by(seat)}
      is_see_through={
        hides_a_marker(pose) or (turn.can_toss and would_hide(pose, hand.expected.marker))
      }
    />
  }
}

fn hides_a_marker(pose: Pose) -> Bool { turn.course.markers.any(it => would_hide(pose, it)) }

// She holds up what she has caught, until the view moves on.
fn caught_by(seat: Int) -> Kind? {
  toss = try game.run.tosses.last()
  if turn.phase is :lingering and toss.outcome == :caught(seat) { toss.marker.kind } else { none }
}

view Markers() {
  for i, marker in turn.course.markers key i {
    if not viewpoint.camera.shows(marker.center) { continue }
    <PlacedMarker
      camera={viewpoint.camera}
      kind={marker.kind}
      tumble={Tumble { point: marker.center }}
    />
  }
}
