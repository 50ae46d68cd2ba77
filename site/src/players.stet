// What each player has to herself: her child's place, her tosses, and the ground she has reached.
import ./chalker { home }
import ./course { Lie }
import ./grid { Cell }
import ./lineup { Friend }
import ./marker { Marker }
import ./route { Step }

pub const misses_allowed = 3
pub const tosses_in_a_match = 10
const tosses_for_playing_on = 5

// A player is known by her seat, which is her position in the order of play.
pub type Outcome = reached(route: List<Step>) | unreachable | caught(catcher: Int)

// `by` is the seat of the player who made it. Its score is in centimeters.
pub data Toss { by: Int, marker: Marker, lie: Lie, outcome: Outcome, score: Int }

pub fn Toss.is_miss(self) -> Bool { @outcome is :unreachable }

pub fn Toss.stays(self) -> Bool { @outcome is not :caught(_) }

// The squares that she stood on, which are none unless she reached the marker.
pub fn Toss.steps(self) -> List<Step> {
  if @outcome is :reached(route) { route } else { [] }
}

pub fn Toss.hops(self) -> Int {
  if @outcome is :reached(route) { route.size - 1 } else { 0 }
}

pub type Player {
  pub readonly friend: Friend,
  pub readonly child: Cell = home,
  pub readonly tosses: List<Toss> = [],
  // Centimeters from the start to the farthest marker that she has reached.
  pub readonly frontier: Int = 0,
  // How many tosses she may make in all. A solo player has no limit.
  pub readonly toss_limit: Int?,
  // The misses that she made before the match last played on.
  pub readonly forgiven_misses: Int = 0,
}
  claim 0 <= @forgiven_misses <= @tosses.count(toss => toss.outcome is :unreachable)
  claim @tosses.count(toss => toss.outcome is :unreachable) - @forgiven_misses <= 3
  // No stretch of sidewalk is scored twice.
  claim @tosses.sum(toss => toss.score) <= @frontier and @frontier >= 0
  // No toss costs her ground, and one that's said to score nothing didn't score.
  claim every toss in @tosses { is_fairly_scored(toss) }

pub spec fn is_fairly_scored(toss: Toss) -> Bool {
  toss.score == 0 or (toss.score > 0 and toss.lie == :clean and toss.outcome is :reached(_))
}

pub fn Player.new(friend: Friend, toss_limit: Int?) -> Player { Player { friend, toss_limit } }

pub fn Player.score(self) -> Int {
  claim result <= @frontier and (result == 0 or not @tosses.is_empty())

  @tosses.sum(toss => toss.score)
}

pub fn Player.misses(self) -> Int {
  @tosses.count(toss => toss.outcome is :unreachable) - @forgiven_misses
}

pub fn Player.is_out(self) -> Bool {
  claim result == (@tosses.count(toss => toss.outcome is :unreachable) - @forgiven_misses == 3)

  @misses() >= misses_allowed
}

pub fn Player.has_a_toss(self) -> Bool {
  claim result == (@misses() < 3 and not (@toss_limit is some(limit) and @tosses.size >= limit))

  if @is_out() { return false }
  limit = @toss_limit else return true
  @tosses.size < limit
}

// This is none if she has no limit.
pub fn Player.tosses_left(self) -> Int? {
  claim (result is none) == (@toss_limit is none)
  claim if result is some(left) { (left > 0) == @has_a_toss() }

  limit = try @toss_limit
  if @is_out() { 0 } else { limit - @tosses.size }
}

// The centimeters by which this marker is past any that she has reached.
pub fn Player.new_ground(self, marker: Marker) -> Int {
  max(centimeters_to(marker), @frontier) - @frontier
}

// Counts a toss of hers, and moves her child out to it if she got there.
pub fn Player.record(edit self, toss: Toss) {
  proved require not @is_out() and is_fairly_scored(toss) and toss.score <= @new_ground(toss.marker)
  proved require if toss.outcome is :reached(route) { route.size > 0 }

  @tosses.push(toss)
  if toss.outcome is :reached(route) {
    @child = route[route.size - 1].cell
    @frontier = max(@frontier, centimeters_to(toss.marker))
  }
}

// The same player with a fresh allowance of tosses and misses, and her child on this square.
pub fn Player.playing_on(self, square: Cell) -> Player {
  Player {
    ..self,
    child: square,
    toss_limit: @tosses.size + tosses_for_playing_on,
    forgiven_misses: @forgiven_misses + @misses(),
  }
}

// Every square that she has hopped from or to, in order.
pub fn Player.trail(self) -> List<Step> {
  claim every cell: Cell {
    result.any(step => step.cell == cell) == has_hopped_on(@tosses, cell)
  }

  @tosses.flat_map(toss => toss.steps())
}

pub spec fn has_hopped_on(tosses: [Toss], cell: Cell) -> Bool {
  any toss in tosses {
    toss.outcome is :reached(route) and any step in route { step.cell == cell }
  }
}

// The next seat around whose player has a toss to make. If nobody has, the turn stays where it is.
pub fn next_turn(players: [Player], turn: Int) -> Int {
  proved require 0 <= turn < players.size
  claim 0 <= result < players.size
  claim if not players[result].has_a_toss() {
    result == turn and every player in players { not player.has_a_toss() }
  }

  // Nobody who could toss is passed over.
  claim every seat, player in players {
    is_between = if turn < result { turn < seat < result } else { seat > turn or seat < result }
    if is_between { not player.has_a_toss() }
  }

  for seat in turn + 1..players.size {
    if players[seat].has_a_toss() { return seat }
  }

  players.find_where(player => player.has_a_toss()) else turn
}

fn centimeters_to(marker: Marker) -> Int { marker.center.y / 10 }

// 1 is a winner's. Players who are level share a place, and the next is then left out.
pub fn place_among(players: [Player], player: Player) -> Int {
  claim result
    == 1 + players.count(other => {
      other.score() > player.score()
        or (other.score() == player.score() and other.misses() < player.misses())
    })

  // Nobody wins with less ground than another player has.
  claim if result == 1 {
    every other in players { other.score() <= player.score() }
  }

  1 + players.count(other => (other.score(), player.misses()) > (player.score(), other.misses()))
}

// The best first, and otherwise in the order of play.
pub fn ranked(players: [Player]) -> List<Player> {
  claim is_permutation(result, players)
  claim every i in 1..result.size {
    place_among(players, result[i - 1]) <= place_among(players, result[i])
  }

  players.sorted_by(player => place_among(players, player))
}
