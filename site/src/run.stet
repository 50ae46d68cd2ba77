// One run of the game, from its first toss to its end. A run with several players is a match.
import ./chalker { Chalker, home, stays_joined }
import ./course {
  Course, is_inside_a_square, is_open, misses_every_square, only_adds_squares, touches_chalk,
}
import ./detour { can_reopen, plan_detour }
import ./grid { Cell }
import ./lineup { Friend, loner }
import ./marker { Marker, marks }
import ./players {
  Outcome, Player, Toss, has_hopped_on, is_fairly_scored, misses_allowed, next_turn,
  tosses_in_a_match,
}
import ./route { Step, find_route, is_closed, leads_to }

// The course is drawn far enough ahead to reach the horizon even after the longest toss.
const rows_ahead = 30

pub type Refusal = run_is_over | lands_on_child | lands_on_start | not_a_finished_match

// All that has been done in a run, and who did it. On a given course, these decide all the rest.
pub data Moves {
  friends: List<Friend> = [loner],
  markers: List<Marker>,
  played_on_after: List<Int> = [],
}

pub type Run {
  pub readonly course: Course,
  // They're in the order of play. Once the run is over, the turn stays with whoever tossed last.
  pub readonly players: List<Player>,
  pub readonly turn: Int = 0,
  pub readonly tosses: List<Toss> = [],
  // How many tosses had been made each time that the match played on.
  pub readonly played_on_after: List<Int> = [],
  // The squares that were chalked after the last toss.
  pub readonly detour: List<Cell> = [],
  pub readonly chalker: Chalker,
}
  claim 0 <= @turn < @players.size
  // Each player has just her own tosses, and none of them costs her ground.
  claim every toss in @tosses { 0 <= toss.by < @players.size }
  claim every seat, player in @players { player.tosses == @tosses.filter(toss => toss.by == seat) }
  claim every toss in @tosses { is_fairly_scored(toss) }
  // Only a match limits the tosses, and only a match plays on. Until it does, each player has ten
  // tosses, and every miss counts.
  claim every player in @players { (player.toss_limit is none) == (@players.size == 1) }
  claim every count in @played_on_after { @players.size > 1 and 0 < count <= @tosses.size }
  claim every player in @players {
    if @played_on_after.is_empty() {
      player.toss_limit is none | some(10) and player.forgiven_misses == 0
    }
  }
  // Nobody makes more tosses than she was given, and it's never stuck on a player who can't toss.
  claim every player in @players {
    if player.toss_limit is some(limit) { player.tosses.size <= limit }
  }
  claim every player in @players {
    if player.has_a_toss() { @players[@turn].has_a_toss() }
  }
  // Until she goes in, each child is on a square that no marker touches.
  claim every seat, player in @players {
    if seat == @turn or not player.is_out() { is_open(@course, player.child) }
  }
  // One who has gone in left from a drawn square, which can't be marked before the next toss.
  claim every player in @players { @course.squares.has(player.child) }
  claim if @tosses.last() is some(last) { is_open(@course, @players[last.by].child) }
  // No toss can touch the starting square, so a child always has one to come back out on.
  claim is_open(@course, home)
  // Every marker that wasn't caught stays where it fell.
  claim @course.markers == @tosses.filter(toss => toss.stays()).map(toss => toss.marker)
  claim @players.size > 1 or every toss in @tosses { toss.stays() }
  // The course runs unbroken from the start to well ahead of every child.
  claim @chalker.has_drawn(@course)
  claim every player in @players { @chalker.last_row() >= player.child.row + rows_ahead }
  // A detour has six squares at most. Each is for both feet, and none is under a marker.
  claim @detour.size <= 6
  claim every cell in @detour {
    @course.squares.get(cell) == :both and is_open(@course, cell)
  }
  // Only a detour can have opened a route to a marker that she has just missed.
  claim if @tosses.last() is some(last) and last.outcome is :unreachable and @detour.is_empty() {
    every route: List<Step> {
      not leads_to(@course, @players[last.by].child, route, last.marker)
    }
  }

pub fn Run.new(seed: Int, friends: List<Friend> = [loner]) -> Run {
  require not friends.is_empty()
  claim terminates
  claim never panics
  claim result.turn == 0 and result.tosses.is_empty() and result.friends() == friends
  claim every player in result.players { player.child == home and player.frontier == 0 }

  var course = Course(), chalker = Chalker(seed)
  course.chalk(home, :both)
  chalker.draw_to(edit course, rows_ahead)
  toss_limit = if friends.size > 1 { some(tosses_in_a_match) } else { none }
  Run { course, players: friends.map(friend => Player(friend, toss_limit)), chalker }
}

// The player whose turn it is.
pub fn Run.player(self) -> read Player { @players[@turn] }

pub fn Run.is_match(self) -> Bool { @players.size > 1 }

pub fn Run.friends(self) -> List<Friend> { @players.map(player => player.friend) }

pub fn Run.name_of(self, seat: Int) -> Str { @players[seat].friend.name }

// Every marker that has been tossed, including those that were caught.
pub fn Run.tossed(self) -> List<Marker> { @tosses.map(toss => toss.marker) }

pub fn Run.moves(self) -> Moves {
  Moves { friends: @friends(), markers: @tossed(), played_on_after: @played_on_after }
}

pub fn Run.has_just_played_on(self) -> Bool { @played_on_after.last() == @tosses.size }

// The toss that there's a verdict on. Playing on leaves none, until the next.
pub fn Run.latest_toss(self) -> Toss? {
  if @has_just_played_on() { none } else { @tosses.last() }
}

pub fn Run.last_row(self) -> Int { @chalker.last_row() }

pub fn Run.is_over(self) -> Bool {
  claim result == every player in @players {
    player.misses() == 3 or (@players.size > 1 and player.toss_limit == player.tosses.size)
  }

  not @player().has_a_toss()
}

// Says what would come of a marker that stopped here, without changing the run.
pub fn Run.judge(self, marker: Marker) -> Toss {
  spec marked = @course.with_marker(marker)
  spec child = @player().child
  claim terminates
  claim never panics
  claim fails == (@is_over() or marks(marker, child) or marks(marker, home))
  claim if succeeds { result.marker == marker and result.by == @turn }

  // She never steps on a marked square, this marker's included, or uses the wrong foot.
  claim if succeeds and result.outcome is :reached(route) { leads_to(marked, child, route, marker) }

  // It's caught just when it touches the square of a child who's on the course, by the first such.
  claim if succeeds and result.outcome is :caught(catcher) {
    0 <= catcher < @players.size
      and catcher != @turn
      and is_under(marker, @players[catcher])
      and every seat in 0..catcher { not is_under(marker, @players[seat]) }
  }

  claim if succeeds and result.outcome is not :caught(_) {
    every player in @players { not is_under(marker, player) }
  }

  // A toss is unreachable only if there's no legal route at all.
  claim if succeeds and result.outcome is :unreachable {
    every route: List<Step> { not leads_to(marked, child, route, marker) }
  }

  // Its lie is the truth about where it stopped, whether or not she can get there.
  claim if succeeds { (result.lie == :on_chalk) == touches_chalk(@course, marker) }
  claim if succeeds {
    (result.lie == :clean) == is_inside_a_square(@course, marker)
  }

  claim if succeeds {
    (result.lie == :off_course) == misses_every_square(@course, marker)
  }

  // A marker that touches chalk scores nothing, and nor does one that she doesn't reach.
  claim if succeeds and (touches_chalk(@course, marker) or result.outcome is not :reached(_)) {
    result.score == 0
  }

  // Any other scores the new ground that it gained, if it's in a square.
  claim if succeeds and not touches_chalk(@course, marker) and result.outcome is :reached(_) {
    is_in_square = @course.squares.has(marker.center.cell())
    result.score == if is_in_square { max(marker.center.y / 10 - @player().frontier, 0) } else { 0 }
  }

  if @is_over() { fail Refusal.run_is_over }

  // No toss stops in either of these places, as `launch` claims.
  if marker.touches(@player().child) { fail Refusal.lands_on_child }
  if marker.touches(home) { fail Refusal.lands_on_start }
  (lie, outcome) = (@course.lie_of(marker), @outcome_of(marker))
  score = if lie == :clean and outcome is :reached(_) { @player().new_ground(marker) } else { 0 }
  Toss { by: @turn, marker, lie, outcome, score }
}

spec fn is_under(marker: Marker, player: Player) -> Bool {
  player.misses() < 3 and marks(marker, player.child)
}

fn Run.outcome_of(self, marker: Marker) -> Outcome {
  proved require not marks(marker, @player().child)

  catcher = @players.find_where(player => not player.is_out() and marker.touches(player.child))
  if catcher is some(seat) { return :caught(seat) }
  route = find_route(@course.with_marker(marker), @player().child, marker) else return :unreachable
  :reached(route)
}

// A marker that she couldn't toss counts as unreachable.
pub fn Run.preview(self, marker: Marker) -> Outcome {
  toss = @judge(marker) catch Refusal(_) { return :unreachable }
  toss.outcome
}

// Whether another miss would earn a detour that opens the course, if its marker kept out of the
// way. That's no use to her on her last toss.
pub fn Run.would_miss_reopen(self) -> Bool {
  if @player().tosses_left() is some(left) and left <= 1 { return false }
  @player().misses() + 1 < misses_allowed and can_reopen(@course, @player().child, @last_row())
}

// Leaves the marker on the course unless it's caught, moves the child out to it if she can get
// there, and passes the turn on.
pub fn Run.play(edit self, marker: Marker) -> Toss {
  spec before = old @players[@turn]
  spec tosser = old @turn
  claim terminates
  claim never panics
  claim fails == (old @is_over() or marks(marker, before.child) or marks(marker, home))
  claim if fails { identical(self, old self) }
  claim if succeeds {
    result == (old self).judge(marker) and @tosses == old @tosses + [result]
  }

  claim if succeeds and result.outcome is :reached(route) {
    @players[tosser].child == route[route.size - 1].cell
      and @players[tosser].frontier == max(before.frontier, marker.center.y / 10)
  }

  claim if succeeds and result.outcome is not :reached(_) {
    @players[tosser].child == before.child and @players[tosser].frontier == before.frontier
  }

  // No marker stays on a square that another child stands on.
  claim if succeeds and result.stays() {
    every player in old @players { player.misses() == 3 or not marks(marker, player.child) }
  }

  // The scoreboard's figures move by just what this toss earned.
  claim if succeeds {
    @players[tosser].score() == before.score() + result.score
      and @players[tosser].misses()
        == before.misses() + (if result.outcome is :unreachable { 1 } else { 0 })
  }

  // It tires her own arm, and changes nothing of any other player's.
  claim if succeeds { @players[tosser].tosses.size == before.tosses.size + 1 }
  claim @players[tosser].toss_limit == before.toss_limit
  claim @played_on_after == old @played_on_after
  claim if succeeds { @latest_toss() == result }
  claim @players.size == old @players.size and @players[tosser].friend == before.friend
  claim every seat, player in old @players { seat == tosser or @players[seat] == player }
  claim if succeeds { @turn == next_turn(@players, tosser) }

  // A square that has been drawn never changes.
  claim every cell, foot in old @course.squares { @course.squares.get(cell) == foot }

  // Any new square is part of a detour, or else extends the course after she has hopped on.
  claim if succeeds {
    every cell, _ in @course.squares {
      (old @course).squares.has(cell)
        or @detour.has(cell)
        or (result.outcome is :reached(_) and cell.row > old @last_row())
    }
  }

  // A detour comes only after her first or second miss, and only if the course was closed to her.
  claim if succeeds and not @detour.is_empty() {
    result.outcome is :unreachable
      and 1 <= @players[tosser].misses() <= 2
      and is_closed((old @course).with_marker(marker), @players[tosser].child, old @last_row())
  }

  // Each of its squares is a new one.
  claim if succeeds {
    every cell in @detour { not (old @course).squares.has(cell) }
  }

  toss = @judge(marker)
  @tosses.push(toss)
  if toss.stays() { @course.markers.push(marker) }
  @players[toss.by].record(toss)
  @turn = next_turn(@players, toss.by)
  child = @players[toss.by].child
  prove is_open(@course, child)
  prove every seat, player in @players {
    if seat == @turn or not player.is_out() { is_open(@course, player.child) }
  }

  proof stays_joined(old @course, @course, @chalker.last_fork)
  @chalker.draw_to(edit @course, child.row + rows_ahead)
  @detour = []
  if toss.is_miss() and not @players[toss.by].is_out() { @chalk_detour(child) }
  toss
}

fn Run.chalk_detour(edit self, child: Cell) {
  proved require @detour.is_empty() and @course.squares.has(child)
  claim only_adds_squares(old @course, @course) and @tosses == old @tosses
  claim @players == old @players and @turn == old @turn
  claim every cell: Cell {
    @detour.has(cell) == (@course.squares.has(cell) and not (old @course).squares.has(cell))
  }

  claim @detour.is_empty() or is_closed(old @course, child, old @last_row())

  @detour = plan_detour(@course, child, @last_row())
  for cell in @detour {
    invariant if @detour.is_empty() { identical(@course, old @course) }

    @course.chalk(cell, :both)
  }

  proof stays_joined(old @course, @course, @chalker.last_fork)
}

// Carries on a match that has ended, with five more tosses each and no misses.
pub fn Run.play_on(edit self) {
  claim terminates
  claim never panics
  claim succeeds == (old @players.size > 1 and old @is_over())
  claim if fails { identical(self, old self) }

  // It changes no score, marker or square, nobody's ground, and nobody's arm.
  claim identical(@course, old @course) and @tosses == old @tosses and @detour == old @detour
  claim @players.size == old @players.size and every seat, before in old @players {
    after = @players[seat]
    after.friend == before.friend
      and after.score() == before.score()
      and after.frontier == before.frontier
      and after.tosses == before.tosses
  }

  // Everyone has exactly five tosses and no misses, and the first in the order goes first.
  claim if succeeds {
    every player in @players {
      player.toss_limit == player.tosses.size + 5
        and player.tosses_left() == 5
        and player.misses() == 0
    }
  }

  claim if succeeds { @turn == 0 and not @is_over() and @has_just_played_on() }
  claim if succeeds { @played_on_after == old @played_on_after + [@tosses.size] }

  // No child comes back onto a marked square, and none is moved who didn't have to be.
  claim if succeeds {
    every player in @players { is_open(@course, player.child) }
  }

  claim every seat, before in old @players {
    if is_open(@course, before.child) { @players[seat].child == before.child }
  }

  // One who has to be moved goes to a square that she has been on, and never forward.
  claim every seat, before in old @players {
    is_where_she_was_or_behind(before, @players[seat].child)
  }

  if not (@is_match() and @is_over()) { fail Refusal.not_a_finished_match }
  @players = @players.map(player => player.playing_on(@square_to_carry_on_from(player)))
  @turn = 0
  @played_on_after.push(@tosses.size)
}

spec fn is_where_she_was_or_behind(player: Player, cell: Cell) -> Bool {
  has_stood_there = cell == player.child or cell == home or has_hopped_on(player.tosses, cell)
  has_stood_there and cell.row <= player.child.row
}

// A marker may have landed on her square since she went in, and she can never stand on a marked
// one. She then goes back along her trail, past any part of it that would move her forward.
fn Run.square_to_carry_on_from(self, player: Player) -> Cell {
  proved require @players.has(player)
  claim is_open(@course, result) and @last_row() >= result.row + rows_ahead
  claim if is_open(@course, player.child) { result == player.child }
  claim is_where_she_was_or_behind(player, result)

  if @course.is_free(player.child) { return player.child }
  trail = player.trail().map(step => step.cell)
  trail.last_where(it => it.row <= player.child.row and @course.is_free(it)) else home
}
