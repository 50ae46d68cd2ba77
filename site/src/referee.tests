// A slow, plain referee for whole matches, written from the rules' words. It takes the squares and
// her choice of route from the run, and works out everything else for itself.
import random { Rng }
import ./course { Foot }
import ./grid { Cell }
import ./marker { Marker }
import ./players { Toss }
import ./run { Run }
import ./testing/course_7 { cards }
import ./testing/robots { random_match_toss, unnamed_match }
import ./testing/sketch { at }

data Card {
  cell: Cell = at(2, 0),
  reached: Int = 0,
  score: Int = 0,
  misses: Int = 0,
  tosses: Int = 0,
  tosses_left: Int = 10,
  stood_on: List<Cell> = [],
}

data Referee { cards: List<Card>, turn: Int? = 0, markers: List<Marker> = [] }

// Whether the marker touches the cell, or any within this many of it.
fn is_near(marker: Marker, cell: Cell, cells: Int) -> Bool {
  across = max((marker.center.x - 500 * cell.lane - 250).abs() - 250 - 500 * cells, 0)
  along = max((marker.center.y - 500 * cell.row - 250).abs() - 250 - 500 * cells, 0)
  across * across + along * along <= marker.kind.radius * marker.kind.radius
}

fn is_clear_of_lines(marker: Marker) -> Bool {
  [marker.center.x, marker.center.y].all(
    it => (it.floor_mod(500) - 250).abs() + marker.kind.radius < 250 - 26
  )
}

fn Referee.allows(self, squares: Map<Cell, Foot>, from: Cell, to: Cell) -> Bool {
  (takeoff, landing) = (squares.get(from) else return false, squares.get(to) else return false)
  (lanes, rows) = ((to.lane - from.lane).abs(), (to.row - from.row).abs())
  is_hop = max(lanes, rows) == 1 and (takeoff == landing or [takeoff, landing].has(:both))
  is_leap = (lanes, rows) is (0, 2) | (2, 0) | (2, 2) and takeoff == :both and landing == :both
  (is_hop or is_leap) and not @markers.any(marker => is_near(marker, to, 0))
}

fn Referee.squares_open_to(self, squares: Map<Cell, Foot>, start: Cell) -> List<Cell> {
  var found: List<Cell> = [start], done = 0
  while done < found.size {
    for cell, _ in squares {
      if @allows(squares, found[done], cell) and not found.has(cell) { found.push(cell) }
    }

    done += 1
  }

  found
}

fn Referee.watch(edit self, squares: Map<Cell, Foot>, toss: Toss) {
  (seat, marker) = (@turn else panic("the match is over"), toss.marker)
  var card = @cards[seat]
  card.tosses += 1
  card.tosses_left -= 1
  if @cards.find_where(it => it.misses < 3 and is_near(marker, it.cell, 0)) is some(catcher) {
    expect toss.outcome == :caught(catcher)
  } else {
    @markers.push(marker)
    if @squares_open_to(squares, card.cell).any(cell => is_near(marker, cell, 1)) {
      cells = toss.steps().map(step => step.cell)
      expect cells[0] == card.cell and toss.steps().all(step => squares.get(step.cell) == step.foot)
      for i in 1..cells.size { expect @allows(squares, cells[i - 1], cells[i]) }
      card.cell = cells[cells.size - 1]
      card.stood_on.append(cells)
      expect is_near(marker, card.cell, 1)
      ground = max(marker.center.y / 10 - card.reached, 0)
      if squares.has(marker.center.cell()) and is_clear_of_lines(marker) { card.score += ground }
      card.reached += ground
    } else {
      card.misses += 1
    }
  }

  if card.misses == 3 { card.tosses_left = 0 }
  @cards[seat] = card
  around = List.filled_by(@cards.size, i => (seat + 1 + i) % @cards.size)
  @turn = around.first_where(it => @cards[it].tosses_left > 0)
}

fn Referee.play_on(edit self) {
  @turn = 0
  for edit card in @cards {
    card.misses = 0
    card.tosses_left = 5
    var way_back = card.stood_on.filter(cell => cell.row <= card.cell.row)
    while @markers.any(marker => is_near(marker, card.cell, 0)) {
      card.cell = way_back.pop() else panic("a marker is on the starting square")
    }
  }
}

fn Referee.expect_to_agree_with(self, run: Run) {
  expect run.course.markers == @markers
  expect @cards == run.players.map(it => Card {
    cell: it.child,
    reached: it.frontier,
    score: it.score(),
    misses: it.misses(),
    tosses: it.tosses.size,
    tosses_left: it.tosses_left() else panic("a match limits the tosses"),
    stood_on: it.trail().map(step => step.cell),
  })
}

fn play_to_the_end(edit run: Run, edit referee: Referee, edit rng: Rng) {
  while referee.turn is some(seat) {
    expect not run.is_over() and run.turn == seat
    (squares, last_row) = (copy run.course.squares, run.last_row())
    toss = run.play(random_match_toss(run, edit rng))
    referee.watch(squares, toss)
    referee.expect_to_agree_with(run)

    // A detour gets the child who missed farther than she could get before.
    if run.detour.is_empty() { continue }
    card = referee.cards[seat]
    [before, after] = [squares, run.course.squares].map(
      it => referee.squares_open_to(it, card.cell).map(cell => cell.row).max() else 0
    ) else panic("there are two")
    expect toss.is_miss() and card.misses < 3 and before < min(after, last_row)
  }

  expect run.is_over()
}

test "a whole match goes as the referee says, toss by toss, and as it plays on twice" (seed: u32) {
  set_time_limit(240s)
  var run = unnamed_match(seed), rng = random.new(seed)
  var referee = Referee { cards: List.filled(run.players.size, Card {}) }
  play_to_the_end(edit run, edit referee, edit rng)
  for _ in 0..2 {
    squares = copy run.course.squares
    run.play_on()
    referee.play_on()
    referee.expect_to_agree_with(run)
    expect run.course.squares == squares
    play_to_the_end(edit run, edit referee, edit rng)
  }
}
