import random

const child = Cell { lane: 2, row: 0 }

// This is one meter straight ahead of her.
const ahead = Point { x: 1250, y: 1250 }

fn rest(kind: Kind, aim: Point, luck: Luck = 0) -> Point {
  launch(kind, child, aim, luck).marker.center
}

test "a beanbag plops, a stone slides on, and a bottle cap skates off to the right" {
  expect rest(:beanbag, ahead) == Point { x: 1250, y: 1280 }
  expect rest(:stone, ahead) == Point { x: 1250, y: 1500 }
  expect rest(:cap, ahead) == Point { x: 1470, y: 1800 }
}

test "a skid goes on in the direction of the toss, until the grass stops it" {
  expect rest(:stone, Point { x: 850, y: 1250 }) == Point { x: 750, y: 1500 }
  expect rest(:cap, Point { x: 2700, y: 1250 }).x == 2760
}

test "luck changes a stone's skid, but not a beanbag's" {
  expect rest(:stone, ahead, luck: 100).y == 1540 and rest(:stone, ahead, luck: -100).y == 1460
  expect rest(:beanbag, ahead, luck: 100) == rest(:beanbag, ahead, luck: -100)
}

test "each kind has its own range, and none can be aimed backward" {
  far = Point { x: 1250, y: 90_000 }
  expect Kind.all.map(kind => within_range(kind, child, far).y) == [1900, 2450, 2900]
  expect within_range(:stone, child, Point { x: -9000, y: -9000 }) == Point { x: -260, y: 600 }
}

test "a skid runs from the landing to the marker" {
  flight = launch(each(Kind.beanbag, Kind.stone, Kind.cap), child, ahead, 40)
  expect flight.skid_point(0.0) == flight.landing and flight.skid_point(1.0) == flight.marker.center
}

test "her arm sways three times as far once she's tired, and no further" {
  widest = [0, 40, 400].map(tosses => {
    List.filled_by(500, i => swayed(:stone, child, ahead, tosses, F64(i) / 100.0).x - ahead.x).max()
  })

  expect widest == [some(64), some(194), some(194)]
}

test "every toss that she makes is one that she could" (kind: Kind, seed: u32) {
  var rng = random.new(seed)
  from = Cell { lane: rng.below(5), row: rng.below(1000) }
  target = Point { x: rng.between(-500, 3000), y: from.center().y + rng.below(3500) }
  tosses_made = rng.below(50)
  aim = swayed(kind, from, within_range(kind, from, target), tosses_made, 300.0 * rng.float())
  expect could_toss(launch(kind, from, aim, rng.between(-100, 100)).marker, from, tosses_made)
}

fn could_stop_at(kind: Kind, x: Int, y: Int, tosses_made: Size = 0) -> Bool {
  could_toss(Marker { kind, center: Point { x, y } }, child, tosses_made)
}

test "a marker can only stop within its own kind's range, which her sway adds to" {
  // A beanbag flies from 350 to 1650 mm, and 44 more or 131 if she's tired. It then slides by 3%.
  expect [609, 610, 1994, 1995].map(y => could_stop_at(:beanbag, 1250, y))
    == [false, true, true, false]
  expect [2084, 2085].map(y => could_stop_at(:beanbag, 1250, y, tosses_made: 40)) == [true, false]
  expect Kind.all.map(kind => could_stop_at(kind, 1250, 4000)) == [false, false, true]
}

test "no marker stops on the lawn or behind her, and a long bottle cap curls off the left verge" {
  expect [-261, -260, 2760, 2761].map(x => could_stop_at(:stone, x, 1500))
    == [false, true, true, false]
  on_the_verge = Marker { kind: :cap, center: Point { x: -260, y: 4000 } }
  expect [0, 2].map(lane => could_toss(on_the_verge, Cell { lane, row: 0 }, 0)) == [false, true]
  (x, y) = (
    each(Int.min_value(), 1250, Int.max_value()),
    each(Int.min_value(), -750, 250, Int.max_value()),
  )
  expect not could_stop_at(:cap, x, y)
}
