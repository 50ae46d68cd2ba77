const child = Cell { lane: 2, row: 0 }

// This is one meter straight ahead of her.
const ahead = Point { x: 1250, y: 1250 }

fn rest(kind: Kind, aim: Point, luck: Luck = 0) -> Point {
  launch(kind, child, aim, luck).marker.center
}

test "a beanbag plops, a stone slides on, and a bottle cap skates off to the right" {
  expect rest(:beanbag, ahead) == Point { x: 1250, y: 1280 }
  expect rest(:stone, ahead) == Point { x: 1250, y: 1500 }
  expect rest(:cap, ahead) == Point { x: 1470, y: 1800 }
}

test "a skid goes on in the direction of the toss, until the grass stops it" {
  expect rest(:stone, Point { x: 850, y: 1250 }) == Point { x: 750, y: 1500 }
  expect rest(:cap, Point { x: 2700, y: 1250 }).x == 2760
}

test "luck changes a stone's skid, but not a beanbag's" {
  expect rest(:stone, ahead, luck: 100).y == 1540 and rest(:stone, ahead, luck: -100).y == 1460
  expect rest(:beanbag, ahead, luck: 100) == rest(:beanbag, ahead, luck: -100)
}

test "each kind has its own range, and none can be aimed backward" {
  far = Point { x: 1250, y: 90_000 }
  expect Kind.all.map(kind => within_range(kind, child, far).y) == [1900, 2450, 2900]
  expect within_range(:stone, child, Point { x: -9000, y: -9000 }) == Point { x: -260, y: 600 }
}

test "a skid runs from the landing to the marker" {
  flight = launch(each(Kind.beanbag, Kind.stone, Kind.cap), child, ahead, 40)
  expect flight.skid_point(0.0) == flight.landing and flight.skid_point(1.0) == flight.marker.center
}

test "her arm sways three times as far once she's tired, and no further" {
  widest = [0, 40, 400].map(tosses => {
    List.filled_by(500, i => swayed(:stone, child, ahead, tosses, F64(i) / 100.0).x - ahead.x).max()
  })

  expect widest == [some(64), some(194), some(194)]
}
