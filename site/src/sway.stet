// Where in her sway a turn begins. It's a port so that a test can choose, and land an exact toss.

pub port Sway {
  starting_seconds() -> F64
}

// Her aim takes under five minutes to trace its whole figure, so this covers it many times over.
const latest_start = 1h

pub data RandomSway {}

pub RandomSway is Sway {
  fn starting_seconds(self) -> F64 { F64(Random.below(latest_start.ms())) / 1000.0 }
}
