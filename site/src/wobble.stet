// Each visit's tail wobbles in its own way. The choice is behind a port, so that tests can make it.
pub port Wobble {
  seed() -> Int
}

pub data RandomWobble {}

pub RandomWobble is Wobble {
  fn seed(self) -> Int { Random.below(1000) }
}
