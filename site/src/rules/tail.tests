test "the tail sweeps the whole room without jumping" (seed: u16) {
  var tail = Tail(seed), seen = List<Int>()
  for _ in 0..600 {
    seen.push(tail.bearing())
    tail.drift(1.0)
  }

  expect seen.any(bearing => bearing < -50) and seen.any(bearing => bearing > 1190)
  for tick in 1..seen.size { expect (seen[tick] - seen[tick - 1]).abs() <= 8 }
}

test "an agitated tail goes half as fast again" {
  var calm = Tail(7), agitated = Tail(7)
  for _ in 0..150 { calm.drift(0.0) }
  for _ in 0..100 { agitated.drift(1.0) }
  expect calm.bearing() == agitated.bearing() and calm.bearing() != Tail(7).bearing()
}
