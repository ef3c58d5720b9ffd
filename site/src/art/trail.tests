import ../rules/holds { first_hold, outlook_at }

test "the trail is where the far edge's middle goes, for a second or until the outburst" {
  (now, length) = each((0, 100), (150, 100), (540, 100), (600, 40), (639, 1))
  var played = first_hold(:checkup, 0)
  found = legs(outlook_at(played, now))
  for _ in 0..now { _ = played.step(is_held: true) }
  expect found.sum(leg => leg.points.size - 1) == length
  for leg in found {
    for index, point in leg.points {
      if index > 0 { _ = played.step(is_held: true) }
      lash = played.pent_up()
      expect (tail_root.distance_to(point) - F64(lash.reach())).abs() < 0.01
      expect (tail_root.angle_to(point) - angle_of(lash.bearing)).abs() < 0.0001
    }
  }
}

expect legs(outlook_at(first_hold(:toffee, 0), 50)).map(leg => (leg.rating, leg.points.size - 1))
  == [(:clear, 21), (:helpful, 54), (:clear, 25)]

expect legs(outlook_at(first_hold(:checkup, 0), 640)).is_empty()
