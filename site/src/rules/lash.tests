// This circle is 400 straight above the tail's root.
const overhead = Spot(620, 120, 35)

expect overhead == Spot { bearing: 900, distance: 400, radius: 35, half_width: 50 }
expect Spot(920, 820, 10).bearing == -450

test "a lash has to reach the near edge" {
  expect Lash { bearing: 900, force: 5000 }.hits(overhead)
  expect not Lash { bearing: 900, force: 4990 }.hits(overhead)
}

test "a lash hits as far to one side as to the other" {
  hit = [797, 798, 1002, 1003].map(bearing => Lash { bearing, force: 6000 }.hits(overhead))
  expect hit == [false, true, true, false]
}

test "an outburst is far wider than a flinch that's let out just in time" {
  expect Lash { bearing: 660, force: 10_000 }.hits(overhead)
  expect not Lash { bearing: 770, force: 9999 }.hits(overhead)
}
