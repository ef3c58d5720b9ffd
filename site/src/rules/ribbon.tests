import ./holds { first_hold, outlook_at, unbroken_holds }

fn runs(seen: Outlook) -> List<(Int, Int, Headline)> {
  stretches(seen).map(stretch => (Int(stretch.from), Int(stretch.to), stretch.headline))
}

test "at the checkup's first press, there's a pinch ahead and no outburst in view" {
  seen = outlook_at(first_hold(:checkup, 0), 0)
  expect runs(seen)
    == [(0, 177, :clear), (177, 233, :scattered), (233, 268, :clear), (268, 300, :lamp_away)]
  expect marks(seen) == [Mark { time: 210, milestone: :pinch }]
}

test "four seconds on, the ribbon ends at the outburst" {
  seen = outlook_at(first_hold(:checkup, 0), 400)
  all = runs(seen)
  expect all[0].0 == 400
  expect all[all.size - 3..]
    == [(577, 614, :breakage(55)), (614, 632, :fetch([:drill])), (632, 640, :breakage(14))]
  expect marks(seen) == [Mark { time: 640, milestone: :outburst(136) }]
}

test "a mark is in view from three seconds ahead until it has passed" {
  begun = first_hold(:checkup, 0)
  expect [210, 211, 340, 341, 640].map(now => marks(outlook_at(begun, now)).map(mark => mark.time))
    == [[210], [], [], [640], [640]]
  expect runs(outlook_at(begun, 640)) == []
}

test "a spell can be part clear and part helpful" {
  begun = first_hold(:toffee, 0)
  expect runs(outlook_at(begun, 0))[..3]
    == [(0, 71, :clear), (71, 125, :fetch([:pliers])), (125, 166, :clear)]
  expect marks(outlook_at(begun, 300)) == [Mark { time: 375, milestone: :outburst(231) }]
}

test "each hold that follows an outburst has its own marks" {
  holds = unbroken_holds()
  expect marks(outlook_at(holds[1], 300)) == [Mark { time: 375, milestone: :outburst(80) }]
  expect marks(outlook_at(holds[2], 700)) == [Mark { time: 770, milestone: :outburst(none) }]
  expect marks(outlook_at(holds[3], 0)) == [Mark { time: 73, milestone: :last_tooth }]
  expect marks(outlook_at(holds[3], 74)) == []
}

test "the last chance is picked out for as long as any of it is in view" {
  begun = first_hold(:checkup, 0)
  expect [314, 315, 400, 631, 632].map(
    now => last_chance(outlook_at(begun, now)).map(spell => (spell.from, spell.to))
  ) == [none, some((614, 615)), some((614, 632)), some((631, 632)), none]
}
