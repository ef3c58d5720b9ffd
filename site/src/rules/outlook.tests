import ./appointments { Appointment }
import ./visit { Event }

fn first_hold(appointment: Appointment, seed: Int) -> Visit {
  stepped(appointment.begin(seed), is_held: true).0
}

fn held_for(take visit: Visit, ticks: Int) -> Visit {
  for _ in 0..ticks { _ = visit.step(is_held: true) }
  visit
}

test "each glimpse is just what comes of holding on until then and letting go" (
  appointment: Appointment,
  seed: u16,
  earlier: [(u8, Bool); 8],
) {
  var visit = appointment.begin(seed)
  for (ticks, is_held) in earlier {
    for _ in 0..ticks { _ = visit.step(is_held) }
  }

  while visit.phase is not :resting | :over { _ = visit.step(is_held: false) }
  _ = visit.step(is_held: true)
  if visit.phase is :over { return }

  var last_event: Event? = none
  for foreseen in Outlook(visit).glimpses.value {
    expect stepped(visit, is_held: false).1 == some(:flinched(foreseen.lash, foreseen.outcome))
    expect foreseen.is_pinch == (last_event is some(:pinched))
    expect foreseen.is_mended == visit.teeth.all(tooth => tooth.is_sound())
    last_event = visit.step(is_held: true)
  }

  expect last_event is some(:flinched(lash, _)) and lash.is_outburst()
}

test "letting go around the drill gives the bills that were foreseen" {
  (time, breakages, total) = each((613, 55, 59), (614, 0, 4), (631, 0, 4), (632, 14, 18))
  begun = first_hold(:checkup, 0)
  expect Outlook(begun).glimpses[time].outcome.broken.sum(object => object.price) == breakages
  after = stepped(held_for(begun, time), is_held: false).0
  expect after.bill().total == total and after.room.in_reach.has(:drill)
}

expect Outlook(first_hold(:checkup, 0)).end() == 640
expect Outlook(first_hold(:toffee, 0)).end() == 375
