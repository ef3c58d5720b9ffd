import ./appointments { Appointment }
import ./holds { first_hold, unbroken_holds }
import ./visit { Event }

fn held_for(take visit: Visit, ticks: Int) -> Visit {
  for _ in 0..ticks { _ = visit.step(is_held: true) }
  visit
}

test "each glimpse is just what comes of holding on until then and letting go" (
  appointment: Appointment,
  seed: u16,
  earlier: [(u8, Bool); 8],
) {
  var visit = appointment.begin(seed)
  for (ticks, is_held) in earlier {
    for _ in 0..ticks { _ = visit.step(is_held) }
  }

  while visit.phase is not :resting | :over { _ = visit.step(is_held: false) }
  _ = visit.step(is_held: true)
  if visit.phase is :over { return }

  var last_event: Event? = none
  for foreseen in Outlook(visit).glimpses.value {
    expect stepped(visit, is_held: false).1 == some(:flinched(foreseen.lash, foreseen.outcome))
    expect foreseen.is_pinch == (last_event is some(:pinched))
    expect foreseen.is_mended == visit.teeth.all(tooth => tooth.is_sound())
    last_event = visit.step(is_held: true)
  }

  expect last_event is some(:flinched(lash, _)) and lash.is_outburst()
}

test "letting go around the drill gives the bills that were foreseen" {
  (time, breakages, total) = each((613, 55, 59), (614, 0, 4), (631, 0, 4), (632, 14, 18))
  begun = first_hold(:checkup, 0)
  expect Outlook(begun).glimpses[time].outcome.broken.sum(object => object.price) == breakages
  after = stepped(held_for(begun, time), is_held: false).0
  expect after.bill().total == total and after.room.in_reach.has(:drill)
}

expect Outlook(first_hold(:checkup, 0)).end() == 640
expect Outlook(first_hold(:toffee, 0)).end() == 375

// The outlook at each tick of a hold.
fn each_tick(begun: Visit) -> List<Outlook> {
  var outlook = Outlook(begun)
  var all: List<Outlook> = [outlook]
  while outlook.now < outlook.end() {
    outlook.advance()
    all.push(outlook)
  }

  all
}

fn beats(begun: Visit) -> List<Int> {
  each_tick(begun).filter(outlook => outlook.is_on_beat()).map(outlook => Int(outlook.now))
}

test "the last chance is the last spell of 0.15 s or more, and three beats count it in" {
  (appointment, seed, from, to, counted) = each(
    (Appointment.checkup, 0, 614, 632, [472, 522, 572]),
    (Appointment.toffee, 0, 0, 166, [6, 56, 106]),
    (Appointment.checkup, 31, 613, 628, [468, 518, 568]),
    (Appointment.checkup, 12, 374, 397, [237, 287, 337]),
  )
  begun = first_hold(appointment, seed)
  expect Outlook(begun).last_chance == Spell { from, to } and beats(begun) == counted
}

test "a spell that's too short isn't a chance" {
  toffee = each_tick(first_hold(:toffee, 0))
  expect [0, 165, 166, 230, 375].map(time => toffee[time].countdown())
    == [:open(166), :open(1), :missed, :missed, :missed]
  expect [229, 230, 231].map(time => toffee[0].glimpses[time].outcome.is_harmful())
    == [true, false, true]

  checkup = Outlook(first_hold(:checkup, 12))
  expect [612, 613, 626, 627].map(time => checkup.glimpses[time].outcome.is_harmful())
    == [true, false, false, true]
}

test "a beat that would come before the press is skipped" {
  for idle in 0..900 by 5 {
    var visit = Appointment.knight.begin(0)
    for _ in 0..idle { _ = visit.step(is_held: false) }
    _ = visit.step(is_held: true)
    end = Outlook(visit).last_chance?.to else panic("the first moments are always clear")
    expect beats(visit) == [end - 160, end - 110, end - 60].filter(time => time >= 0)
  }
}

test "a last chance can end at the outburst" {
  second = Outlook(unbroken_holds()[1])
  expect second.last_chance == Spell { from: 360, to: 375 } and second.end() == 375
}

test "once the last tooth is done, the count stops" {
  fourth = unbroken_holds()[3]
  expect beats(fourth) == [] and (Outlook(fourth).last_chance?.to else 0) > 73 + 160
  for outlook in each_tick(fourth) {
    expect (outlook.countdown() == :all_done) == (outlook.now >= 73)
  }
}

test "a hold is foreseen with the tooth that was asked for" {
  var begun = Appointment.toffee.begin(0)
  begun.point_at(1)
  _ = begun.step(is_held: true)
  ahead = Outlook(begun)
  expect ahead.last_chance == Spell { from: 386, to: 408 } and ahead.end() == 500
  expect ahead.glimpses.find_where(moment => moment.is_pinch) == 460
  expect held_for(begun, 501).bill().total == 179
}
