// These play whole visits, to check that care is rewarded and that no cheap trick is.

fn play(appointment: Appointment, seed: Int, should_let_go: fn(Visit) -> Bool) -> Visit {
  var played = appointment.begin(seed)
  while played.phase is not :over { _ = played.step(is_held: not should_let_go(played)) }
  played
}

fn is_clear(now: Visit) -> Bool { now.forecast()?.is_harmful() == false }

// This only looks every fifth of a second, so it counts on no gap that a person would miss.
fn has_later_chance(now: Visit) -> Bool {
  var later = copy now
  loop {
    for _ in 0..20 { _ = later.step(is_held: true) }
    if later.flinches > now.flinches { return false }
    if is_clear(later) { return true }
  }
}

// A careful patient lets go when the way is clear, if that helps or is the last chance.
fn is_good_moment(now: Visit) -> Bool {
  if now.discomfort < 2000 or not is_clear(now) { return false }
  outcome = now.forecast() else return false
  outcome.fetched != [] or outcome.lamp == :spun_back or not has_later_chance(now)
}

test "a careful patient breaks nothing, and makes par" {
  appointment = each(Appointment.all)
  played = play(appointment, each(0..6), is_good_moment)
  expect played.room.broken == [] and played.bill().total <= appointment.par
}

test "never letting go costs more than twice par, wherever the tail is at the start" {
  appointment = each(Appointment.all)
  var played = appointment.begin(each(1..=6))
  for _ in 0..each(0, 150, 300, 450, 600, 750) { _ = played.step(is_held: false) }
  while played.phase is not :over { _ = played.step(is_held: true) }
  expect played.bill().total > 2 * appointment.par
}

test "flinches too small to break anything cost more than par in tea" {
  appointment = each(Appointment.all)
  expect play(appointment, 1, now => now.discomfort >= 1300).flinches * 4 > appointment.par
}

expect [35, 36, 70, 71, 140, 141].map(total => Appointment.checkup.verdict(total))
  == [:model, :brave, :brave, :handful, :handful, :disaster]

expect [60, 61, 120, 121, 240, 241].map(total => Appointment.toffee.verdict(total))
  == [:model, :brave, :brave, :handful, :handful, :disaster]

expect Appointment.all.map(appointment => appointment.next) == [some(:toffee), some(:knight), none]

test "each appointment has worse teeth, fewer tools to hand and more to break" {
  visits = Appointment.all.map(appointment => appointment.begin(0))
  expect visits.map(begun => begun.teeth.count(tooth => not tooth.is_sound())) == [3, 5, 8]
  expect visits.map(begun => begun.room.in_reach.size) == [4, 2, 1]
  expect visits.map(begun => begun.room.objects.size) == [11, 13, 15]
  expect visits.map(begun => begun.room.has_light) == [true, true, false]
}

// The number of the tooth in each treatment that's finished, the ticks that it all took, and the
// bill.
fn course_of(appointment: Appointment, lets_go_at: Int) -> (Text, Int, Int) {
  var played = appointment.begin(0), order = "", ticks = 0
  while played.phase is not :over {
    ticks += 1
    if played.step(is_held: played.discomfort < lets_go_at) is some(:treated(procedure)) {
      order.add("{procedure.tooth + 1}")
    }
  }

  (order, ticks, played.bill().total)
}

// These were recorded from the game, so they fail on any change to how a visit plays.
test "a visit in which he never points plays as it was recorded" {
  (appointment, lets_go_at, course) = each(
    (Appointment.checkup, 3000, ("27247", 3785, 78)),
    (Appointment.checkup, 7000, ("22477", 3305, 113)),
    (Appointment.checkup, 10_000, ("22774", 3030, 232)),
    (Appointment.toffee, 3000, ("13861823", 6611, 151)),
    (Appointment.toffee, 7000, ("18621833", 4912, 152)),
    (Appointment.toffee, 10_000, ("32113868", 5317, 438)),
    (Appointment.knight, 3000, ("6183524375247", 18_998, 368)),
    (Appointment.knight, 7000, ("6247241873535", 7229, 239)),
    (Appointment.knight, 10_000, ("6132845247357", 7488, 651)),
  )
  expect course_of(appointment, lets_go_at) == course
}
