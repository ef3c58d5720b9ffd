// A visit, and the keys and fingers that hold it still. This is all that the player can do to it.
// A press or a release takes a step of its own, since it may be over before the clock next ticks.
import ./rules/appointments { Appointment }
import ./rules/guide { Guide }
import ./rules/outlook { Outlook }
import ./rules/records { Records }
import ./rules/visit { Event, Visit, pointed, stepped }
import ./scene { Scene }

// The manticore holds still for as long as any key or finger is down.
pub type Grip = key(Text) | pointer(Int)

pub type Chair {
  pub readonly scene: Scene,
  pub readonly guide: Guide,
  pub readonly is_paused: Bool = false,
  grips: Set<Grip> = Set(),
}
  // A hold never outlasts the player's grip on it, however briefly, unless the game is paused.
  claim if @is_holding() { @is_held() or @is_paused }
  claim if @is_paused {
    not @is_held() and @scene.visit.phase is :holding(_) | :flinching(_)
  }
  // The button goes when the visit ends, so its release would never be heard.
  claim if @scene.visit.phase is :over { not @is_held() }
  // The guide never runs ahead of the visit or falls behind it, so a pause freezes it too.
  claim @guide.is_at(@scene.visit)
  // A visit stops being unaided just when the guide is on during a hold, paused or not.
  claim every pub method {
    @is_unaided() == (old @is_unaided() and not (@guide.is_on and @is_holding()))
  }

pub fn Chair.new(take visit: Visit, is_guided: Bool) -> Chair {
  proved require visit.phase is :resting
  claim identical(result.scene.visit, visit) and not result.is_held() and not result.is_paused
  claim result.is_unaided() and result.guide.is_on == is_guided

  Chair { scene: Scene(visit), guide: Guide(is_on: is_guided) }
}

pub fn Chair.is_held(self) -> Bool { @grips.size > 0 }

pub fn Chair.is_unaided(self) -> Bool { not @guide.was_seen }

spec fn Chair.is_holding(self) -> Bool { @scene.visit.phase is :holding(_) }

// The player is away, and nothing will happen until they press again.
spec fn Chair.is_waiting(self) -> Bool {
  not @is_held() and (@is_paused or @scene.visit.phase is :resting | :over)
}

pub fn Chair.hold(edit self, grip: Grip) {
  claim if @scene.visit.phase is not :over {
    every other: Grip {
      @grips.has(other) == (other == grip or old @grips.has(other))
    }
  }

  claim not @is_paused

  // A press always starts a hold when he's at rest, however soon it's over.
  claim if old @scene.visit.phase is :resting {
    @scene.visit.phase == :holding(0)
      and identical(@scene.visit, stepped(old @scene.visit, is_held: true).0)
  } else {
    identical(@scene.visit, old @scene.visit)
  }

  if @scene.visit.phase is :over { return }
  _ = @grips.add(grip)
  @is_paused = false
  if @scene.visit.phase is :resting { _ = step(edit @scene, edit @guide, is_held: true) }
}

pub fn Chair.let_go(edit self, grip: Grip) -> Event? {
  claim every other: Grip {
    @grips.has(other) == (other != grip and old @grips.has(other))
  }

  claim @is_paused == old @is_paused

  // Lifting the last key or finger lets out the flinch that was pent up at that moment.
  claim if old @is_holding() and old @is_held() and not @is_held() {
    result is some(:flinched(lash, outcome))
      and lash == old @scene.visit.pent_up()
      and some(outcome) == old @scene.visit.forecast()
      and identical((@scene.visit, result), stepped(old @scene.visit, is_held: false))
  } else {
    result is none and identical(@scene.visit, old @scene.visit)
  }

  _ = @grips.swap_remove(grip)
  if @grips.size > 0 or @is_paused or @scene.visit.phase is not :holding(_) { return none }
  step(edit @scene, edit @guide, is_held: false)
}

// A hold that's cut off, as by another window, wasn't let go. So it waits for the next press, and
// so does a flinch, which could otherwise end the visit unseen.
pub fn Chair.interrupt(edit self) {
  claim identical(@scene.visit, old @scene.visit) and @is_waiting()

  @is_paused = @scene.visit.phase is :holding(_) | :flinching(_)
  @grips = Set()
}

pub fn Chair.turn_guide(edit self, is_on: Bool) {
  claim @guide.is_on == is_on

  // It makes no difference to the visit, and doesn't interrupt a hold.
  claim identical(@scene, old @scene) and @grips == old @grips and @is_paused == old @is_paused

  @guide.turn(is_on)
}

pub fn Chair.point_at(edit self, position: Int) {
  // The page's visit changes just as the rules say.
  claim identical(@scene.visit, pointed(old @scene.visit, position))

  // It never starts a hold, ends a pause or stops a visit from being unaided.
  claim @scene.visit.phase == old @scene.visit.phase and @grips == old @grips
  claim @is_paused == old @is_paused and @is_unaided() == old @is_unaided()

  @scene.point_at(position)
}

pub fn Chair.tick(edit self) -> Event? {
  // The clock moves the visit on by one step of the rules, unless it's paused.
  claim if old @is_paused {
    result is none and identical(self, old self)
  } else {
    identical((@scene.visit, result), stepped(old @scene.visit, old @is_held()))
  }

  // Behind a dialog or another window, he neither flinches nor goes home.
  claim if old @is_waiting() { @is_waiting() and result is none }

  // He's never charged for a flinch that the player didn't let out, except for an outburst.
  claim if result is some(:flinched(lash, _)) { lash.is_outburst() }

  // It only takes the player's grip away when the visit ends, and never pauses or resumes.
  claim if result is some(:ended) { @scene.visit.phase is :over } else { @grips == old @grips }
  claim @is_paused == old @is_paused

  if @is_paused { return none }
  event = step(edit @scene, edit @guide, is_held: @is_held())
  prove if @scene.visit.phase is :over { event is some(:ended) or not @is_held() }
  if event is some(:ended) { @grips = Set() }
  event
}

pub fn Chair.note_bill(self, appointment: Appointment, edit records: Records) {
  // A visit in which the guide was seen never sets an unaided best.
  claim if @guide.was_seen {
    every any_one: Appointment {
      records.best_unaided(any_one) == old records.best_unaided(any_one)
    }
  }

  records.note(appointment, @scene.visit.bill().total, is_unaided: @is_unaided())
}

fn step(edit scene: Scene, edit guide: Guide, is_held: Bool) -> Event? {
  proved require guide.is_at(scene.visit)

  event = scene.step(is_held)
  guide.follow(scene.visit)
  event
}

// What the guide shows for a moment is just what comes of holding on until then and letting go. The
// page has no use for this function, which is here so that the rule is proved.
fn Chair.let_go_at(edit self, time: Size, grip: Grip, shown: Outlook) -> Event? {
  proved require identical(@guide.showing(), some(shown)) and shown.now <= time <= shown.end()
  proved require @grips.size == 1 and @grips.has(grip)
  claim result is some(:flinched(lash, outcome))
    and lash == shown.glimpses[time].lash
    and outcome == shown.glimpses[time].outcome

  for now in shown.now..time {
    invariant @guide.showing() is some(ahead)
      and ahead.now == now
      and identical(ahead.glimpses, shown.glimpses)
    invariant @grips == old @grips

    _ = @tick()
  }

  prove shown.glimpses[time].lash == @scene.visit.pent_up()
  prove some(shown.glimpses[time].outcome) == @scene.visit.forecast()
  @let_go(grip)
}
