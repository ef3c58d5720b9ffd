// One visit to the dentist, which moves on a tick at a time.
import ./bill { Bill }
import ./dentist { Procedure }
import ./lash { Discomfort, Lash, unbearable }
import ./room { Outcome, Room }
import ./tail { Tail }
import ./teeth { Tooth }

pub const ticks_per_second = 100

// The dentist takes a moment to lean in, so tapping the button gets nothing done.
pub const lean_ticks = 35
pub const flinch_ticks = 60

// Just keeping still is a little uncomfortable.
const fidget_ache = 10

// She gives warning of a pinch this long before it comes.
const warning_ticks = 80

// `holding` counts up to `lean_ticks`, and `flinching` counts up to `flinch_ticks`.
pub type Phase = resting | holding(ticks: Int) | flinching(ticks: Int) | over

pub type Event = flinched(lash: Lash, outcome: Outcome) | treated(Procedure) | pinched | ended

// `asked` is the position of the tooth that he has asked for, so there's never more than one.
pub type Visit {
  pub readonly teeth: List<Tooth>,
  pub readonly room: Room,
  pub readonly tail: Tail,
  pub readonly phase: Phase = :resting,
  pub readonly discomfort: Discomfort = 0,
  pub readonly flinches: Size = 0,
  pub readonly asked: Int? = none,
}
  // A sound tooth is never asked for.
  claim if @asked is some(position) {
    0 <= position < @teeth.size and @teeth[position].needs is not none
  }
  // Nobody goes home with a bad tooth.
  claim if @phase is :over { @is_mended() }
  // Discomfort only builds during a hold, so nobody goes home with a flinch still pent up. It
  // starts slowly enough that she always has time to lean in.
  claim match @phase {
    :holding(ticks) =>
      0 <= ticks <= lean_ticks and (ticks == lean_ticks or @discomfort == ticks * fidget_ache)
    :flinching(ticks) => 0 <= ticks <= flinch_ticks and @discomfort == 0
    :resting | :over => @discomfort == 0
  }
  // No work is ever undone, even on a treatment that's only half finished.
  claim every pub method {
    @teeth.size == old @teeth.size and every i in 0..@teeth.size {
      @teeth[i].work_left() <= (old @teeth)[i].work_left()
        and (if (old @teeth)[i].needs is none { @teeth[i].needs is none })
    }
  }
  // What's broken stays broken, and so stays on the bill.
  claim every pub method {
    every object in old @room.broken { @room.broken.has(object) }
  }
  // No cup of tea ever comes off the bill either.
  claim every pub method { @flinches >= old @flinches }
  // Once he has gone home, the bill is final.
  claim every pub method {
    if old @phase is :over {
      @phase is :over and identical(@room, old @room) and @flinches == old @flinches
    }
  }

spec fn Visit.is_mended(self) -> Bool {
  every tooth in @teeth { tooth.needs is none }
}

// The most ticks that the visit could last if the button stayed down. It's very generous, since it
// allows an outburst, and the wait for her to lean in again, after every scrap of work.
spec fn Visit.ticks_to_go(self) -> Int {
  work = @teeth.sum(tooth => tooth.work_left())

  // Each round of holding and flinching has three ticks that only change the phase. One starts the
  // hold, one starts the flinch and one ends it.
  phase_changes = 3

  // His discomfort rises by at least 1 in each tick of a hold.
  last_hold = unbearable + flinch_ticks + phase_changes
  if work == 0 {
    return match @phase {
      :resting => last_hold
      :holding(_) => last_hold - 1 - @discomfort
      :flinching(ticks) => flinch_ticks + 1 - ticks
      :over => 0
    }
  }

  // This is the wait from an outburst until she works again.
  delay = flinch_ticks + lean_ticks + phase_changes
  last_hold + work * (delay + 1) + match @phase {
    :holding(ticks) => if @discomfort == unbearable { delay } else { lean_ticks - ticks }
    :flinching(ticks) => delay - 1 - ticks
    :resting | :over => lean_ticks + 1
  }
}

pub fn Visit.new(take teeth: List<Tooth>, take room: Room, tail: Tail) -> Visit {
  Visit { teeth, room, tail }
}

pub fn Visit.procedure(self) -> Procedure? {
  // She chooses from this visit's teeth, and from the tools that are in reach at this moment.
  claim dentist.is_good_choice(result, @teeth, @room.in_reach)

  // She takes the tooth that he has asked for whenever she can, and otherwise keeps her own order.
  claim if @asked is some(position)
      and dentist.can_turn_to(@teeth[position], @teeth, @room.in_reach) {
    result?.tooth == position
  } else {
    result == dentist.choose(@teeth, @room.in_reach)
  }

  asked = @asked else return dentist.choose(@teeth, @room.in_reach)
  dentist.oblige(asked, @teeth, @room.in_reach)
}

// The flinch that letting go now would let out.
pub fn Visit.pent_up(self) -> Lash {
  // It starts from wherever the tail has drifted, and has all of his discomfort behind it.
  claim result.bearing == @tail.bearing() and result.force == @discomfort

  Lash { bearing: @tail.bearing(), force: @discomfort }
}

// What letting go now would do, or none if he isn't holding still.
pub fn Visit.forecast(self) -> Outcome? {
  claim (result is not none) == (@phase is :holding(_))

  if @phase is not :holding(_) { return none }
  var imagined = copy @room
  imagined.strike(@pent_up(), in_use: @procedure()?.tool)
}

pub fn Visit.bill(self) -> Bill {
  // The bill is for this visit's room and for all of its flinches, however many there were.
  claim bill.lists_just(result, @room.broken)
  claim bill.charges_for(result, cups: @flinches)
  claim result.total == 4 * @flinches + @room.broken.sum(object => object.price)

  Bill(@room, @flinches)
}

// The discomfort, from 0 to 1.
pub fn Visit.strain(self) -> F64 { F64(@discomfort) / F64(unbearable) }

pub fn Visit.is_dentist_working(self) -> Bool {
  // Once she has leaned in, nothing but a sound mouth keeps her from working.
  claim result == (@phase is :holding(ticks) and ticks >= lean_ticks and not @is_mended())

  @phase is :holding(ticks) and ticks >= lean_ticks and @procedure() is not none
}

pub fn Visit.is_pinch_near(self) -> Bool {
  procedure = @procedure() else return false
  work = @teeth[procedure.tooth].work_until_pinch() else return false
  work <= warning_ticks * @pace(procedure)
}

fn Visit.pace(self, procedure: Procedure) -> teeth.Pace {
  dentist.pace(procedure.tool is not none, @room.has_light)
}

// Asks for a tooth, or takes the request back if it's the one that was asked for.
pub fn Visit.point_at(edit self, position: Int) {
  // It changes nothing but the request, so it costs nothing and loses none of her work.
  claim identical(self, Visit { ..old self, asked: @asked })

  // It works just between holds, and just on a tooth that needs work.
  claim if @phase is :resting | :flinching(_)
      and 0 <= position < @teeth.size
      and not @teeth[position].is_sound() {
    if old @asked == position { @asked is none } else { @asked == position }
  } else {
    @asked == old @asked
  }

  if @phase is :holding(_) or @teeth.get(position)?.needs is none { return }
  @asked = if @asked == position { none } else { some(position) }
}

// The visit after pointing at a tooth.
pub fn pointed(take visit: Visit, position: Int) -> Visit {
  visit.point_at(position)
  visit
}

// Moves on by one tick. Apart from pointing, it's the only way for other files to change a visit.
pub fn Visit.step(edit self, is_held: Bool) -> Event? {
  // A flinch leaves the teeth alone, and she can only work while he's holding still.
  claim if @flinches != old @flinches { identical(@teeth, old @teeth) }
  claim if not is_held or not old @is_dentist_working() { identical(@teeth, old @teeth) }

  // Holding keeps the room safe for as long as it can be borne. The two claims about flinching
  // imply this. It stays because it's the player's side of the bargain, and would catch a change
  // to when he flinches that was made in both the code and those claims.
  claim if is_held and old @discomfort < unbearable { identical(@room, old @room) }

  // Until then, his discomfort keeps rising.
  claim if is_held and old @phase is :holding(_) and old @discomfort < unbearable {
    @discomfort > old @discomfort
  }

  // While he holds still, she gets on with the tooth that she chose, and never touches another.
  claim every i in 0..@teeth.size {
    if (old @procedure())?.tooth != i {
      @teeth[i] == (old @teeth)[i]
    } else if is_held and old @is_dentist_working() and old @discomfort < unbearable {
      @teeth[i].work_left() < (old @teeth)[i].work_left()
    }
  }

  // A request stands until its tooth is sound, whatever happens, and none is made but by pointing.
  claim if old @asked is some(position) and not @teeth[position].is_sound() {
    @asked == position
  } else {
    @asked is none
  }

  // He flinches when a hold is let go or can't be borne, and at no other time.
  claim (result is some(:flinched(_, _)))
    == (old @phase is :holding(_) and (not is_held or old @discomfort == unbearable))

  // That lets out just the flinch that was pent up, which does to the room just what was forecast.
  // Nothing else changes the room.
  claim if result is some(:flinched(lash, outcome)) {
    lash == old @pent_up()
      and @discomfort == 0
      and some(outcome) == old @forecast()
      and outcome.describes(old @room, @room)
      and room.breaks_what_it_hits(lash, old @room, @room)
      and room.moves_what_it_hits(lash, in_use: (old @procedure())?.tool, old @room, @room)
      and room.spins_what_it_hits(lash, old @room, @room)
  } else {
    identical(@room, old @room)
  }

  // Each flinch is counted once, so he's never charged for one that he didn't have.
  claim @flinches == old @flinches + (if result is some(:flinched(_, _)) { 1 } else { 0 })

  // He goes home just when his teeth are sound and the last flinch has played out, held or not.
  claim (result is some(:ended)) == (old @is_mended() and old @phase == :flinching(flinch_ticks))
  claim (@phase is :over) == (old @phase is :over or result is some(:ended))

  // A flinch always plays out. Then he's at rest again, unless he has gone home.
  claim if result is some(:flinched(_, _)) { @phase == :flinching(0) }
  claim if old @phase is :flinching(ticks) {
    if ticks < flinch_ticks { @phase == :flinching(ticks + 1) } else { @phase is :resting | :over }
  }

  // The button always starts a hold when he's at rest, and nothing else does.
  claim if old @phase is :resting {
    @phase == (if is_held { :holding(0) } else { :resting })
  }

  // Holding on always brings the end nearer.
  claim if is_held and old @phase is not :over { 0 <= @ticks_to_go() < old @ticks_to_go() }

  event = @respond(is_held)
  @tail.drift(@strain())
  event
}

// The visit after one step, and what happened in it.
pub fn stepped(take visit: Visit, is_held: Bool) -> (Visit, Event?) {
  event = visit.step(is_held)
  (visit, event)
}

fn Visit.respond(edit self, is_held: Bool) -> Event? {
  match @phase {
    :resting => if is_held { @phase = :holding(0) }
    :holding(_) if not is_held or @discomfort == unbearable => return @flinch()
    :holding(ticks) if ticks < lean_ticks => {
      @phase = :holding(ticks + 1)
      suffer(edit @discomfort, fidget_ache)
    }
    :holding(_) => return @work()
    :flinching(ticks) if ticks < flinch_ticks => @phase = :flinching(ticks + 1)
    :flinching(_) => return @settle()
    :over => {}
  }

  none
}

fn suffer(edit discomfort: Discomfort, ache: Size) {
  discomfort = min(discomfort + ache, unbearable)
}

fn Visit.work(edit self) -> Event? {
  proved require @phase == :holding(lean_ticks)

  // With every tooth done, there's still a last flinch to hold in and let out.
  procedure = @procedure() else {
    suffer(edit @discomfort, fidget_ache)
    return none
  }

  pace = @pace(procedure)
  pinches = @teeth[procedure.tooth].work_until_pinch() is some(work) and work <= pace
  is_finished = @teeth[procedure.tooth].treat(pace)
  if @asked == procedure.tooth and @teeth[procedure.tooth].is_sound() { @asked = none }
  suffer(edit @discomfort, procedure.treatment.ache)
  if pinches {
    suffer(edit @discomfort, procedure.treatment.pinch)
    return :pinched
  }

  if is_finished { :treated(procedure) } else { none }
}

fn Visit.flinch(edit self) -> Event {
  lash = @pent_up()
  outcome = @room.strike(lash, in_use: @procedure()?.tool)
  @flinches += 1
  @discomfort = 0
  @phase = :flinching(0)
  :flinched(lash, outcome)
}

fn Visit.settle(edit self) -> Event? {
  proved require @phase is :flinching(_)

  if @procedure() is not none {
    @phase = :resting
    return none
  }

  @phase = :over
  :ended
}

// Whatever has happened so far, holding on finishes the visit. The page has no use for this
// function, which is here so that the rule is proved.
fn Visit.hold_to_the_end(edit self) {
  claim terminates
  claim @phase is :over

  while @phase is not :over {
    decreases @ticks_to_go()

    _ = @step(is_held: true)
  }
}
