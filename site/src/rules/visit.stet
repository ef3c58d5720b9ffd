// One visit to the dentist, which moves on a tick at a time.
import ./bill { Bill }
import ./dentist { Procedure }
import ./lash { Discomfort, Lash, unbearable }
import ./room { Outcome, Room }
import ./tail { Tail }
import ./teeth { Tooth }

pub const ticks_per_second = 100

// The dentist takes a moment to lean in, so tapping the button gets nothing done.
pub const lean_ticks = 35
pub const flinch_ticks = 60

// Just keeping still is a little uncomfortable.
const fidget_ache = 10

// She gives warning of a pinch this long before it comes.
const warning_ticks = 80

// `holding` counts up to `lean_ticks`, and `flinching` counts up to `flinch_ticks`.
pub type Phase = resting | holding(ticks: Int) | flinching(ticks: Int) | over

pub type Event = flinched(lash: Lash, outcome: Outcome) | treated(Procedure) | pinched | ended

pub type Visit {
  pub readonly teeth: List<Tooth>,
  pub readonly room: Room,
  pub readonly tail: Tail,
  pub readonly phase: Phase = :resting,
  pub readonly discomfort: Discomfort = 0,
  pub readonly flinches: Size = 0,
}
  // Nobody goes home with a bad tooth.
  claim if @phase is :over { @teeth.all(tooth => tooth.is_sound()) }

spec fn Visit.is_mended(self) -> Bool {
  every tooth in @teeth { tooth.needs is none }
}

pub fn Visit.new(take teeth: List<Tooth>, take room: Room, tail: Tail) -> Visit {
  Visit { teeth, room, tail }
}

pub fn Visit.procedure(self) -> Procedure? {
  // She chooses from this visit's teeth, and from the tools that are in reach at this moment.
  claim dentist.is_good_choice(result, @teeth, @room.in_reach)

  dentist.choose(@teeth, @room.in_reach)
}

// The flinch that letting go now would let out.
pub fn Visit.pent_up(self) -> Lash {
  // It starts from wherever the tail has drifted, and has all of his discomfort behind it.
  claim result.bearing == @tail.bearing() and result.force == @discomfort

  Lash { bearing: @tail.bearing(), force: @discomfort }
}

// What letting go now would do, or none if he isn't holding still.
pub fn Visit.forecast(self) -> Outcome? {
  claim (result is not none) == (@phase is :holding(_))

  if @phase is not :holding(_) { return none }
  var imagined = copy @room
  imagined.strike(@pent_up(), in_use: @procedure()?.tool)
}

pub fn Visit.bill(self) -> Bill {
  // The bill is for this visit's room and for all of its flinches, however many there were.
  claim bill.lists_just(result, @room.broken)
  claim bill.charges_for(result, cups: @flinches)
  claim result.total == 4 * @flinches + @room.broken.sum(object => object.price)

  Bill(@room, @flinches)
}

// The discomfort, from 0 to 1.
pub fn Visit.strain(self) -> F64 { F64(@discomfort) / F64(unbearable) }

pub fn Visit.is_dentist_working(self) -> Bool {
  // Once she has leaned in, nothing but a sound mouth keeps her from working.
  claim result == (@phase is :holding(ticks) and ticks >= lean_ticks and not @is_mended())

  @phase is :holding(ticks) and ticks >= lean_ticks and @procedure() is not none
}

pub fn Visit.is_pinch_near(self) -> Bool {
  procedure = @procedure() else return false
  work = @teeth[procedure.tooth].work_until_pinch() else return false
  work <= warning_ticks * @pace(procedure)
}

fn Visit.pace(self, procedure: Procedure) -> teeth.Pace {
  dentist.pace(procedure.tool is not none, @room.has_light)
}

// Moves on by one tick. This is the only way in which other files can change a visit.
pub fn Visit.step(edit self, is_held: Bool) -> Event? {
  // No work is ever undone, even on a treatment that's only half finished.
  claim @teeth.size == old @teeth.size
  claim every i in 0..@teeth.size { @teeth[i].work_left() <= (old @teeth)[i].work_left() }
  claim every i in 0..@teeth.size {
    if (old @teeth)[i].needs is none { @teeth[i].needs is none }
  }

  claim if @flinches != old @flinches { identical(@teeth, old @teeth) }

  // Holding keeps the room safe for as long as it can be borne.
  claim if is_held and old @discomfort < unbearable { identical(@room, old @room) }
  claim if is_held and old @phase is :holding(_) and old @discomfort < unbearable {
    @discomfort > old @discomfort
  }

  // While he holds still, she gets on with the tooth that she chose, and never touches another.
  claim every i in 0..@teeth.size {
    if (old @procedure())?.tooth != i {
      @teeth[i] == (old @teeth)[i]
    } else if is_held and old @is_dentist_working() and old @discomfort < unbearable {
      @teeth[i].work_left() < (old @teeth)[i].work_left()
    }
  }

  // He flinches when a hold is let go or can't be borne, and at no other time.
  claim (result is some(:flinched(_, _)))
    == (old @phase is :holding(_) and (not is_held or old @discomfort == unbearable))

  // That lets out just the flinch that was pent up, which does to the room just what was forecast.
  // Nothing else changes the room.
  claim if result is some(:flinched(lash, outcome)) {
    lash == old @pent_up()
      and @discomfort == 0
      and some(outcome) == old @forecast()
      and outcome.describes(old @room, @room)
      and room.breaks_what_it_hits(lash, old @room, @room)
      and room.moves_what_it_hits(lash, in_use: (old @procedure())?.tool, old @room, @room)
      and room.spins_what_it_hits(lash, old @room, @room)
  } else {
    identical(@room, old @room)
  }

  // Each flinch is counted once, so he's never charged for one that he didn't have.
  claim @flinches == old @flinches + (if result is some(:flinched(_, _)) { 1 } else { 0 })

  // What's broken stays broken, and so stays on the bill.
  claim every object in old @room.broken { @room.broken.has(object) }

  event = @respond(is_held)
  @tail.drift(@strain())
  event
}

fn Visit.respond(edit self, is_held: Bool) -> Event? {
  match @phase {
    :resting => if is_held { @phase = :holding(0) }
    :holding(_) if not is_held or @discomfort == unbearable => return @flinch()
    :holding(ticks) if ticks < lean_ticks => {
      @phase = :holding(ticks + 1)
      @suffer(fidget_ache)
    }
    :holding(_) => return @work()
    :flinching(ticks) if ticks < flinch_ticks => @phase = :flinching(ticks + 1)
    :flinching(_) => return @settle()
    :over => {}
  }

  none
}

fn Visit.suffer(edit self, ache: Size) { @discomfort = min(@discomfort + ache, unbearable) }

fn Visit.work(edit self) -> Event? {
  // With every tooth done, there's still a last flinch to hold in and let out.
  procedure = @procedure() else {
    @suffer(fidget_ache)
    return none
  }

  pace = @pace(procedure)
  pinches = @teeth[procedure.tooth].work_until_pinch() is some(work) and work <= pace
  is_finished = @teeth[procedure.tooth].treat(pace)
  @suffer(procedure.treatment.ache)
  if pinches {
    @suffer(procedure.treatment.pinch)
    return :pinched
  }

  if is_finished { :treated(procedure) } else { none }
}

fn Visit.flinch(edit self) -> Event {
  lash = @pent_up()
  outcome = @room.strike(lash, in_use: @procedure()?.tool)
  @flinches += 1
  @discomfort = 0
  @phase = :flinching(0)
  :flinched(lash, outcome)
}

fn Visit.settle(edit self) -> Event? {
  if @procedure() is not none {
    @phase = :resting
    return none
  }

  @phase = :over
  :ended
}
