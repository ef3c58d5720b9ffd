// All that lies ahead in a hold. Nothing that the player does can change that until they let go, so
// it's worked out once, by playing a copy of the visit. Times are in ticks since the hold began.
import ./chance { Countdown, Spell }
import ./lash { Lash, unbearable }
import ./room { Outcome }
import ./visit { Visit, stepped }

// One moment of a hold: what letting go would do then, and how her work stands.
pub data Glimpse { lash: Lash, outcome: Outcome, is_pinch: Bool, is_mended: Bool }

spec fn Glimpse.is_of(self, visit: Visit) -> Bool {
  @lash == visit.pent_up()
    and some(@outcome) == visit.forecast()
    and @is_mended == (visit.procedure() is none)
}

// Holding on for one tick leads from one to the other.
spec fn follows(before: Visit, after: Visit, is_pinch: Bool) -> Bool {
  identical(after, stepped(before, is_held: true).0)
    and is_pinch == (stepped(before, is_held: true).1 is some(:pinched))
}

// There's a glimpse for each tick from the press to the outburst, and `visits` has the visit that
// each one was taken from.
pub type Outlook {
  pub readonly glimpses: Frozen<List<Glimpse>>,
  pub readonly last_chance: Spell?,
  pub readonly now: Size = 0,
  visits: ProofOnly<List<Visit>>,
}
  claim 0 <= @now < @glimpses.size and @visits.size == @glimpses.size
  claim every time in 0..@glimpses.size { @glimpses[time].is_of(@visits[time]) }
  // Each moment is what comes of holding on through the one before.
  claim every time in 1..@glimpses.size {
    follows(@visits[time - 1], @visits[time], @glimpses[time].is_pinch)
  }
  // It goes as far as the outburst, and nothing follows that.
  claim every time in 0..@glimpses.size {
    @glimpses[time].lash.is_outburst() == (time == @glimpses.size - 1)
  }
  claim chance.is_last_chance(@last_chance, harm_before_outburst(@glimpses.value))

// The outlook's present moment is this very visit.
pub spec fn Outlook.is_at(self, visit: Visit) -> Bool { identical(@visits[@now], visit) }

pub fn Outlook.new(visit: Visit) -> Outlook {
  proved require visit.phase is :holding(_)
  claim result.is_at(visit) and result.now == 0

  var imagined = copy visit
  var glimpses: List<Glimpse> = [glimpse(imagined, is_pinch: false)]
  var visits: ProofOnly<List<Visit>> = proof_only([imagined])
  while imagined.discomfort < unbearable {
    invariant imagined.phase is :holding(_) and visits.size == glimpses.size > 0
    invariant identical(visits[0], visit) and identical(visits[visits.size - 1], imagined)
    invariant every time in 0..glimpses.size { glimpses[time].is_of(visits[time]) }
    invariant every time in 0..glimpses.size - 1 { not glimpses[time].lash.is_outburst() }

    event = imagined.step(is_held: true)
    glimpses.push(glimpse(imagined, is_pinch: event is some(:pinched)))
    visits = proof_only(visits + [imagined])
  }

  last_chance = chance.find_last(harm_before_outburst(glimpses))
  Outlook { glimpses: Frozen.of(glimpses), last_chance, visits }
}

fn harm_before_outburst(glimpses: [Glimpse]) -> List<Bool> {
  proved require glimpses.size > 0

  glimpses[..glimpses.size - 1].map(moment => moment.outcome.is_harmful())
}

fn glimpse(visit: Visit, is_pinch: Bool) -> Glimpse {
  proved require visit.phase is :holding(_)

  outcome = visit.forecast() else panic("a hold always has a forecast")
  Glimpse { lash: visit.pent_up(), outcome, is_pinch, is_mended: visit.procedure() is none }
}

// When the outburst comes.
pub fn Outlook.end(self) -> Int { @glimpses.size - 1 }

pub fn Outlook.advance(edit self) {
  proved require @now < @end()

  @now += 1
}

pub fn Outlook.countdown(self) -> Countdown {
  // The words never say that it's time to let go while that would do harm.
  claim if result is :open(left) {
    every time in @now..@now + left { time < @end() and not @glimpses[time].outcome.is_harmful() }
  }

  if @glimpses[@now].is_mended { :all_done } else { chance.countdown(@last_chance, @now) }
}

pub fn Outlook.is_on_beat(self) -> Bool {
  // Keeping time with any beat leads to a harmless moment, and to the same one.
  claim if result {
    @last_chance is some(spell)
      and spell.to - 10 - @now is 50 | 100 | 150
      and not @glimpses[spell.to - 10].outcome.is_harmful()
  }

  not @glimpses[@now].is_mended and @last_chance is some(spell) and spell.has_beat_at(@now)
}
