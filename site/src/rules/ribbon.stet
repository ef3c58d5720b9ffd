// What's on the ribbon: the next three seconds of a hold. Times are in ticks since the hold began.
import ./chance { Spell }
import ./headline { Headline }
import ./outlook { Outlook }

pub const ribbon_ticks = 300

// A run of moments that would be forecast in the same words. It includes `from` and not `to`.
pub data Stretch { from: Size, to: Size, headline: Headline }

// An outburst has no price if it breaks nothing.
pub type Milestone = pinch | last_tooth | outburst(price: Int?)
pub data Mark { time: Size, milestone: Milestone }

pub fn stretches(outlook: Outlook) -> List<Stretch> {
  // They follow one another from now, for three seconds or until the outburst.
  spec stop = min(outlook.now + 300, outlook.end())
  claim (result.first()?.from else stop) == outlook.now
  claim (result.last()?.to else outlook.now) == stop
  claim every i in 1..result.size { result[i].from == result[i - 1].to }

  // Each one is true of every moment in it.
  claim every stretch in result {
    outlook.now <= stretch.from < stretch.to <= stop and every time in stretch.from..stretch.to {
      stretch.headline == Headline(outlook.glimpses[time].outcome)
    }
  }

  var found = List<Stretch>()
  for time in outlook.now..min(outlook.now + ribbon_ticks, outlook.end()) {
    headline = Headline(outlook.glimpses[time].outcome)
    if found.last()?.headline == headline {
      found[found.size - 1].to = time + 1
    } else {
      found.push(Stretch { from: time, to: time + 1, headline })
    }
  }

  found
}

// As much of the last chance as is in view.
pub fn last_chance(outlook: Outlook) -> Spell? {
  spell = try outlook.last_chance
  (from, to) = (max(spell.from, outlook.now), min(spell.to, outlook.now + ribbon_ticks))
  if from < to { Spell { from, to } } else { none }
}

pub fn marks(outlook: Outlook) -> List<Mark> {
  var found = List<Mark>()
  for time in outlook.now..min(outlook.now + ribbon_ticks, outlook.glimpses.size) {
    moment = outlook.glimpses[time]
    if moment.is_pinch { found.push(Mark { time, milestone: :pinch }) }
    if moment.is_mended and time > 0 and not outlook.glimpses[time - 1].is_mended {
      found.push(Mark { time, milestone: :last_tooth })
    }

    if moment.lash.is_outburst() {
      price = if Headline(moment.outcome) is :breakage(total) { some(total) } else { none }
      found.push(Mark { time, milestone: :outburst(price) })
    }
  }

  found
}
