// A hold's last chance to let go harmlessly, and the count that leads up to it.
// Times are in ticks since the hold began.

// A spell that's any shorter is too brief to aim for.
const shortest_chance = 15

// The beats are half a second apart, and a fourth would fall a tenth of a second before the end.
const beats_before_end = [160, 110, 60]

// An unbroken run of harmless moments, which includes `from` and not `to`.
pub data Spell { from: Size, to: Size }

spec fn is_safe(is_harmful: [Bool], from: Int, to: Int) -> Bool {
  0 <= from <= to <= is_harmful.size and every time in from..to { not is_harmful[time] }
}

// It's a whole spell of at least 0.15 s, and no harmless run that long comes after it.
pub spec fn is_last_chance(chance: Spell?, is_harmful: [Bool]) -> Bool {
  (every from in (chance?.to else 0)..is_harmful.size { not is_safe(is_harmful, from, from + 15) })
    and if chance is some(spell) {
      is_safe(is_harmful, spell.from, spell.to)
        and spell.to - spell.from >= 15
        and (spell.from == 0 or is_harmful[spell.from - 1])
        and (spell.to == is_harmful.size or is_harmful[spell.to])
    }
}

// `is_harmful` has each moment before the outburst.
pub fn find_last(is_harmful: [Bool]) -> Spell? {
  claim is_last_chance(result, is_harmful)

  var last: Spell? = none, from: Size = 0
  for time, harms in is_harmful {
    invariant is_safe(is_harmful, from, time) and (from == 0 or is_harmful[from - 1])

    // `last` is the answer for a hold that ended here.
    invariant is_last_chance(last, is_harmful[..time])

    if harms {
      from = time + 1
    } else if time + 1 - from >= shortest_chance {
      last = Spell { from, to: time + 1 }
    }
  }

  last
}

pub fn Spell.has_beat_at(self, time: Size) -> Bool { beats_before_end.has(@to - time) }

pub type Countdown = coming(ticks: Size) | open(ticks_left: Size) | missed | all_done

pub fn countdown(chance: Spell?, now: Size) -> Countdown {
  spell = chance else return :missed
  if now < spell.from { return :coming(spell.from - now) }
  if now < spell.to { :open(spell.to - now) } else { :missed }
}
