// Every sound is a few sliding tones, made on the spot.
import storage
import ./art/wreckage { fall_seconds }
import ./rules/dentist { Procedure }
import ./rules/lash { Lash }
import ./rules/room { Outcome }
import ./rules/visit { Event }
import ./speaker { Speaker, Tone }

live mute_setting = storage.slot("muted", false)
pub live is_muted = @mute_setting.value

pub fn toggle_mute() { @mute_setting.set(not @is_muted) }

// This is a task, since the setting can also change in another tab.
task hush {
  run while @is_muted

  Speaker.hush()
}

pub fn announce(event: Event) {
  match event {
    :flinched(lash, outcome) => play_flinch(lash, outcome)
    :pinched => play(Tone { wave: :triangle, from: 260, to: 780, length: 0.18 })
    :treated(_) => play_notes([1047, 1568], gap: 0.08)
    :ended => play_notes([523, 659, 784, 1047, 784, 1047], gap: 0.13)
  }
}

// One stroke of whatever the dentist is using.
pub fn play_stroke(procedure: Procedure) {
  play(match procedure.tool {
    some(:drill) => Tone { wave: :sawtooth, from: 620, to: 700, length: 0.5, volume: 0.02 }
    some(:brush) => Tone { wave: :sawtooth, from: 110, to: 150, length: 0.3, volume: 0.025 }
    some(:scaler) => Tone { wave: :square, from: 1900, to: 1200, length: 0.06, volume: 0.015 }
    some(:filler) => Tone { wave: :sine, from: 180, to: 420, length: 0.12, volume: 0.06 }
    some(:pliers) => Tone { wave: :sawtooth, from: 55, to: 90, length: 0.2, volume: 0.05 }
    none => Tone { wave: :triangle, from: 900, to: 300, length: 0.05 }
  })
}

// One of the beats that count in the last chance.
pub fn play_beat() { play(Tone { wave: :sine, from: 880, to: 840, length: 0.12 }) }

fn play_flinch(lash: Lash, outcome: Outcome) {
  play(Tone {
    wave: :triangle,
    from: 250.0 + F64(lash.force) / 12.0,
    to: 50,
    length: 0.3,
    volume: 0.2,
  })

  if lash.is_outburst() {
    play(Tone { wave: :sawtooth, from: 150, to: 45, length: 1.1, volume: 0.2 })
  }

  if outcome.fetched != [] { play_notes([659, 784, 988], gap: 0.07) }
  if outcome.scattered != [] { play_notes([1480, 1110, 1245, 830, 700], gap: 0.05) }
  if outcome.lamp != :untouched { play(Tone { wave: :sine, from: 440, to: 330, length: 1.2 }) }
  for index, object in outcome.broken {
    for shard in 0..4 {
      pitch = 1700.0 + F64((object.price * 370 + shard * 1130) % 2600)
      delay = fall_seconds + 0.03 * F64(index) + 0.045 * F64(shard)
      play(Tone { wave: :square, from: pitch, to: 0.9 * pitch, length: 0.14, volume: 0.025, delay })
    }
  }
}

fn play_notes(pitches: [F64], gap: F64) {
  for index, pitch in pitches {
    play(Tone { wave: :triangle, from: pitch, to: pitch, length: 0.4, delay: gap * F64(index) })
  }
}

fn play(tone: Tone) {
  if not @is_muted { Speaker.play(tone) }
}
