// Plays tones with the browser's Web Audio. It's behind a port, so that tests can listen.
import browser

// `from` and `to` are pitches in hertz, and the times are in seconds.
pub data Tone {
  wave: OscillatorType,
  from: F64,
  to: F64,
  length: F64,
  volume: F64 = 0.1,
  delay: F64 = 0.0,
}

pub port Speaker {
  play(tone: Tone)

  // Cuts off every tone that's sounding, or that's waiting for its delay.
  hush()
}

var audio: AudioContext? = none

// Every tone goes through this, so that they can all be cut off at once.
var outlet: GainNode? = none

// A browser only allows sound after a press, so each press calls this.
pub action wake() {
  overlap if running

  if @audio is none and window.supports("AudioContext") { @audio = AudioContext() }
  context = @audio else return

  // If the browser refuses, the game is just as playable in silence.
  if context.state != :running {
    await context.resume() catch _ {}
  }
}

pub data BrowserSpeaker {}

pub BrowserSpeaker is Speaker {
  fn play(self, tone: Tone) { start_tone(tone) }
  fn hush(self) { unplug() }
}

fn start_tone(tone: Tone) {
  context = @audio else return
  if context.state != :running { return }
  start = context.current_time + tone.delay
  end = start + tone.length
  source = OscillatorNode(context, type: tone.wave)
  source.frequency.set_value_at_time(tone.from, start)
  source.frequency.exponential_ramp_to_value_at_time(tone.to, end)
  fader = GainNode(context)
  fader.gain.set_value_at_time(tone.volume, start)
  fader.gain.exponential_ramp_to_value_at_time(0.001, end)
  source.connect(fader)
  fader.connect(plug_in(context))
  source.start(start)
  source.stop(end)
}

fn plug_in(context: AudioContext) -> GainNode {
  if @outlet is some(outlet) { return outlet }
  fresh = GainNode(context)
  fresh.connect(context.destination)
  @outlet = fresh
  fresh
}

fn unplug() {
  if @outlet.take() is some(outlet) { outlet.disconnect() }
}
