import browser
import test_tabs { wait }
import ./helpers { burst_at_the_jars, open_game }

data QuietSpeaker {}

QuietSpeaker is Speaker {
  fn play(self, _tone: Tone) {}
  fn hush(self) {}
}

with test_tabs, Speaker = QuietSpeaker {}

fn times_heard(wave: OscillatorType, pitch: F64) -> Int {
  Speaker.play.calls.count(call => call.args.tone.wave == wave and call.args.tone.from == pitch)
}

test "her strokes, a pinch, an outburst and each jar that lands are all heard" {
  set_time_limit(120s)
  burst_at_the_jars(open_game())

  // Scaling takes 350 ticks, with a stroke on every 22nd.
  expect 15 <= times_heard(:square, 1900) <= 16
  expect times_heard(:triangle, 260) == 1 and times_heard(:sawtooth, 150) == 1
  expect Speaker.play.calls.count(call => call.args.tone.delay >= fall_seconds) == 5 * 4
}

test "a flinch is heard as it's let out" {
  set_time_limit(120s)
  open_game().press("space")
  expect Speaker.play.calls.size == 1 and times_heard(:triangle, 250) == 1
}

test "with the sound off, nothing is played" {
  set_time_limit(120s)
  tab = open_game()
  tab.press("m")
  burst_at_the_jars(tab)
  tab.press("space")
  expect Speaker.play.calls.size == 0
}

test "turning the sound off cuts short what's playing, even from another tab" {
  set_time_limit(120s)
  tab = open_game()
  tab.press("space")
  expect Speaker.play.calls.size == 1 and Speaker.hush.calls.size == 0
  if each(true, false) { tab.press("m") } else { tab.store(:local, "muted", "true") }
  wait(50ms)
  expect Speaker.hush.calls.size == 1
}
