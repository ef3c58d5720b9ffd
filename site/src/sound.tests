import browser
import test_tabs { wait }
import ./helpers { PlainWobble, burst_at_the_jars, open_game }
import ./wobble { Wobble }

data QuietSpeaker {}

QuietSpeaker is Speaker {
  fn play(self, _tone: Tone) {}
  fn hush(self) {}
}

with test_tabs, Speaker = QuietSpeaker {}

fn times_heard(wave: OscillatorType, pitch: F64) -> Int {
  Speaker.play.calls.count(call => call.args.tone.wave == wave and call.args.tone.from == pitch)
}

test "her strokes, a pinch, an outburst and each jar that lands are all heard" {
  set_time_limit(120s)
  burst_at_the_jars(open_game())

  // Scaling takes 350 ticks, with a stroke on every 22nd.
  expect 15 <= times_heard(:square, 1900) <= 16
  expect times_heard(:triangle, 260) == 1 and times_heard(:sawtooth, 150) == 1
  expect Speaker.play.calls.count(call => call.args.tone.delay >= fall_seconds) == 5 * 4
}

test "a flinch is heard as it's let out" {
  set_time_limit(120s)
  open_game().press("space")
  expect Speaker.play.calls.size == 1 and times_heard(:triangle, 250) == 1
}

test "with the sound off, nothing is played" {
  set_time_limit(120s)
  tab = open_game()
  tab.press("m")
  burst_at_the_jars(tab)
  tab.press("space")
  expect Speaker.play.calls.size == 0
}

test "turning the sound off cuts short what's playing, even from another tab" {
  set_time_limit(120s)
  tab = open_game()
  tab.press("space")
  expect Speaker.play.calls.size == 1 and Speaker.hush.calls.size == 0
  if each(true, false) { tab.press("m") } else { tab.store(:local, "muted", "true") }
  wait(50ms)
  expect Speaker.hush.calls.size == 1
}

fn beats_heard() -> Int { times_heard(:sine, 880) }

// Waits for some tenths of a second, and returns those in which there was a beat, counting from 0.
fn tenths_with_a_beat(tenths: Int) -> List<Int> {
  var found = List<Int>()
  for tenth in 0..tenths {
    before = beats_heard()
    wait(100ms)
    found.grow_by(beats_heard() - before, tenth)
  }

  found
}

test "three beats count in the last chance" with Wobble = PlainWobble {} {
  set_time_limit(120s)
  (appointment, tenths) = each(("The checkup", [47, 52, 57]), ("The toffee cart", [0, 5, 10]))
  tab = open_game()
  tab.click(appointment)
  tab.key_down("space")
  expect tenths_with_a_beat(65) == tenths
}

test "the beats wait for a pause to end" with Wobble = PlainWobble {} {
  set_time_limit(120s)
  tab = open_game()
  tab.key_down("space")
  wait(4s)
  tab.press("?")
  tab.key_up("space")
  wait(10s)
  tab.click("I'll be good")
  expect beats_heard() == 0
  tab.key_down("space")
  expect tenths_with_a_beat(24) == [7, 12, 17]
}

test "a beat at the very press is heard, and only once" with Wobble = PlainWobble { always: 22 } {
  set_time_limit(120s)
  tab = open_game()
  tab.click("The toffee cart")
  tab.key_down("space")
  expect beats_heard() == 1
  tab.hide()
  tab.show()
  tab.key_up("space")
  wait(1s)
  tab.key_down("space")
  expect beats_heard() == 1 and tenths_with_a_beat(20) == [4, 9]
}

test "there are no beats with the guide off, or the sound" with Wobble = PlainWobble {} {
  set_time_limit(120s)
  key = each("g", "m")
  tab = open_game()
  tab.click("The toffee cart")
  tab.press(key)
  tab.key_down("space")
  expect tenths_with_a_beat(7) == []
  tab.press(key)
  expect tenths_with_a_beat(7) == [3]
}
