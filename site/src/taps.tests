import test_tabs { BrowserTab, css, wait }
import ./helpers { PlainWobble, open_on_touch_screen }
import ./wobble { Wobble }

with test_tabs, Wobble = PlainWobble {}

// What's holding him still, while finger 2 taps or swipes.
type Holder = finger | space

fn open_tablet() -> BrowserTab {
  tab = open_on_touch_screen()
  tab.resize(1024, 768)
  tab.set_frame_rate(10)
  tab
}

fn hold_with(tab: BrowserTab, holder: Holder) {
  match holder {
    :finger => tab.finger_down(css("#hold"), 20, 20)
    :space => tab.key_down("space")
  }
}

fn let_go_of(tab: BrowserTab, holder: Holder) {
  match holder {
    :finger => tab.finger_up()
    :space => tab.key_up("space")
  }
}

fn tooth(number: Int) -> Text { css(".teeth li:nth-child({number}) button") }

fn swipe_from(tab: BrowserTab, target: Str) {
  tab.finger_down(target, 15, 15, finger: 2)
  tab.finger_move(target, 15, 225, finger: 2)
  tab.finger_up(finger: 2)
}

test "a second finger's swipe from the eye leaves the visit unaided" {
  set_time_limit(5m)
  tab = open_tablet()
  tab.press("g")
  hold_with(tab, :finger)
  wait(1s)
  swipe_from(tab, "Turn the guide on")
  expect tab.is_visible("Turn the guide on") and tab.is_visible("Let go to flinch")
  wait(30s)
  expect tab.has_text(css(".farewell"), "unaided")
}

test "a swipe from a tooth during an outburst leaves the request alone" {
  set_time_limit(120s)
  tab = open_tablet()
  tab.tap("The toffee cart")
  tab.tap(tooth(8))
  hold_with(tab, each(Holder.finger, Holder.space))
  wait(3900ms)
  swipe_from(tab, tooth(2))
  expect tab.texts(css(".teeth [aria-pressed=true] b, #total")) == ["8", "£235"]
}

fn tap_with_second_finger(tab: BrowserTab, target: Str) {
  tab.finger_down(target, 15, 15, finger: 2)
  tab.finger_up(finger: 2)
}

test "a tap on a tooth during an outburst counts, whichever finger lifts first" {
  set_time_limit(120s)
  tab = open_tablet()
  tab.tap("The toffee cart")
  hold_with(tab, :finger)
  wait(3900ms)
  tab.finger_down(tooth(2), 15, 15, finger: 2)
  for finger in each([1, 2], [2, 1]) { tab.finger_up(finger: finger) }
  expect tab.texts(css(".teeth [aria-pressed=true] b, #procedure, #total"))
    == ["2", "Polishing with the brush", "£235"]
}

test "a second finger can turn the sound off and open the help, which stays open" {
  set_time_limit(120s)
  tab = open_tablet()
  hold_with(tab, :finger)
  wait(1s)
  tap_with_second_finger(tab, "Turn the sound off")
  expect tab.is_visible("Turn the sound on") and tab.is_visible("Let go to flinch")
  tap_with_second_finger(tab, "How to play")
  expect tab.is_visible("How to be a good patient")
  expect tab.texts(css("#hold")) == ["Paused. Hold to go on"]
  let_go_of(tab, :finger)
  wait(1s)
  expect tab.is_visible("How to be a good patient") and tab.texts(css("#total")) == ["£0"]
}
