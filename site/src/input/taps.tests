import test_tabs { BrowserTab, css, wait }
import ../helpers { Device, PlainWobble, open_game, press, release, tooth, wait_for_the_bill }
import ../wobble { Wobble }

with test_tabs, Wobble = PlainWobble {}

const tablet = (1024, 768)

fn swipe_from(tab: BrowserTab, target: Str) {
  tab.finger_down(target, 15, 15, finger: 2)
  tab.finger_move(target, 15, 225, finger: 2)
  tab.finger_up(finger: 2)
}

test "a second finger's swipe from the eye leaves the visit unaided" {
  set_time_limit(5m)
  tab = open_game(size: tablet, has_touch: true)
  tab.press("g")
  press(tab, :finger)
  wait(1s)
  swipe_from(tab, "Turn the guide on")
  expect tab.is_visible("Turn the guide on") and tab.is_visible("Let go to flinch")
  _ = wait_for_the_bill(tab, within: 30s)
  expect tab.has_text(css(".farewell"), "unaided")
}

test "a swipe from a tooth during an outburst leaves the request alone" {
  set_time_limit(120s)
  tab = open_game(size: tablet, has_touch: true)
  tab.tap("The toffee cart")
  tab.tap(tooth(8))
  press(tab, each(Device.finger, Device.space))
  wait(3900ms)
  swipe_from(tab, tooth(2))
  expect tab.texts(css(".teeth [aria-pressed=true] b, #total")) == ["8", "£235"]
}

fn tap_with_second_finger(tab: BrowserTab, target: Str) {
  tab.finger_down(target, 15, 15, finger: 2)
  tab.finger_up(finger: 2)
}

test "a tap on a tooth during an outburst counts, whichever finger lifts first" {
  set_time_limit(120s)
  tab = open_game(size: tablet, has_touch: true)
  tab.tap("The toffee cart")
  press(tab, :finger)
  wait(3900ms)
  tab.finger_down(tooth(2), 15, 15, finger: 2)
  for finger in each([1, 2], [2, 1]) { tab.finger_up(finger: finger) }
  expect tab.texts(css(".teeth [aria-pressed=true] b, #procedure, #total"))
    == ["2", "Polishing with the brush", "£235"]
}

test "a second finger can point during an outburst, while the first is still down" {
  set_time_limit(120s)
  tab = open_game(size: (1280, 720), has_touch: true)
  tab.tap("The toffee cart")
  press(tab, :finger)
  for (pause, marked) in [(1s, ""), (2900ms, "2 Stain")] {
    wait(pause)
    tab.finger_down(tooth(2), 10, 10, finger: 2)
    tab.finger_up(finger: 2)
    expect tab.texts(css(".teeth [aria-pressed=true]")).join("") == marked
    expect tab.is_visible("Let go to flinch")
  }
}

test "a second finger can turn the guide off while the first holds" {
  set_time_limit(120s)
  tab = open_game(has_touch: true)
  press(tab, :finger)
  wait(300ms)
  tab.finger_down("Turn the guide off", 10, 10, finger: 2)
  tab.finger_up(finger: 2)
  wait(300ms)
  expect tab.is_visible("Turn the guide on") and tab.is_visible("Let go to flinch")
  tab.finger_up()
  tab.tap("Turn the guide on")
  expect tab.is_visible("Turn the guide off")
}

test "a second finger can turn the sound off and open the help, which stays open" {
  set_time_limit(120s)
  tab = open_game(size: tablet, has_touch: true)
  press(tab, :finger)
  wait(1s)
  tap_with_second_finger(tab, "Turn the sound off")
  expect tab.is_visible("Turn the sound on") and tab.is_visible("Let go to flinch")
  tap_with_second_finger(tab, "How to play")
  expect tab.is_visible("How to be a good patient")
  expect tab.texts(css("#hold")) == ["Paused. Hold to go on"]
  release(tab, :finger)
  wait(1s)
  expect tab.is_visible("How to be a good patient") and tab.texts(css("#total")) == ["£0"]
}

table Gesture | is_tap: Bool {
  tap         | true
  shaky_tap   | true
  early_tap   | true  // It lands before the hold begins.
  late_tap    | true  // It lifts after the hold ends.
  swipe       | false
  swipe_back  | false  // It ends where it began.
  slip        | false  // It goes only just over the edge.
}

// Each of these controls shows whether it was pressed, and a switch also shows if it was twice.
fn settings(tab: BrowserTab) -> (List<Text>, List<Bool>) {
  (
    tab.texts(css("dialog[open] h2, .teeth [aria-pressed=true]")),
    ["Turn the guide on", "Turn the sound on"].map(label => tab.is_visible(label)),
  )
}

// Finger 2 makes the gesture, while `holder` holds him still.
fn make_gesture(tab: BrowserTab, gesture: Gesture, target: Str, holder: Device) {
  if gesture != :early_tap { press(tab, holder) }
  tab.finger_down(target, 15, 5, finger: 2)
  if gesture == :early_tap { press(tab, holder) }
  path: List<F64> = match gesture {
    :shaky_tap => [11.0]
    :swipe => [215.0]
    :swipe_back => [215.0, 5.0]
    :slip => [-4.0]
    else => []
  }

  for y in path { tab.finger_move(target, 15, y, finger: 2) }
  if gesture == :late_tap { release(tab, holder) }
  tab.finger_up(finger: 2)
  if gesture != :late_tap { release(tab, holder) }
}

// No time passes, so he's in a flinch throughout, when every one of these controls works.
fn expect_only_taps_count(holder: Device, targets: [Text]) {
  tab = open_game(size: tablet, has_touch: true)
  tab.press("space")
  for target in targets {
    for gesture in Gesture.all {
      before = settings(tab)
      make_gesture(tab, gesture, target, holder)
      expect (target, gesture, settings(tab) != before) == (target, gesture, gesture.is_tap)
      tab.press("escape")
    }
  }

  expect tab.texts(css("#total")) == ["£4"]
}

fn toolbar_button(number: Int) -> Text { css(".toolbar > button:nth-child({number})") }

test "while a finger holds, a tap on any control counts once, and a swipe doesn't count" {
  set_time_limit(10m)
  expect_only_taps_count(:finger, [
    tooth(2), toolbar_button(1), toolbar_button(2), toolbar_button(3), toolbar_button(4),
    "The toffee cart",
  ])
}

test "the same goes while Space or the mouse holds" {
  set_time_limit(10m)
  expect_only_taps_count(each(Device.space, Device.mouse), [
    tooth(2), toolbar_button(2), toolbar_button(4),
  ])
}

test "a finger that scrolls the page does nothing to the tooth that goes along under it" {
  set_time_limit(120s)
  tab = open_game(size: (360, 800), has_touch: true)
  tab.press("space")
  press(tab, :space)
  top = tab.bounding_box(tooth(2)).y
  tab.finger_down(tooth(2), 15, 15)
  tab.finger_move(tooth(2), 15, -85)
  tab.finger_up()
  expect tab.bounding_box(tooth(2)).y < top and tab.count(css(".teeth [aria-pressed=true]")) == 0
}

test "a tap is judged as the finger lifts, so it works in an outburst but not behind a dialog" {
  set_time_limit(120s)
  has_dialog = each(false, true)
  tab = open_game(size: tablet, has_touch: true)
  tab.tap("The toffee cart")
  press(tab, :finger)
  tab.finger_down(tooth(2), 15, 15, finger: 2)
  wait(3900ms)
  if has_dialog { tab.press("r") }
  tab.finger_up(finger: 2)
  expect tab.count(css(".teeth [aria-pressed=true]")) == if has_dialog { 0 } else { 1 }
}

test "a second finger can close a dialog while the first is down, and its double tap counts once" {
  set_time_limit(120s)
  (opener, closer) = each(("Start again", "Stay"), ("How to play", "I'll be good"))
  tab = open_game(size: tablet, has_touch: true)
  press(tab, :finger)
  wait(1s)
  tap_with_second_finger(tab, opener)
  wait(600ms)
  spot = tab.bounding_box(closer)
  tap_with_second_finger(tab, closer)
  wait(100ms)
  tab.finger_down(css("html"), spot.x + 15.0, spot.y + 15.0, finger: 2)
  for finger in [2, 1] { tab.finger_up(finger: finger) }
  expect tab.count(css("dialog[open]")) == 0
  expect tab.texts(css("#hold, #total")) == ["Paused. Hold to go on", "£0"]
}

test "a second finger's tap outside the help closes it, and one inside doesn't" {
  set_time_limit(120s)
  tab = open_game(size: tablet, has_touch: true)
  press(tab, :finger)
  tap_with_second_finger(tab, "How to play")
  wait(600ms)
  for (x, stays_open) in [(10.0, true), (-100.0, false)] {
    tab.finger_down(css("dialog[open]"), x, 200, finger: 2)
    tab.finger_up(finger: 2)
    expect (tab.count(css("dialog[open]")) == 1) == stays_open
  }
}
