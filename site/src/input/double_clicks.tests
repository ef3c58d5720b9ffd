import test_tabs { BrowserTab, css, wait }
import ../helpers { Device, PlainWobble, hold_to_the_end, open_game, press, release }
import ../wobble { Wobble }

with test_tabs, Wobble = PlainWobble {}

// It's measured from the window's top left corner.
data Pixel { x: F64, y: F64 }

fn middle(tab: BrowserTab, target: Str) -> Pixel {
  box = tab.bounding_box(target)
  Pixel { x: (box.x + box.width / 2.0).round(), y: (box.y + box.height / 2.0).round() }
}

// This lands on whatever is at that pixel by now.
fn press_at(tab: BrowserTab, device: Device, pixel: Pixel) {
  front = css(if tab.count(css("dialog[open]")) > 0 { "dialog[open]" } else { "html" })
  box = tab.bounding_box(front)
  press(tab, device, target: front, x: pixel.x - box.x, y: pixel.y - box.y)
}

fn click_at(tab: BrowserTab, device: Device, pixel: Pixel) {
  press_at(tab, device, pixel)
  release(tab, device)
}

fn double_click(tab: BrowserTab, device: Device, target: Str) {
  pixel = middle(tab, target)
  click_at(tab, device, pixel)
  wait(100ms)
  click_at(tab, device, pixel)
}

fn ask_to_leave_at_four_seconds(tab: BrowserTab) {
  tab.key_down("space")
  wait(4s)
  tab.press("r")
  tab.key_up("space")
}

fn scroll_to_next_steps(tab: BrowserTab) {
  tab.scroll_by(css("canvas"), 0, 2000)
  wait(500ms)
}

fn standing(tab: BrowserTab) -> List<Text> { tab.texts(css("#hold, .discomfort b, #total")) }

test "a double click on Stay leaves the hold paused" {
  set_time_limit(120s)
  (device, width, height) = each((Device.mouse, 1280, 720), (Device.finger, 360, 640))
  tab = open_game(size: (width, height), has_touch: device == :finger)
  ask_to_leave_at_four_seconds(tab)
  double_click(tab, device, "Stay")
  wait(2s)
  expect standing(tab) == ["Paused. Hold to go on", "71%", "£0"]
}

test "Space takes up the hold straight after a double click" {
  set_time_limit(120s)
  tab = open_game(size: (1280, 720))
  ask_to_leave_at_four_seconds(tab)
  double_click(tab, :mouse, "Stay")
  tab.key_down("space")
  expect standing(tab) == ["Let go to flinch", "71%", "£0"]
}

test "a double click on Leave begins the new visit at rest" {
  set_time_limit(120s)
  tab = open_game(size: (1280, 720))
  ask_to_leave_at_four_seconds(tab)
  double_click(tab, :mouse, "Leave")
  wait(2s)
  expect standing(tab) == ["Hold still", "0%", "£0"]
}

test "a press 0.6 s after the click on Leave starts a hold" {
  set_time_limit(120s)
  tab = open_game(size: (1280, 720))
  ask_to_leave_at_four_seconds(tab)
  pixel = middle(tab, "Leave")
  click_at(tab, :mouse, pixel)
  wait(600ms)
  press_at(tab, :mouse, pixel)
  expect standing(tab) == ["Let go to flinch", "0%", "£0"]
}

test "a double click on Next appointment begins the toffee cart at rest" {
  set_time_limit(5m)
  tab = open_game(size: (800, 390))
  _ = hold_to_the_end(tab, within: 31s)
  scroll_to_next_steps(tab)
  double_click(tab, :mouse, "Next appointment")
  wait(2s)
  expect standing(tab) == ["Hold still", "0%", "£0"] and tab.is_visible("5 teeth to go")
}

// Everything that the page shows, and which control has the focus.
fn seen(tab: BrowserTab) -> (Text, List<Text>) { (tab.screen(), tab.texts(css(":focus"))) }

// Clicks the pixel, and then presses it twice more, the last time for longer than the half second.
fn expect_only_one_click(tab: BrowserTab, device: Device, pixel: Pixel) {
  click_at(tab, device, pixel)
  wait(100ms)
  after_one = seen(tab)
  click_at(tab, device, pixel)
  wait(200ms)
  press_at(tab, device, pixel)
  wait(700ms)
  expect (pixel, seen(tab)) == (pixel, after_one)
  release(tab, device)
  wait(100ms)
  expect (pixel, seen(tab)) == (pixel, after_one)
}

test "more clicks on any button of a dialog do no more than the first" {
  set_time_limit(5m)
  device = each(Device.mouse, Device.finger)
  (width, height) = each((1280, 720), (360, 640), (800, 390))
  tab = open_game(size: (width, height), has_touch: device == :finger)
  tab.press("space")
  for (key, answer) in [("?", "I'll be good"), ("r", "Stay"), ("r", "Leave")] {
    tab.press(key)
    wait(300ms)
    expect_only_one_click(tab, device, middle(tab, answer))
    expect tab.count(css("dialog[open]")) == 0
  }
}

test "more clicks outside the help do nothing to whichever control was behind it" {
  set_time_limit(5m)
  device = each(Device.mouse, Device.finger)
  tab = open_game(size: (1920, 900), has_touch: device == :finger)
  tab.press("?")
  wait(300ms)
  help = tab.bounding_box(css("dialog[open]"))
  tab.press("escape")
  pixels = tab.bounding_boxes(css("button, canvas"))
    .map(box => Pixel { x: box.x + 10.0, y: box.y + 10.0 })
    .filter(pixel => pixel.x < help.x or pixel.x > help.x + help.width)

  // That's the picture, the button, the toolbar and the teeth.
  expect pixels.size >= 14
  for pixel in pixels {
    tab.press("?")
    wait(300ms)
    expect_only_one_click(tab, device, pixel)
    expect tab.count(css("dialog[open]")) == 0
  }
}

test "more clicks on anything that starts the next visit do no more than the first" {
  set_time_limit(10m)
  (device, width, height, starter) = each(
    (Device.mouse, 1280, 720, "Next appointment"),
    (Device.mouse, 800, 390, "Try again"),
    (Device.finger, 360, 640, "Try again"),
    (Device.finger, 800, 390, "Next appointment"),
  )
  tab = open_game(size: (width, height), has_touch: device == :finger)
  _ = hold_to_the_end(tab, within: 31s)
  scroll_to_next_steps(tab)
  expect_only_one_click(tab, device, middle(tab, starter))
  expect standing(tab) == ["Hold still", "0%", "£0"]
}

test "a press after an answer is left out just if it's within half a second and 40 pixels" {
  set_time_limit(5m)
  device = each(Device.mouse, Device.finger)
  tab = open_game(size: (1280, 720), has_touch: device == :finger)
  tab.key_down("space")
  wait(200ms)
  for (pause, across, down, works) in [
    (0ms, 0.0, 0.0, false),
    (490ms, 0.0, 0.0, false),
    (510ms, 0.0, 0.0, true),
    (100ms, -40.0, 0.0, false),
    (100ms, -41.0, 0.0, true),
    (100ms, 0.0, 40.0, false),
    (100ms, 0.0, 41.0, true),
    (490ms, 28.0, -28.0, false),
    (0ms, 29.0, -29.0, true),
  ] {
    tab.press("r")
    tab.key_up("space")
    wait(600ms)
    pixel = middle(tab, "Stay")
    click_at(tab, device, pixel)
    wait(pause)
    press_at(tab, device, Pixel { x: pixel.x + across, y: pixel.y + down })
    is_holding = standing(tab)[0] == "Let go to flinch"
    expect (pause, across, down, is_holding) == (pause, across, down, works)

    // Space keeps the hold, so that lifting lets nothing out.
    tab.key_down("space")
    release(tab, device)
  }
}

test "a press works at once if a key closed the dialog, whatever was clicked just before" {
  set_time_limit(120s)
  (opener, closer) = each(("?", "escape"), ("r", "escape"), ("r", "enter"))
  tab = open_game(size: (1280, 720))
  pixel = middle(tab, css("canvas"))
  click_at(tab, :mouse, pixel)
  tab.press(opener)
  tab.press(closer)
  press_at(tab, :mouse, pixel)
  expect standing(tab) == ["Let go to flinch", "0%", "£4"]
}

test "a press that's left out neither keeps up a hold nor pauses it" {
  set_time_limit(120s)
  is_canceled = each(false, true)
  tab = open_game(size: (1280, 720), has_touch: true)
  ask_to_leave_at_four_seconds(tab)
  pixel = middle(tab, "Stay")
  click_at(tab, :finger, pixel)
  press_at(tab, :finger, pixel)
  tab.key_down("space")
  if is_canceled { tab.cancel_touch() }
  expect standing(tab) == ["Let go to flinch", "71%", "£0"]
  tab.key_up("space")
  expect standing(tab) == ["Hold still", "0%", "£32"]
}

test "a click that leaves the dialog open doesn't count as closing it, when a key then does" {
  set_time_limit(120s)
  tab = open_game(size: (1280, 720))
  tab.press("?")
  wait(300ms)
  pixel = middle(tab, css("dialog[open]"))  // The picture is behind this.
  click_at(tab, :mouse, pixel)
  tab.press("escape")
  press_at(tab, :mouse, pixel)
  expect standing(tab) == ["Let go to flinch", "0%", "£0"]
}

test "a key between the halves of a double click doesn't let the second through" {
  set_time_limit(120s)
  tab = open_game(size: (1280, 720))
  ask_to_leave_at_four_seconds(tab)
  pixel = middle(tab, "Stay")
  click_at(tab, :mouse, pixel)
  tab.press("m")
  click_at(tab, :mouse, pixel)
  expect standing(tab) == ["Paused. Hold to go on", "71%", "£0"]
}
