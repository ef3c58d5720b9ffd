import test_tabs { BrowserTab, css, wait }
import ./helpers { PlainWobble, open_on_the_tick, open_on_touch_screen }
import ./wobble { Wobble }

with test_tabs, Wobble = PlainWobble {}

type Device = mouse | finger

// In pixels, from the window's top left corner.
data Spot { x: F64, y: F64 }

fn open_for(device: Device, width: Int, height: Int) -> BrowserTab {
  tab = if device == :finger { open_on_touch_screen() } else { open_on_the_tick() }
  tab.resize(width, height)
  tab
}

fn middle(tab: BrowserTab, target: Str) -> Spot {
  box = tab.bounding_box(target)
  Spot { x: (box.x + box.width / 2.0).round(), y: (box.y + box.height / 2.0).round() }
}

// This lands on whatever is at that spot by now.
fn press(tab: BrowserTab, device: Device, spot: Spot) {
  front = css(if tab.count(css("dialog[open]")) > 0 { "dialog[open]" } else { "html" })
  box = tab.bounding_box(front)
  if device == :finger {
    tab.finger_down(front, spot.x - box.x, spot.y - box.y)
  } else {
    tab.point_at(front, spot.x - box.x, spot.y - box.y)
    tab.pointer_down()
  }
}

fn lift(tab: BrowserTab, device: Device) {
  if device == :finger { tab.finger_up() } else { tab.pointer_up() }
}

fn click_at(tab: BrowserTab, device: Device, spot: Spot) {
  press(tab, device, spot)
  lift(tab, device)
}

fn double_click(tab: BrowserTab, device: Device, target: Str) {
  spot = middle(tab, target)
  click_at(tab, device, spot)
  wait(100ms)
  click_at(tab, device, spot)
}

fn ask_to_leave_at_four_seconds(tab: BrowserTab) {
  tab.key_down("space")
  wait(4s)
  tab.press("r")
  tab.key_up("space")
}

fn finish_the_checkup(tab: BrowserTab) {
  tab.key_down("space")
  wait(31s)
  tab.key_up("space")
  tab.scroll_by(css("canvas"), 0, 2000)
  wait(500ms)
}

fn standing(tab: BrowserTab) -> List<Text> { tab.texts(css("#hold, .discomfort b, #total")) }

test "a double click on Stay leaves the hold paused" {
  set_time_limit(120s)
  (device, width, height) = each((Device.mouse, 1280, 720), (Device.finger, 360, 640))
  tab = open_for(device, width, height)
  ask_to_leave_at_four_seconds(tab)
  double_click(tab, device, "Stay")
  wait(2s)
  expect standing(tab) == ["Paused. Hold to go on", "71%", "£0"]
}

test "Space takes up the hold straight after a double click" {
  set_time_limit(120s)
  tab = open_for(:mouse, 1280, 720)
  ask_to_leave_at_four_seconds(tab)
  double_click(tab, :mouse, "Stay")
  tab.key_down("space")
  expect standing(tab) == ["Let go to flinch", "71%", "£0"]
}

test "a double click on Leave begins the new visit at rest" {
  set_time_limit(120s)
  tab = open_for(:mouse, 1280, 720)
  ask_to_leave_at_four_seconds(tab)
  double_click(tab, :mouse, "Leave")
  wait(2s)
  expect standing(tab) == ["Hold still", "0%", "£0"]
}

test "a press 0.6 s after the click on Leave starts a hold" {
  set_time_limit(120s)
  tab = open_for(:mouse, 1280, 720)
  ask_to_leave_at_four_seconds(tab)
  spot = middle(tab, "Leave")
  click_at(tab, :mouse, spot)
  wait(600ms)
  press(tab, :mouse, spot)
  expect standing(tab) == ["Let go to flinch", "0%", "£0"]
}

test "a double click on Next appointment begins the toffee cart at rest" {
  set_time_limit(5m)
  tab = open_for(:mouse, 800, 390)
  finish_the_checkup(tab)
  double_click(tab, :mouse, "Next appointment")
  wait(2s)
  expect standing(tab) == ["Hold still", "0%", "£0"] and tab.is_visible("5 teeth to go")
}
