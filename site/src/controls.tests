import test_tabs { BrowserTab, becomes_true, css, wait }
import ./helpers { PlainWobble, discomfort, open_game, press }
import ./wobble { Wobble }

with test_tabs

test "the button and the picture can be held, even if the pointer slides off" {
  set_time_limit(120s)
  tab = open_game(frame_rate: 60)
  tab.hover(css(each("#hold", "canvas")))
  tab.pointer_down()
  tab.hover(css("h1"))
  wait(500ms)
  expect discomfort(tab) > 0
  tab.pointer_up()
  wait(50ms)
  expect discomfort(tab) == 0
}

test "with two keys down, he holds still until both are up" {
  set_time_limit(120s)
  tab = open_game(frame_rate: 60)
  tab.focus("Hold still")
  tab.key_down("enter")
  tab.key_down("space")
  wait(500ms)
  tab.key_up("space")
  wait(500ms)
  expect discomfort(tab) > 10
  tab.key_up("enter")
  wait(50ms)
  expect discomfort(tab) == 0
}

test "leaving the tab pauses a hold, and the next press takes it up again" {
  set_time_limit(120s)
  tab = open_game(frame_rate: 60)
  tab.key_down("space")
  wait(1s)
  tab.hide()
  before = discomfort(tab)
  tab.show()
  tab.key_up("space")
  wait(2s)
  expect discomfort(tab) == before and tab.is_visible("Paused. Hold to go on")
  tab.key_down("space")
  wait(200ms)
  expect discomfort(tab) > before
}

test "a hold pauses when the window loses the focus but stays in view" {
  set_time_limit(120s)
  tab = open_game(frame_rate: 60)
  tab.focus("The checkup")
  tab.key_down("space")
  wait(500ms)
  expect tab.is_visible("Let go to flinch")
  tab.press("shift+tab")  // That was the page's first control, so this goes to the browser's own.
  expect becomes_true(2s, () => tab.is_visible("Paused. Hold to go on"))
  expect tab.texts(css("#total")) == ["£0"]
}

test "a touch that's canceled pauses too" {
  set_time_limit(120s)
  tab = open_game(has_touch: true, frame_rate: 60)
  press(tab, :finger)
  wait(500ms)
  tab.cancel_touch()
  wait(200ms)
  expect discomfort(tab) > 0 and tab.is_visible("Paused. Hold to go on")
}

test "a key that's still repeating doesn't end a pause, and nor does a right click" {
  set_time_limit(120s)
  tab = open_game(frame_rate: 60)
  tab.key_down("space")
  wait(500ms)
  tab.hide()
  tab.show()
  tab.key_repeat("space")
  tab.key_up("space")
  tab.right_click(css("#hold"))
  wait(200ms)
  expect tab.is_visible("Paused. Hold to go on") and tab.texts(css("#total")) == ["£0"]
}

test "slow frames slow the game, and don't skip ahead to an outburst" {
  set_time_limit(120s)
  tab = open_game(frame_rate: 1)
  wait(2s)
  tab.key_down("space")
  wait(10s)

  // Ten frames of a tenth of a second each are 35 ticks of leaning in, and 65 of scaling.
  expect discomfort(tab) == 13 and tab.texts(css("#total")) == ["£0"]
}

test "letting go is a flinch, even if the next press comes before the next frame" {
  set_time_limit(120s)
  tab = open_game(frame_rate: 12)
  tab.key_down("space")
  wait(1s)
  tab.key_up("space")
  tab.key_down("space")
  wait(300ms)
  expect discomfort(tab) == 0 and tab.texts(css("#total")) == ["£4"]
}

test "a click that's over within one frame is a flinch too, and she says to keep pressing" {
  set_time_limit(120s)
  tab = open_game(frame_rate: 60)
  tab.click("Hold still")
  wait(300ms)
  expect tab.texts(css("#total")) == ["£4"] and tab.has_text(css(".remark"), "keep pressing")
}

test "a second finger on the picture takes over the hold from one on the button"
    with Wobble = PlainWobble {} {
  set_time_limit(120s)
  tab = open_game(size: (1024, 768), has_touch: true)
  press(tab, :finger)
  wait(500ms)
  tab.finger_down(css("canvas"), 100, 100, finger: 2)
  wait(500ms)
  tab.finger_up()
  wait(500ms)
  expect discomfort(tab) == 21 and tab.texts(css("#hold, #total")) == ["Let go to flinch", "£0"]
  tab.finger_up(finger: 2)
  expect tab.texts(css(".invoice td, #total")) == ["Calming tea, 1 cup", "£4", "£4"]
}
