import test_tabs { css, wait }
import ../helpers { open_game }

with test_tabs

test "M turns the sound off, and on again" {
  set_time_limit(120s)
  tab = open_game()
  tab.press("m")
  expect tab.is_visible("Turn the sound on")
  tab.press("m")
  expect tab.is_visible("Turn the sound off")
}

test "R starts again with a clean bill, once that's confirmed" {
  set_time_limit(120s)
  tab = open_game()
  tab.key_down("space")
  wait(300ms)
  tab.key_up("space")
  wait(200ms)
  expect tab.texts(css("#total")) == ["£4"]
  tab.press("r")
  tab.click("Leave")
  expect tab.texts(css("#total")) == ["£0"]
}

test "Space in a dialog presses its button, and doesn't flinch behind it" {
  set_time_limit(120s)
  tab = open_game()
  tab.key_down("space")
  wait(500ms)
  tab.press(each("?", "r"))
  tab.key_up("space")
  expect tab.count(css("dialog[open]")) == 1
  tab.key_down("space")
  wait(300ms)
  tab.key_up("space")
  wait(300ms)
  expect tab.count(css("dialog[open]")) == 0
  expect tab.texts(css("#hold, #total")) == ["Paused. Hold to go on", "£0"]
}

test "a key that was already down presses nothing in a dialog, and a fresh press does" {
  set_time_limit(120s)
  key = each("space", "enter")
  tab = open_game()
  tab.focus("Hold still")
  tab.key_down(key)
  wait(500ms)
  tab.click(each("How to play", "Start again", "The toffee cart"))
  tab.key_repeat(key)
  expect tab.count(css("dialog[open]")) == 1
  tab.key_up(key)
  expect tab.count(css("dialog[open]")) == 1

  // A slow press repeats too.
  tab.key_down(key)
  tab.key_repeat(key)
  tab.key_up(key)
  expect tab.count(css("dialog[open]")) == 0
  expect tab.texts(css("#hold, #total")) == ["Paused. Hold to go on", "£0"]
}

test "Space holds still even while an appointment's tab has the focus" {
  set_time_limit(120s)
  tab = open_game()
  tab.click("The toffee cart")
  tab.key_down("space")
  expect tab.is_visible("Let go to flinch")
}
