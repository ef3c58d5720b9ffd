import test_tabs { css, wait }
import ./helpers { open_game }

with test_tabs

test "the sound stays off after a reload" {
  set_time_limit(120s)
  tab = open_game()
  tab.click("Turn the sound off")
  tab.reload()
  tab.click("Turn the sound on")
  expect tab.is_visible("Turn the sound off")
}

test "M turns the sound off, and on again" {
  set_time_limit(120s)
  tab = open_game()
  tab.press("m")
  expect tab.is_visible("Turn the sound on")
  tab.press("m")
  expect tab.is_visible("Turn the sound off")
}

test "Space in a dialog presses its button, and doesn't flinch behind it" {
  set_time_limit(120s)
  tab = open_game()
  tab.key_down("space")
  wait(500ms)
  tab.press(each("?", "r"))
  tab.key_up("space")
  expect tab.count(css("dialog[open]")) == 1
  tab.key_down("space")
  wait(300ms)
  tab.key_up("space")
  wait(300ms)
  expect tab.count(css("dialog[open]")) == 0
  expect tab.texts(css("#hold, #total")) == ["Paused. Hold to go on", "£0"]
}

test "opening the help in the middle of a hold costs no flinch" {
  set_time_limit(120s)
  tab = open_game()
  tab.key_down("space")
  wait(500ms)
  tab.press("?")
  expect tab.is_visible("Every flinch costs £4")
  tab.key_up("space")
  wait(500ms)
  tab.click("I'll be good")
  expect tab.is_visible("Paused. Hold to go on") and tab.texts(css("#total")) == ["£0"]
}

test "R starts again with a clean bill, once that's confirmed" {
  set_time_limit(120s)
  tab = open_game()
  tab.key_down("space")
  wait(300ms)
  tab.key_up("space")
  wait(200ms)
  expect tab.texts(css("#total")) == ["£4"]
  tab.press("r")
  tab.click("Leave")
  expect tab.texts(css("#total")) == ["£0"]
}

test "a key that was already down presses nothing in a dialog, and a fresh press does" {
  set_time_limit(120s)
  key = each("space", "enter")
  tab = open_game()
  tab.focus("Hold still")
  tab.key_down(key)
  wait(500ms)
  tab.click(each("How to play", "Start again", "The toffee cart"))
  tab.key_repeat(key)
  expect tab.count(css("dialog[open]")) == 1
  tab.key_up(key)
  expect tab.count(css("dialog[open]")) == 1

  // A slow press repeats too.
  tab.key_down(key)
  tab.key_repeat(key)
  tab.key_up(key)
  expect tab.count(css("dialog[open]")) == 0
  expect tab.texts(css("#hold, #total")) == ["Paused. Hold to go on", "£0"]
}

test "the guide starts on, and the choice is remembered" {
  set_time_limit(120s)
  tab = open_game()
  expect tab.is_visible(css(".ribbon"))
  tab.click("Turn the guide off")
  tab.reload()
  tab.key_down("space")
  expect tab.is_visible("Turn the guide on") and not tab.is_visible(css(".ribbon"))
  tab.press("g")
  tab.key_up("space")
  tab.reload()
  expect tab.is_visible("Turn the guide off") and tab.is_visible(css(".ribbon"))
}

test "the guide can be turned off though the choice can't be saved" {
  set_time_limit(120s)
  tab = open_game()
  tab.set_storage_full(true)
  tab.press("g")
  tab.click("The toffee cart")
  expect tab.is_visible("Turn the guide on")
}

test "the help explains the guide, and lists its key" {
  set_time_limit(120s)
  tab = open_game()
  tab.press("?")
  for topic in ["The guide", "Your last chance", "Play unaided", "Guide on or off"] {
    expect tab.has_text(css("dialog"), topic)
  }
}

test "the help explains how to ask for a tooth" {
  set_time_limit(120s)
  tab = open_game()
  tab.press("?")
  expect tab.is_visible("Ask for a tooth") and tab.has_text(css("dialog"), "1 to 8")
}

test "the help opens at its top, though it's longer than a phone's screen" {
  set_time_limit(120s)
  (width, height) = each((1280, 720), (360, 640), (800, 390))
  tab = open_game(size: (width, height))
  tab.press("?")
  wait(500ms)
  (title, button) = (tab.bounding_box(css("dialog h2")), tab.bounding_box("I'll be good"))
  expect title.y >= 0.0 and button.y + button.height <= F64(height)
}
