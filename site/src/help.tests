import test_tabs { css, wait }
import ./helpers { open_game }

with test_tabs

test "opening the help in the middle of a hold costs no flinch" {
  set_time_limit(120s)
  tab = open_game()
  tab.key_down("space")
  wait(500ms)
  tab.press("?")
  expect tab.is_visible("Every flinch costs £4")
  tab.key_up("space")
  wait(500ms)
  tab.click("I'll be good")
  expect tab.is_visible("Paused. Hold to go on") and tab.texts(css("#total")) == ["£0"]
}

test "the help explains the guide, and lists its key" {
  set_time_limit(120s)
  tab = open_game()
  tab.press("?")
  for topic in ["The guide", "Your last chance", "Play unaided", "Guide on or off"] {
    expect tab.has_text(css("dialog"), topic)
  }
}

test "the help explains how to ask for a tooth" {
  set_time_limit(120s)
  tab = open_game()
  tab.press("?")
  expect tab.is_visible("Ask for a tooth") and tab.has_text(css("dialog"), "1 to 8")
}

test "the help opens at its top, though it's longer than a phone's screen" {
  set_time_limit(120s)
  (width, height) = each((1280, 720), (360, 640), (800, 390))
  tab = open_game(size: (width, height))
  tab.press("?")
  wait(500ms)
  (title, button) = (tab.bounding_box(css("dialog h2")), tab.bounding_box("I'll be good"))
  expect title.y >= 0.0 and button.y + button.height <= F64(height)
}
