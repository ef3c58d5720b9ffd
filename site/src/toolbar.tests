import test_tabs { css, wait }
import ./helpers { open_game }

with test_tabs

test "the sound stays off after a reload" {
  set_time_limit(120s)
  tab = open_game()
  tab.click("Turn the sound off")
  tab.reload()
  tab.click("Turn the sound on")
  expect tab.is_visible("Turn the sound off")
}

test "the guide starts on, and the choice is remembered" {
  set_time_limit(120s)
  tab = open_game()
  expect tab.is_visible(css(".ribbon"))
  tab.click("Turn the guide off")
  tab.reload()
  tab.key_down("space")
  expect tab.is_visible("Turn the guide on") and not tab.is_visible(css(".ribbon"))
  tab.press("g")
  tab.key_up("space")
  tab.reload()
  expect tab.is_visible("Turn the guide off") and tab.is_visible(css(".ribbon"))
}

test "the guide can be turned off though the choice can't be saved" {
  set_time_limit(120s)
  tab = open_game()
  tab.set_storage_full(true)
  tab.press("g")
  tab.click("The toffee cart")
  expect tab.is_visible("Turn the guide on")
}
