import test_tabs
import ./helpers { open_game }

with test_tabs

test "the sound stays off after a reload" {
  set_time_limit(120s)
  tab = open_game()
  tab.click("Turn the sound off")
  tab.reload()
  tab.click("Turn the sound on")
  expect tab.is_visible("Turn the sound off")
}
