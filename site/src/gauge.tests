import test_tabs { css, wait }
import ./helpers { discomfort, open_game }

with test_tabs

test "discomfort builds while Space is held, and goes when it's let go" {
  set_time_limit(120s)
  tab = open_game(frame_rate: 60)
  wait(1s)
  expect discomfort(tab) == 0
  tab.key_down("space")
  wait(1050ms)

  // That's 35 ticks of leaning in, at 0.1% each, and about 70 of scaling, at 0.16%.
  expect discomfort(tab) == 14 and tab.is_visible("Let go to flinch")
  expect tab.attribute(css(".track div"), "style") == "width: 14%;"
  expect tab.attribute(css(".current div"), "style") == "width: 20%;"  // That's 70 ticks of 350.
  tab.key_up("space")
  wait(50ms)
  expect discomfort(tab) == 0 and tab.is_visible("Hold still")
}

test "the gauge's bar turns from amber to red at three quarters" {
  set_time_limit(120s)
  tab = open_game()
  tab.key_down("space")
  wait(4300ms)
  expect discomfort(tab) == 74 and tab.count(css(".track .dire")) == 0
  wait(100ms)
  expect discomfort(tab) == 76 and tab.count(css(".track .dire")) == 1
}
