import test_tabs { css, wait }
import ./helpers { burst_at_the_jars, open_game, small_window }

with test_tabs

test "the bill starts empty, and each flinch adds a cup of tea" {
  set_time_limit(120s)
  tab = open_game()
  expect tab.is_visible("Nothing broken. Yet.") and tab.texts(css("#total")) == ["£0"]
  for _ in 0..2 {
    tab.key_down("space")
    wait(300ms)
    tab.key_up("space")
    wait(800ms)
  }

  expect tab.texts(css(".invoice td")) == ["Calming tea, 2 cups", "£8"]
  expect tab.texts(css("#total")) == ["£8"]
}

test "each broken jar gets a line, and the lines add up" {
  set_time_limit(120s)
  tab = open_game()
  burst_at_the_jars(tab)
  expect tab.texts(css(".invoice td")) == [
    "Calming tea, 1 cup", "£4",
    "Jar of cotton wool", "£6",
    "Jar of mouthwash", "£9",
    "Jar of lollipops", "£14",
    "Jar of leeches", "£22",
    "Jar of spare teeth", "£30",
  ]
  expect tab.texts(css("#total")) == ["£85"]
}

test "a long run of taps is charged to the last cup" {
  set_time_limit(5m)
  tab = open_game(size: small_window)
  for _ in 0..33 {
    tab.key_down("space")
    wait(100ms)
    tab.key_up("space")
    wait(750ms)
  }

  expect tab.texts(css(".invoice td")) == ["Calming tea, 33 cups", "£132"]
  expect tab.texts(css("#total")) == ["£132"]
}
