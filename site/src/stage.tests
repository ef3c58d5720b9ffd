import test_tabs { becomes_true, css, open_tab, wait }
import ./helpers { burst_at_the_jars, color_in_room, open_game }

with test_tabs

test "the surgery is painted" {
  set_time_limit(120s)
  tab = open_tab("/")
  wait(100ms)
  expect color_in_room(tab, 8, 100) == "#cfe5d3"
}

test "each tooth is drawn with its own ailment" {
  set_time_limit(120s)
  tab = open_tab("/")
  wait(100ms)
  (sound, tartar, stain, cavity) = ("#ffffff", "#7f8f3a", "#e2be4a", "#3b2a26")
  expect [160, 198, 238, 276].map(x => color_in_room(tab, x, 452)) == [sound, tartar, sound, stain]
  expect [166, 200, 236, 270].map(x => color_in_room(tab, x, 520)) == [sound, sound, cavity, sound]
}

test "a flinch takes the jars off the shelf, and leaves a mended tooth white" {
  set_time_limit(120s)
  tab = open_game()
  wait(100ms)
  (mouthwash, teapot) = ("#f277a8", "#ee9fae")
  expect color_in_room(tab, 883, 300) == mouthwash
  burst_at_the_jars(tab)
  expect color_in_room(tab, 880, 300) == "#c6dfcc"
  expect color_in_room(tab, 990, 492) == teapot
  expect color_in_room(tab, 198, 452) == "#ffffff"
}

test "a tool is on the wall only while it's out of reach" {
  set_time_limit(120s)
  tab = open_game()
  wait(100ms)
  peg = "#fff8e8"
  expect color_in_room(tab, 999, 358) == peg  // The drill starts there.
  expect color_in_room(tab, 899, 401) != peg
  burst_at_the_jars(tab)
  expect color_in_room(tab, 899, 401) == peg  // The outburst made her throw the brush.
}

test "letting go when the page says so does fetch the drill" {
  set_time_limit(120s)
  tab = open_game()
  wait(1s)
  tab.key_down("space")
  expect becomes_true(6s, () => tab.texts(css("#forecast")) == ["Fetch the drill!"])
  expect color_in_room(tab, 1019, 372) == "#23805a"  // It has a green ring round it.
  tab.key_up("space")
  wait(2s)  // Its label lingers over the spot for a while.
  expect color_in_room(tab, 999, 358) == "#c6dfcc" and tab.count(css("#forecast")) == 0
}

test "the knight's room has its vase, and is gloomy because the lamp faces the ceiling" {
  set_time_limit(120s)
  tab = open_game()
  wait(200ms)
  expect color_in_room(tab, 1052, 181) == "#c6dfcc"
  tab.click("The whole knight")
  wait(200ms)

  // These are the wall's and the vase's colors, a quarter of the way to the gloom's #1e1846.
  // The canvas blends in 8 bits, which takes the wall's green of 177.75 down to 177.
  expect color_in_room(tab, 8, 100) == "#a3b1b0" and color_in_room(tab, 1052, 181) == "#c1bdc4"
}
