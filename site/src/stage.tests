import test_tabs { open_tab, wait }
import ./helpers { color_in_room }

with test_tabs

test "the surgery is painted" {
  tab = open_tab("/")
  wait(100ms)
  expect color_in_room(tab, 8, 100) == "#cfe5d3"
}

test "each tooth is drawn with its own ailment" {
  tab = open_tab("/")
  wait(100ms)
  (sound, tartar, stain, cavity) = ("#ffffff", "#7f8f3a", "#e2be4a", "#3b2a26")
  expect [160, 198, 238, 276].map(x => color_in_room(tab, x, 452)) == [sound, tartar, sound, stain]
  expect [166, 200, 236, 270].map(x => color_in_room(tab, x, 520)) == [sound, sound, cavity, sound]
}
