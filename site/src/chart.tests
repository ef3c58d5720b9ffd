import test_tabs { css, wait }
import ./helpers { open_game }

test "the chart follows the work, and a flinch takes none of it back" with test_tabs {
  set_time_limit(120s)
  tab = open_game()
  expect tab.texts(css(".teeth li")).join(" ") == "Sound Tartar Sound Stain Sound Sound Decay Sound"
  expect tab.texts(css(".astray")) == ["drill (out of reach)"]
  expect tab.texts(css("#remaining, .current, #procedure"))
    == ["3 teeth to go", "Tartar", "Scaling with the scaler"]

  tab.key_down("space")
  wait(4500ms)
  expect tab.texts(css("#remaining, .current, #procedure"))
    == ["3 teeth to go", "Stain", "Polishing with the brush"]
  wait(2200ms)
  expect tab.has_text(css(".remark"), "Good grief!")
  expect tab.texts(css(".teeth li")).join(" ") == "Sound Sound Sound Stain Sound Sound Decay Sound"
  expect tab.is_visible("2 teeth to go")
}
