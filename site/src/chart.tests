import test_tabs { becomes_true, css, wait }
import ./helpers { open_game }

test "the chart follows the work, and a flinch takes none of it back" with test_tabs {
  set_time_limit(120s)
  tab = open_game()
  expect tab.texts(css(".teeth li")).join(" ") == "Sound Tartar Sound Stain Sound Sound Decay Sound"
  expect tab.texts(css(".astray")) == ["drill (out of reach)"]
  expect tab.texts(css("#remaining, .current, #procedure"))
    == ["3 teeth to go", "Tartar", "Scaling with the scaler"]

  tab.key_down("space")
  wait(4500ms)
  expect tab.texts(css("#remaining, .current, #procedure"))
    == ["3 teeth to go", "Stain", "Polishing with the brush"]
  wait(2200ms)
  expect tab.has_text(css(".remark"), "Good grief!")
  expect tab.texts(css(".teeth li")).join(" ") == "Sound Sound Sound Stain Sound Sound Decay Sound"
  expect tab.is_visible("2 teeth to go")
}

test "once the drill is batted to her, she chooses the tooth that needs it" with test_tabs {
  set_time_limit(120s)
  tab = open_game()
  wait(1s)
  tab.key_down("space")
  expect becomes_true(6s, () => tab.texts(css("#forecast")) == ["Fetch the drill!"])
  tab.key_up("space")
  wait(1s)

  // She finishes the scaling that she had begun, and then the decay comes before the stains.
  expect tab.count(css(".astray")) == 0
  expect tab.texts(css(".current, #procedure")) == ["Tartar", "Scaling with the scaler"]
  tab.key_down("space")
  wait(1s)
  expect tab.texts(css(".current, #procedure")) == ["Decay", "Drilling with the drill"]
}
