import test_tabs { BrowserTab, becomes_true, css, open_blank_tab, wait }
import ./helpers { PlainWobble, open_game, open_on_the_tick }
import ./wobble { Wobble }

test "the chart follows the work, and a flinch takes none of it back" with test_tabs {
  set_time_limit(120s)
  tab = open_game()
  expect tab.texts(css(".teeth li")).join(" ")
    == "Sound 2 Tartar Sound 4 Stain Sound Sound 7 Decay Sound"
  expect tab.texts(css(".astray")) == ["drill (out of reach)"]
  expect tab.texts(css("#remaining, .current, #procedure"))
    == ["3 teeth to go", "2 Tartar", "Scaling with the scaler"]

  tab.key_down("space")
  wait(4500ms)
  expect tab.texts(css("#remaining, .current, #procedure"))
    == ["3 teeth to go", "2 Stain", "Polishing with the brush"]
  wait(2200ms)
  expect tab.has_text(css(".remark"), "Good grief!")
  expect tab.texts(css(".teeth li")).join(" ")
    == "Sound Sound Sound 4 Stain Sound Sound 7 Decay Sound"
  expect tab.is_visible("2 teeth to go")
}

test "once the drill is batted to her, she chooses the tooth that needs it" with test_tabs {
  set_time_limit(120s)
  tab = open_game()
  wait(1s)
  tab.key_down("space")
  expect becomes_true(6s, () => tab.texts(css("#forecast")) == ["Fetch the drill!"])
  tab.key_up("space")
  wait(1s)

  // She finishes the scaling that she had begun, and then the decay comes before the stains.
  expect tab.count(css(".astray")) == 0
  expect tab.texts(css(".current, #procedure")) == ["2 Tartar", "Scaling with the scaler"]
  tab.key_down("space")
  wait(1s)
  expect tab.texts(css(".current, #procedure")) == ["7 Decay", "Drilling with the drill"]
}

fn cell(number: Int) -> Text { css(".teeth li:nth-child({number}) button") }

// Each tooth that's marked as asked for, and then the line about what she's doing.
fn marked_and_doing(tab: BrowserTab) -> List<Text> {
  // The mark is a hand for the eye, and a pressed button for a screen reader.
  expect tab.count(css(".ailing svg"))
    == tab.count(css(".teeth [aria-pressed=true] svg"))
    == tab.count(css(".teeth [aria-pressed=true]"))
  tab.texts(css(".teeth [aria-pressed=true], #procedure"))
}

test "a tooth that's clicked is marked until it's sound, and Space still holds"
    with test_tabs, Wobble = PlainWobble {} {
  set_time_limit(120s)
  tab = open_on_the_tick()
  expect marked_and_doing(tab) == ["Scaling with the scaler"]
  tab.click(cell(4))
  expect marked_and_doing(tab) == ["4 Stain", "Polishing with the brush"]
  expect tab.texts(css("#hold, #total")) == ["Hold still", "£0"]

  tab.key_down("space")
  wait(2800ms)
  expect marked_and_doing(tab) == ["4 Stain", "Polishing with the brush"]
  wait(100ms)
  expect marked_and_doing(tab) == ["Scaling with the scaler"]
  expect tab.texts(cell(4)) == ["Sound"] and tab.texts(css(".current")) == ["2 Tartar"]
  tab.key_up("space")
  expect tab.texts(css("#hold, #total")) == ["Hold still", "£4"]
}

test "Enter presses a tooth that has the focus, and Space doesn't" with test_tabs {
  set_time_limit(120s)
  tab = open_game()
  tab.press_in(cell(4), "enter")
  tab.key_down("space")
  wait(300ms)
  tab.key_up("space")
  expect marked_and_doing(tab) == ["4 Stain", "Polishing with the brush"]
  expect tab.texts(css("#total")) == ["£4"]
}

fn open_on_touch_screen() -> BrowserTab {
  tab = open_blank_tab()
  tab.add_touch_screen()
  tab.visit("/")
  tab.set_frame_rate(10)
  tab
}

test "a tooth can be tapped, and a new visit starts with none marked" with test_tabs {
  set_time_limit(120s)
  tab = open_on_touch_screen()
  tab.tap("The toffee cart")
  tab.tap(cell(8))
  expect marked_and_doing(tab) == ["8 Decay", "Drilling with the drill"]
  expect tab.texts(css(".current")) == ["8 Decay"]
  tab.tap("Start again")
  expect marked_and_doing(tab) == ["Drilling with the drill"]
  expect tab.texts(css(".current")) == ["1 Decay"]
}
