import test_tabs { BrowserTab, becomes_true, css, wait }
import ./helpers { PlainWobble, hold_to_the_end, open_game, small_window, tooth }
import ./wobble { Wobble }

with test_tabs, Wobble = PlainWobble {}

test "the chart follows the work, and a flinch takes none of it back" {
  set_time_limit(120s)
  tab = open_game()
  expect tab.texts(css(".teeth li")).join(" ")
    == "Sound 2 Tartar Sound 4 Stain Sound Sound 7 Decay Sound"
  expect tab.texts(css(".astray")) == ["drill (out of reach)"]
  expect tab.texts(css("#remaining, .current, #procedure"))
    == ["3 teeth to go", "2 Tartar", "Scaling with the scaler"]

  tab.key_down("space")
  wait(4500ms)
  expect tab.texts(css("#remaining, .current, #procedure"))
    == ["3 teeth to go", "2 Stain", "Polishing with the brush"]
  wait(2200ms)
  expect tab.has_text(css(".remark"), "Good grief!")
  expect tab.texts(css(".teeth li")).join(" ")
    == "Sound Sound Sound 4 Stain Sound Sound 7 Decay Sound"
  expect tab.is_visible("2 teeth to go")
}

test "once the drill is batted to her, she chooses the tooth that needs it" {
  set_time_limit(120s)
  tab = open_game()
  wait(1s)
  tab.key_down("space")
  expect becomes_true(6s, () => tab.texts(css("#forecast")) == ["Fetch the drill!"])
  tab.key_up("space")
  wait(1s)

  // She finishes the scaling that she had begun, and then the decay comes before the stains.
  expect tab.count(css(".astray")) == 0
  expect tab.texts(css(".current, #procedure")) == ["2 Tartar", "Scaling with the scaler"]
  tab.key_down("space")
  wait(1s)
  expect tab.texts(css(".current, #procedure")) == ["7 Decay", "Drilling with the drill"]
}

// Each tooth that's marked as asked for, and then the lines about what she's doing.
fn marked_and_doing(tab: BrowserTab) -> List<Text> {
  // The mark is a hand for the eye, and a pressed button for a screen reader.
  expect tab.count(css(".ailing svg"))
    == tab.count(css(".teeth [aria-pressed=true] svg"))
    == tab.count(css(".teeth [aria-pressed=true]"))
  tab.texts(css(".teeth [aria-pressed=true], #procedure, #waiting"))
}

test "a tooth that's clicked is marked until it's sound, and Space still holds" {
  set_time_limit(120s)
  tab = open_game()
  expect marked_and_doing(tab) == ["Scaling with the scaler"]
  tab.click(tooth(4))
  expect marked_and_doing(tab) == ["4 Stain", "Polishing with the brush"]
  expect tab.texts(css("#hold, #total")) == ["Hold still", "£0"]

  tab.key_down("space")
  wait(2800ms)
  expect marked_and_doing(tab) == ["4 Stain", "Polishing with the brush"]
  wait(100ms)
  expect marked_and_doing(tab) == ["Scaling with the scaler"]
  expect tab.texts(tooth(4)) == ["Sound"] and tab.texts(css(".current")) == ["2 Tartar"]
  tab.key_up("space")
  expect tab.texts(css("#hold, #total")) == ["Hold still", "£4"]
}

test "Enter presses a tooth that has the focus, and Space doesn't" {
  set_time_limit(120s)
  tab = open_game()
  tab.press_in(tooth(4), "enter")
  tab.key_down("space")
  wait(300ms)
  tab.key_up("space")
  expect marked_and_doing(tab) == ["4 Stain", "Polishing with the brush"]
  expect tab.texts(css("#total")) == ["£4"]
}

test "a tooth can be tapped, and a new visit starts with none marked" {
  set_time_limit(120s)
  tab = open_game(has_touch: true)
  tab.tap("The toffee cart")
  tab.tap(tooth(8))
  expect marked_and_doing(tab) == ["8 Decay", "Drilling with the drill"]
  expect tab.texts(css(".current")) == ["8 Decay"]
  tab.tap("Start again")
  expect marked_and_doing(tab) == ["Drilling with the drill"]
  expect tab.texts(css(".current")) == ["1 Decay"]
}

test "each of the keys 1 to 8 points at its own tooth, once for each press" {
  set_time_limit(120s)
  tab = open_game()
  tab.click("The whole knight")
  for number in 1..=8 {
    tab.key_down("{number}")
    tab.key_repeat("{number}")
    tab.key_up("{number}")
    expect tab.texts(css("[aria-pressed=true] b")) == ["{number}"]
    expect tab.attribute(tooth(number), "aria-pressed") == "true"
  }

  for other_key in ["0", "9", "ctrl+1", "alt+2"] {
    tab.press(other_key)
    expect tab.texts(css("[aria-pressed=true] b")) == ["8"]
  }
}

test "the guide foresees a hold that starts with the tooth that's asked for" {
  set_time_limit(120s)
  tab = open_game()
  tab.click("The toffee cart")
  tab.press("2")
  tab.key_down("space")
  expect tab.texts(css("#countdown")) == ["Last chance in 3.9 s"]
  wait(2900ms)
  expect marked_and_doing(tab) == ["Drilling with the drill"]
  expect tab.texts(tooth(2)) == ["Sound"] and tab.texts(css(".current")) == ["1 Decay"]
  wait(2200ms)
  expect tab.texts(css("#total")) == ["£179"]
}

test "a request can be replaced during a flinch, and she comes back to what she left" {
  set_time_limit(120s)
  tab = open_game(frame_rate: 20)
  tab.press("4")
  tab.key_down("space")
  wait(1350ms)
  tab.key_up("space")
  expect marked_and_doing(tab) == ["4 Stain", "Polishing with the brush"]
  expect tab.attribute(css(".current div"), "style") == "width: 40%;"
  tab.press("2")
  expect marked_and_doing(tab) == ["2 Tartar", "Scaling with the scaler"]
  expect tab.texts(css("#total")) == ["£4"]

  wait(1s)
  tab.key_down("space")
  wait(3850ms)
  expect marked_and_doing(tab) == ["2 Stain", "Polishing with the brush"]
  wait(2500ms)
  expect marked_and_doing(tab) == ["Polishing with the brush"]
  expect tab.texts(css(".current")) == ["4 Stain"]
  expect tab.attribute(css(".current div"), "style") == "width: 40%;"
}

test "a request that's taken back leaves the visit as it would have been, and unaided" {
  set_time_limit(5m)
  tab = open_game(size: small_window)
  for key in ["g", "4", "1"] { tab.press(key) }
  expect marked_and_doing(tab) == ["4 Stain", "Polishing with the brush"]
  tab.press("4")
  expect marked_and_doing(tab) == ["Scaling with the scaler"]
  expect hold_to_the_end(tab, within: 31s) == 232 and tab.has_text(css(".farewell"), "unaided")
}

test "pointing does nothing during a hold, paused or not" {
  set_time_limit(120s)
  tab = open_game()
  tab.key_down("space")
  wait(1s)
  tab.press("4")
  expect marked_and_doing(tab) == ["Scaling with the scaler"] and tab.is_visible("Let go to flinch")
  tab.press("?")
  tab.key_up("space")
  tab.click("I'll be good")
  tab.click(tooth(4))
  wait(500ms)
  expect marked_and_doing(tab) == ["Scaling with the scaler"]
  expect tab.texts(css("#hold, #total")) == ["Paused. Hold to go on", "£0"]
}

test "pointing does nothing behind a dialog, and works in a paused flinch without ending the pause" {
  set_time_limit(120s)
  (opener, closer) = each(("?", "I'll be good"), ("r", "Stay"))
  tab = open_game()
  for key in ["4", "space", opener, "2"] { tab.press(key) }
  tab.click(css("dialog[open] h2"))  // This takes the focus off its button.
  tab.press("7")
  tab.click(closer)
  expect marked_and_doing(tab) == ["4 Stain", "Polishing with the brush"]
  tab.press("2")
  wait(1s)
  expect marked_and_doing(tab) == ["2 Tartar", "Scaling with the scaler"]
  expect tab.is_visible("Paused. Hold to go on")
}

test "a request waits for its tool, and the chart says so until she has it" {
  set_time_limit(120s)
  tab = open_game()
  tab.press("7")
  expect marked_and_doing(tab)
    == ["7 Decay", "Scaling with the scaler", "Tooth 7 is waiting for the drill"]

  // This fetches the drill, just before she would have finished polishing tooth 2.
  tab.key_down("space")
  wait(6200ms)
  tab.key_up("space")
  expect marked_and_doing(tab) == ["7 Decay", "Drilling with the drill"]
}
