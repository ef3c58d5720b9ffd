import test_tabs { BrowserTab, becomes_true, css, role, wait }
import ./helpers { PlainWobble, her_remark, hold_to_the_end, open_game, small_window }
import ./wobble { Wobble }

with test_tabs

test "a whole visit ends with a smile, a bill that adds up, and a record that's kept" {
  set_time_limit(5m)
  tab = open_game(size: small_window)
  total = hold_to_the_end(tab, device: :mouse, within: 40s)
  expect tab.texts(css(".invoice td"))[0] == "Calming tea, 4 cups"
  expect tab.has_text(css(".farewell"), "A perfect smile, in 4 flinches and ")
  expect total > 140 and tab.count(css(".stamp.disaster")) == 1

  // The button went while it was held, which mustn't leave the next visit holding by itself.
  tab.click("Next appointment")
  wait(500ms)
  expect tab.texts(css(".discomfort b, #remaining, #total")) == ["0%", "5 teeth to go", "£0"]
  tab.reload()
  expect tab.texts(css("[role=tab]:first-child .badge")) == ["best £{total}"]
    and tab.count(css(".badge")) == 1
}

test "never letting go at the knight is a disaster, and he can only try again"
    with Wobble = PlainWobble {} {
  set_time_limit(10m)
  tab = open_game(size: small_window)
  tab.click("The whole knight")
  expect her_remark(tab)
    == "We've talked about peeling them first. Please don't even look at the vase."
  expect hold_to_the_end(tab) == 651
  expect tab.texts(css(".farewell, .stamp"))
    == ["A perfect smile, in 12 flinches and 15 breakages.", "Natural disaster"]
  expect tab.texts(css(".next-steps button")) == ["Try again"]
  tab.click("Try again")
  wait(500ms)
  expect tab.texts(css("[aria-selected=true]"))[0].starts_with("The whole knight")
  expect tab.texts(css("#hold, .discomfort b, #remaining, #total"))
    == ["Hold still", "0%", "8 teeth to go", "£0"]
}

// The badge on each appointment's tab, or "" for one that has none.
fn badges(tab: BrowserTab) -> List<Text> {
  [1, 2, 3].map(place => tab.texts(css("[role=tab]:nth-of-type({place}) .badge")).join(""))
}

test "a better bill replaces the best for its own appointment, and for no other" {
  set_time_limit(10m)
  place = each(2, 3)
  tab = open_game(size: small_window)
  tab.store(:local, "records", `{"best":{"checkup":9001,"toffee":9002,"knight":9003}}`)
  tab.click(css("[role=tab]:nth-of-type({place})"))
  var expected: List<Text> = ["best £9,001", "best £9,002", "best £9,003"]
  expected[place - 1] = "best £{hold_to_the_end(tab)}"
  expect badges(tab) == expected
  tab.reload()
  expect badges(tab) == expected
}

test "a worse bill leaves the best alone, and so does a visit that's given up" {
  set_time_limit(5m)
  tab = open_game(size: small_window)
  tab.store(:local, "records", `{"best":{"checkup":35,"toffee":61}}`)
  tab.key_down("space")
  wait(300ms)
  tab.key_up("space")
  wait(1s)
  expect tab.texts(css("#total")) == ["£4"]
  tab.press("r")
  tab.click("Leave")
  _ = hold_to_the_end(tab)
  expect badges(tab) == ["best £35", "best £61", ""]
  expect tab.texts(css(".badge.success")) == ["best £35"]  // Only that one makes its par.
}

test "another appointment starts at once if this one hasn't begun" {
  set_time_limit(120s)
  tab = open_game()
  tab.click("The whole knight")
  expect tab.is_visible("8 teeth to go") and tab.is_visible("A model patient keeps it to £90.")
}

test "leaving in the middle of a hold asks first, and staying costs nothing" {
  set_time_limit(120s)
  tab = open_game()
  tab.key_down("space")
  wait(500ms)
  tab.click("The toffee cart")
  tab.key_up("space")
  wait(500ms)
  tab.click("Stay")
  expect tab.is_visible("Paused. Hold to go on")
  expect tab.texts(css("#remaining, #total")) == ["3 teeth to go", "£0"]
  tab.click("The toffee cart")
  tab.click("Leave")
  expect tab.is_visible("5 teeth to go") and tab.is_visible("Hold still")
}

test "a visit that's given up during its last flinch doesn't count, as the question says" {
  set_time_limit(5m)
  tab = open_game(size: small_window)
  tab.key_down("space")
  expect becomes_true(40s, () => tab.is_visible("Every tooth mended"))
  tab.key_up("space")
  wait(200ms)
  tab.press("r")
  expect tab.has_text(css("dialog"), "This visit won't count")
  wait(2s)
  tab.click("Leave")
  expect badges(tab) == ["", "", ""]
}

test "staying in the middle of a flinch pauses it, and the next press plays it out" {
  set_time_limit(120s)
  tab = open_game()
  tab.press("space")
  wait(200ms)
  tab.press("r")
  wait(1s)
  tab.click("Stay")
  expect tab.texts(css("#hold, #total")) == ["Paused. Hold to go on", "£4"]
  tab.press("space")
  wait(1s)
  expect tab.texts(css("#hold, #total")) == ["Hold still", "£4"]
}

test "one press of Space too many does nothing, whichever control had the focus" {
  set_time_limit(10m)
  tab = open_game(size: small_window)
  tab.focus(each("Start again", "Turn the sound off", "How to play", "The toffee cart"))
  _ = hold_to_the_end(tab)
  before = tab.screen()
  tab.press("space")
  expect tab.screen() == before and tab.is_focused(css(".farewell"))
}

test "Space presses the next buttons, though the one that was held has gone" {
  set_time_limit(5m)
  tab = open_game(size: small_window)
  _ = hold_to_the_end(tab, device: :mouse, within: 40s)
  tab.press_in("Next appointment", "space")
  expect tab.is_visible("5 teeth to go")
}

// The checkup's badge with the guide on, and then off.
fn both_badges(tab: BrowserTab) -> List<Text> {
  if tab.is_visible("Turn the guide on") { tab.press("g") }
  guided = badges(tab)[0]
  tab.press("g")
  [guided, badges(tab)[0]]
}

test "a best from before the guide counts as both, and a guided visit only beats one" {
  set_time_limit(5m)
  tab = open_game(size: small_window)
  tab.store(:local, "records", `{"best":{"checkup":9001}}`)
  tab.reload()
  expect both_badges(tab) == ["best £9,001", "unaided £9,001"]
  tab.press("g")
  expected: List<Text> = ["best £{hold_to_the_end(tab)}", "unaided £9,001"]
  expect both_badges(tab) == expected
  tab.reload()
  expect both_badges(tab) == expected
}

test "turning the guide on and off between holds leaves a visit unaided" {
  set_time_limit(5m)
  tab = open_game(size: small_window)
  tab.press("g")
  tab.press("space")
  for pause in [100ms, 1s] {  // That's during the flinch, and then at rest.
    wait(pause)
    tab.press("g")
    wait(100ms)
    tab.press("g")
  }

  total = hold_to_the_end(tab)
  expect tab.has_text(css(".farewell"), "A perfect smile, unaided, in ")
  expect both_badges(tab) == ["best £{total}", "unaided £{total}"]
}

test "a glimpse of the guide during a hold, even a paused one, sets no unaided best" {
  set_time_limit(10m)
  way = each("holding", "paused", "paused, from another tab")
  tab = open_game(size: small_window)
  tab.press("g")
  tab.key_down("space")
  wait(300ms)
  if way != "holding" {
    tab.hide()
    tab.show()
  }

  for is_on in [true, false] {
    if way.contains("tab") { tab.store(:local, "guided", "{is_on}") } else { tab.press("g") }
    expect becomes_true(1s, () => tab.is_visible(css(".ribbon")) == is_on)
  }

  tab.key_up("space")
  total = hold_to_the_end(tab)
  expect tab.has_text(css(".farewell"), "A perfect smile, in ")
  expect both_badges(tab) == ["best £{total}", ""]
}

test "starting again with the guide off begins a visit that's unaided" {
  set_time_limit(5m)
  tab = open_game(size: small_window)
  tab.press("space")
  tab.press("g")
  tab.press("r")
  tab.click("Leave")
  total = hold_to_the_end(tab)
  expect tab.has_text(css(".farewell"), "unaided") and badges(tab) == ["unaided £{total}", "", ""]
}
