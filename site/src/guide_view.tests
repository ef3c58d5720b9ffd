import test_tabs { BrowserTab, becomes_true, css, wait }
import ./helpers { PlainWobble, color_in_room, open_game, small_window, wait_for_the_bill }
import ./wobble { Wobble }

with test_tabs, Wobble = PlainWobble {}

// Where these are drawn on the ribbon, from and to, in hundredths of a second from now.
fn places(tab: BrowserTab, selector: Str) -> List<(Int, Int)> {
  if tab.count(css(selector)) == 0 { return [] }
  whole = tab.bounding_box(css(".ribbon"))
  tab.bounding_boxes(css(selector)).map(box => {
    from = 300.0 * (box.x - whole.x) / whole.width
    to = from + 300.0 * box.width / whole.width
    (from.round().to_int_clamped(-999, 999), to.round().to_int_clamped(-999, 999))
  })
}

fn named_marks(tab: BrowserTab) -> List<(Text, Int)> {
  found = places(tab, ".mark")
  names = tab.texts(css(".mark"))
  List.filled_by(names.size, i => (names[i], found[i].0))
}

fn countdown(tab: BrowserTab) -> Text { tab.texts(css("#countdown")).join("") }

test "at the press, the ribbon has the next three seconds" {
  set_time_limit(120s)
  tab = open_game()
  tab.key_down("space")
  expect places(tab, ".stretch.clear") == [(0, 177), (233, 268)]
  expect places(tab, ".stretch.harmful") == [(177, 233), (268, 300)]
  expect tab.texts(css(".stretch.harmful")) == ["tools!", "lamp!"]
  expect named_marks(tab) == [("Pinch", 210)] and tab.count(css(".last-chance")) == 0
  expect countdown(tab) == "Last chance in 6.2 s"
}

test "the ribbon slides to the last chance and the outburst, and a pause freezes it" {
  set_time_limit(120s)
  tab = open_game()
  tab.key_down("space")
  wait(4s)
  for is_paused in [false, true] {
    if is_paused {
      tab.press("?")
      tab.key_up("space")
      wait(10s)
      tab.click("I'll be good")
    }

    (spans, labels) = (places(tab, ".stretch"), tab.texts(css(".stretch")))
    expect spans[spans.size - 3..] == [(177, 214), (214, 232), (232, 240)]
    expect labels[labels.size - 3..] == ["£55", "drill", "£14"]
    expect places(tab, ".last-chance") == [(214, 232)]
      and named_marks(tab) == [("Outburst £136", 240)]
    expect countdown(tab) == "Last chance in 2.2 s"
  }

  tab.key_down("space")
  wait(2200ms)
  expect places(tab, ".last-chance") == [(0, 12)] and countdown(tab) == "Last chance: 0.2 s left"
  tab.key_up("space")
  expect tab.texts(css("#total")) == ["£4"] and tab.count(css(".astray")) == 0
}

test "after the last chance, the outburst costs what it was marked" {
  set_time_limit(120s)
  tab = open_game()
  tab.click("The toffee cart")
  tab.key_down("space")
  expect countdown(tab) == "Last chance: 1.7 s left"
  expect places(tab, ".last-chance") == [(0, 166)] and places(tab, ".helpful")[0] == (71, 125)
  wait(2300ms)
  expect countdown(tab) == "Brace yourself" and places(tab, ".stretch.clear") == [(0, 1)]
  expect named_marks(tab) == [("Outburst £231", 145)]
  wait(1500ms)
  expect tab.texts(css("#total")) == ["£235"]
}

test "between holds the ribbon is empty, and nothing moves" {
  set_time_limit(120s)
  tab = open_game()
  before = tab.bounding_boxes(css(".ribbon, .track"))
  expect tab.count(css(".ribbon > *")) == 0 and countdown(tab) == ""
  tab.key_down("space")
  wait(500ms)
  expect tab.count(css(".ribbon > *")) > 0 and tab.bounding_boxes(css(".ribbon, .track")) == before
  tab.key_up("space")
  expect tab.count(css(".ribbon > *")) == 0 and countdown(tab) == ""
  expect tab.bounding_boxes(css(".ribbon, .track")) == before
}

test "a label is shown whole if there's room, and otherwise not at all" {
  set_time_limit(120s)
  (width, is_shown) = each((1280, true), (360, false))
  tab = open_game(size: (width, 720))
  tab.key_down("space")
  wait(5s)
  stretch = tab.bounding_box(css(".helpful"))
  expect tab.bounding_box(css(".helpful span")).overlaps(stretch) == is_shown
}

// Where the wedge's far edge is at 3.85 (clear), 4.00 (harmful), 4.50 (helpful) and 4.70 (harmful).
fn trail_colors(tab: BrowserTab) -> List<Text> {
  [(830, 132), (891, 164), (1060, 351), (1093, 440)].map(((x, y)) => color_in_room(tab, x, y))
}

test "the trail has the ribbon's colors, goes on for a second, and is gone after the flinch" {
  set_time_limit(120s)
  tab = open_game()
  tab.key_down("space")
  wait(100ms)
  bare = trail_colors(tab)
  wait(3500ms)
  expect trail_colors(tab) == ["#ffffff", "#c9302a", "#5cc98f", bare[3]]
  for (rating, color) in [
    ("clear", "255, 255, 255"), ("harmful", "201, 48, 42"), ("helpful", "92, 201, 143"),
  ] {
    expect tab.count(css(".{rating}[style*='{color}']")) == tab.count(css(".{rating}")) > 0
  }

  tab.key_up("space")
  wait(2s)
  expect trail_colors(tab) == bare
}

test "the whole guide goes off and comes back, and the hold goes on meanwhile" {
  set_time_limit(120s)
  way = each("key", "button", "another tab")
  tab = open_game()
  tab.key_down("space")
  wait(100ms)
  (bare, gauge) = (trail_colors(tab), tab.bounding_box(css(".track")))
  for is_on in [false, true] {
    match way {
      "key" => tab.press("g")
      "button" => tab.click(if is_on { "Turn the guide on" } else { "Turn the guide off" })
      else => tab.store(:local, "guided", "{is_on}")
    }

    wait(if is_on { 400ms } else { 3500ms })
    expect (trail_colors(tab) != bare) == is_on and (tab.count(css(".stretch")) > 0) == is_on
    expect countdown(tab) == if is_on { "Last chance in 2.2 s" } else { "" }
    expect tab.is_visible("Let go to flinch") and tab.bounding_box(css(".track")) == gauge
  }
}

test "never letting go gives each hold its own guide, and the same bill with it on or off" {
  set_time_limit(5m)
  is_on = each(true, false)
  tab = open_game(size: small_window)
  if not is_on { tab.press("g") }
  tab.key_down("space")

  // The holds begin at 0, 7.03, 11.41 and 19.74.
  var seen = List<(Text, List<(Text, Int)>)>()
  for pause in [10s, 9s, 1s, 500ms] {
    wait(pause)
    seen.push((countdown(tab), named_marks(tab)))
  }

  if is_on {
    expect seen[0] == ("Last chance in 0.7 s", [("Outburst £80", 78)])
    expect seen[1].1 == [("Outburst", 11)] and seen[2].1 == [("Last tooth", 47)]
    expect seen[3].0 == "All done. Let go when it's clear"
  } else {
    expect seen.all(((said, marked)) => said == "" and marked.is_empty())
  }

  expect wait_for_the_bill(tab, within: 12s) == 232
}
