import math { tau }
import test_tabs { BrowserTab, becomes_true, css, wait }
import ./helpers { PlainWobble, burst_at_the_jars, color_in_room, open_game }
import ./rules/objects { Object }
import ./wobble { Wobble }

with test_tabs

test "the surgery is painted" {
  set_time_limit(120s)
  tab = open_game(frame_rate: 60)
  wait(100ms)
  expect color_in_room(tab, 8, 100) == "#cfe5d3"
}

test "each tooth is drawn with its own ailment" {
  set_time_limit(120s)
  tab = open_game(frame_rate: 60)
  wait(100ms)
  (sound, tartar, stain, cavity) = ("#ffffff", "#7f8f3a", "#e2be4a", "#3b2a26")
  expect [160, 198, 238, 276].map(x => color_in_room(tab, x, 452)) == [sound, tartar, sound, stain]
  expect [166, 200, 236, 270].map(x => color_in_room(tab, x, 520)) == [sound, sound, cavity, sound]
}

test "each object is drawn where the rules have it" {
  set_time_limit(120s)
  tab = open_game()
  tab.click("The toffee cart")
  wait(200ms)

  // Each has a point near its middle that's one flat color. The vase and mirror are tested below.
  samples = [
    (Object.spittoon, 0, 0, "#f7f4ee"),
    (Object.fern, 0, 0, "#5fa860"),
    (Object.teapot, 0, 0, "#ee9fae"),
    (Object.fishbowl, 0, 23, "#8fd0ee"),
    (Object.bust, 0, 0, "#f7f4ee"),
    (Object.cotton, 0, 0, "#ffffff"),
    (Object.mouthwash, 0, 0, "#f277a8"),
    (Object.lollipops, 8, 7, "#f4c542"),
    (Object.leeches, 13, -5, "#b9d67a"),
    (Object.spare_teeth, -8, 11, "#ffffff"),
    (Object.diploma, 0, -14, "#fff8e8"),
    (Object.clock, 0, 0, "#fff8e8"),
    (Object.crocodile, 0, 0, "#6da55b"),
  ]
  for (object, across, down, color) in samples {
    expect (object, color_in_room(tab, object.x + across, object.y + down)) == (object, color)
  }
}

test "a pinch is announced by the tail, until it has come" {
  set_time_limit(120s)
  tab = open_game()
  tab.key_down("space")

  // Scaling pinches after 2.1 seconds, and the warning comes 0.8 before that.
  var is_shown = List<Bool>()
  for pause in [1100ms, 500ms, 800ms] {
    wait(pause)
    is_shown.push(color_in_room(tab, 548, 528) == "#ffe14d")
  }

  expect is_shown == [false, true, false]
}

test "a flinch takes the jars off the shelf, and leaves a mended tooth white" {
  set_time_limit(120s)
  tab = open_game()
  wait(100ms)
  (mouthwash, teapot) = ("#f277a8", "#ee9fae")
  expect color_in_room(tab, 883, 300) == mouthwash
  burst_at_the_jars(tab)
  expect color_in_room(tab, 880, 300) == "#c6dfcc"
  expect color_in_room(tab, 990, 492) == teapot
  expect color_in_room(tab, 198, 452) == "#ffffff"
}

test "a tool is on the wall only while it's out of reach" {
  set_time_limit(120s)
  tab = open_game()
  wait(100ms)
  peg = "#fff8e8"
  expect color_in_room(tab, 999, 358) == peg  // The drill starts there.
  expect color_in_room(tab, 899, 401) != peg
  burst_at_the_jars(tab)
  expect color_in_room(tab, 899, 401) == peg  // The outburst made her throw the brush.
}

test "letting go when the page says so does fetch the drill" {
  set_time_limit(120s)
  tab = open_game()
  wait(1s)
  tab.key_down("space")
  expect becomes_true(6s, () => tab.texts(css("#forecast")) == ["Fetch the drill!"])
  expect color_in_room(tab, 1019, 372) == "#23805a"  // It has a green ring round it.
  tab.key_up("space")
  wait(2s)  // Its label lingers over the spot for a while.
  expect color_in_room(tab, 999, 358) == "#c6dfcc" and tab.count(css("#forecast")) == 0
}

// The color at a distance from the tail's root, and at an angle above the horizontal.
fn color_toward(tab: BrowserTab, degrees: Int, distance: F64) -> Text {
  angle = F64(degrees) * tau / 360.0
  x = (620.0 + distance * angle.cos()).to_int_clamped(0, 1200)
  y = (520.0 - distance * angle.sin()).to_int_clamped(0, 720)
  color_in_room(tab, x, y)
}

test "the wedge and the tail point at what the page says would be hit" {
  set_time_limit(120s)
  tab = open_game()
  wait(1s)
  around = [(12, 260.0), (24, 260.0), (27, 260.0), (24, 345.0), (24, 455.0), (35, 260.0)]
  bare = around.map(((degrees, distance)) => color_toward(tab, degrees, distance))
  tab.key_down("space")

  // The tail is coming down. Once it has passed the mouthwash, the wedge covers 26 to 33 degrees,
  // whichever frame this catches. That's red over the wall's darker stripe.
  expect becomes_true(6s, () => tab.texts(css("#forecast")) == ["£14 in the way"])
  expect color_toward(tab, 28, 295) == "#d0a696"
  expect tab.count(css("#forecast.danger")) == 1

  // Once it has passed the lollipops, it covers 21 to 28 degrees, and is about 430 long.
  expect becomes_true(1s, () => tab.texts(css("#forecast")) == ["Fetch the drill!"])
  expect tab.count(css("#forecast.success")) == 1
  now = around.map(((degrees, distance)) => color_toward(tab, degrees, distance))
  expect List.filled_by(around.size, i => now[i] != bare[i])
    == [false, true, true, true, false, false]
  expect color_toward(tab, 24, 275) == "#e8f2eb"  // That's white over the same stripe.
  expect color_toward(tab, 24, 133) == "#b5482a"  // This is the ball at the end of the tail.

  // It fades after the flinch.
  tab.key_up("space")
  wait(2s)
  expect color_toward(tab, 24, 275) == "#c6dfcc"
}

test "the knight's room has its vase, and is gloomy because the lamp faces the ceiling" {
  set_time_limit(120s)
  tab = open_game()
  wait(200ms)
  expect color_in_room(tab, 1052, 181) == "#c6dfcc"
  tab.click("The whole knight")
  wait(200ms)

  // These are the wall's and the vase's colors, a quarter of the way to the gloom's #1e1846.
  // The canvas blends in 8 bits, which takes the wall's green of 177.75 down to 177.
  expect color_in_room(tab, 8, 100) == "#a3b1b0" and color_in_room(tab, 1052, 181) == "#c1bdc4"
  expect color_in_room(tab, 1125, 335) == "#b4bdcb"  // The mirror's #e6f5f7 dims in that way too.
}

test "an outburst shakes the room, unless less motion has been asked for, however lately" {
  set_time_limit(120s)
  is_reduced = each(false, true)
  tab = open_game()
  wait(600ms)
  tab.set_reduced_motion(is_reduced)
  tab.key_down("space")
  expect becomes_true(8s, () => tab.has_text(css(".remark"), "Good grief!"))

  // These two points are on either side of the edge of a stripe.
  tab.set_frame_rate(60)
  var seen = Set<(Text, Text)>()
  for _ in 0..10 {
    wait(20ms)
    _ = seen.add((color_in_room(tab, 13, 100), color_in_room(tab, 18, 100)))
  }

  expect seen.has(("#cfe5d3", "#c6dfcc")) and (seen.size == 1) == is_reduced
}

test "on a phone, a price and the warning of a pinch are drawn about twice as large"
    with Wobble = PlainWobble {} {
  set_time_limit(120s)
  (width, is_larger) = each((1280, false), (360, true))
  tab = open_game()
  tab.resize(width, 720, pixel_ratio: 3.0)
  tab.key_down("space")
  wait(1900ms)
  expect (color_in_room(tab, 450, 640) == "#ffe14d") == is_larger

  // The clock's price has a red halo, and this row goes through it at either size.
  wait(1600ms)
  halo = List.filled_by(30, i => 641 + 4 * i).filter(x => color_in_room(tab, x, 33) == "#d23b34")
  across = (halo.last() else 0) - (halo.first() else 0)
  expect if is_larger { across >= 64 } else { 28 <= across <= 56 }
}
