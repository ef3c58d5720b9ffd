import test_tabs { BrowserTab, css }
import ./helpers { open_game }

with test_tabs

const best_bills = `{"best":{"checkup":1232,"toffee":1461,"knight":1688}}`

// The picture, the ribbon, the button and the gauge are wholly in the window, each clear of the
// others, but there's no ribbon while the guide is off. The picture is 5 by 3, and nothing scrolls
// sideways.
fn fits(tab: BrowserTab, width: Int, height: Int) -> Bool {
  tab.resize(width, height)
  parts = tab.bounding_boxes(css("canvas, .timeline, #hold, .discomfort"))
  parts.size == (if tab.is_visible("Turn the guide on") { 3 } else { 4 })
    and parts.all(part => part.x >= 0.0 and part.x + part.width <= F64(width))
    and parts.all(part => part.y >= 0.0 and part.y + part.height <= F64(height))
    and parts.all(part => parts.count(other => other.overlaps(part)) == 1)
    and (parts[0].width * 0.6 - parts[0].height).abs() < 1.0
    and not tab.overflows_horizontally(css("html, [role=tablist]"))
}

test "the picture, the ribbon, the gauge and the button are all in view in a narrow window" {
  set_time_limit(5m)
  tab = open_game()
  if each(false, true) { tab.store(:local, "records", best_bills) }
  if each(false, true) { tab.key_down("space") }
  sizes = [
    (800, 600), (683, 650), (768, 720), (540, 640), (360, 600), (1280, 720), (360, 640), (800, 390),
  ]
  expect sizes.filter(((width, height)) => not fits(tab, width, height)) == []
}

test "they're all in view in any window that's at least 360 by 600" {
  set_time_limit(10m)
  (is_crowded, is_guided) = each((false, true), (true, true), (true, false))

  // A touch screen has larger buttons, and an unaided best has the widest badge.
  tab = open_game(has_touch: is_crowded)
  if is_crowded {
    tab.store(:local, "records", best_bills)
    if not is_guided { tab.press("g") }
    tab.key_down("space")  // This brings on her longest remark.
  }

  // The extra widths are on either side of where the layout changes.
  widths = List.filled_by(21, i => 360 + 32 * i) + [575, 576, 831, 832, 1280, 1920, 3840]
  var misfits = List<(Int, Int)>()
  for width in widths {
    for height in [600, 660, 760] {
      if not fits(tab, width, height) { misfits.push((width, height)) }
    }
  }

  expect misfits == []
}

test "on a phone, the page fits and the button needs no scrolling" {
  set_time_limit(120s)
  (width, height) = each((360, 640), (844, 390))
  tab = open_game(size: (width, height))
  button = tab.bounding_box(css("#hold"))
  expect not tab.overflows_horizontally(css("html")) and button.y + button.height <= F64(height)
}

test "the picture, the ribbon and the button are in view together, with every best bill showing" {
  set_time_limit(120s)
  tab = open_game(has_touch: each(false, true))
  tab.store(
    :local,
    "records",
    each(`{"best":{"checkup":232,"toffee":461,"knight":688}}`, `{"aided":{"checkup":232}}`),
  )
  for (width, height) in [(1280, 720), (360, 640), (800, 390)] {
    tab.resize(width, height)
    expect not tab.overflows_horizontally(css("html"))
    parts = tab.bounding_boxes(css(".stage, .ribbon, #hold"))
    expect parts.size == 3 and parts.all(part => part.y + part.height <= F64(height))

    // The badges change with the guide, which mustn't move the button.
    tab.press("g")
    expect tab.bounding_box(css("#hold")) == parts[2]
    expect not tab.overflows_horizontally(css("html"))
    tab.press("g")
  }
}

test "the words over the gauge stay within it, however wide the window is" {
  set_time_limit(120s)
  tab = open_game(frame_rate: 60)
  for width in 320..=1280 by 16 {
    tab.resize(width, 800)
    expect (width, tab.overflows_horizontally(css(".discomfort"))) == (width, false)
  }
}
