import test_tabs { BrowserTab, css }
import ./helpers { open_game }

with test_tabs

const best_bills = `{"best":{"checkup":1232,"toffee":1461,"knight":1688}}`

// The picture, the ribbon, the button and the gauge are wholly in the window, each clear of the
// others, but there's no ribbon while the guide is off. The picture is 5 by 3, and nothing scrolls
// sideways.
fn fits(tab: BrowserTab, width: Int, height: Int) -> Bool {
  tab.resize(width, height)
  parts = tab.bounding_boxes(css("canvas, .timeline, #hold, .discomfort"))
  parts.size == (if tab.is_visible("Turn the guide on") { 3 } else { 4 })
    and parts.all(part => part.x >= 0.0 and part.x + part.width <= F64(width))
    and parts.all(part => part.y >= 0.0 and part.y + part.height <= F64(height))
    and parts.all(part => parts.count(other => other.overlaps(part)) == 1)
    and (parts[0].width * 0.6 - parts[0].height).abs() < 1.0
    and not tab.overflows_horizontally(css("html, [role=tablist]"))
}

test "the picture, the ribbon, the gauge and the button are all in view in a narrow window" {
  set_time_limit(5m)
  tab = open_game()
  if each(false, true) { tab.store(:local, "records", best_bills) }
  if each(false, true) { tab.key_down("space") }
  sizes = [
    (800, 600), (683, 650), (768, 720), (540, 640), (360, 600), (1280, 720), (360, 640), (800, 390),
  ]
  expect sizes.filter(((width, height)) => not fits(tab, width, height)) == []
}

test "they're all in view in any window that's at least 360 by 600" {
  set_time_limit(10m)
  (is_crowded, is_guided) = each((false, true), (true, true), (true, false))

  // A touch screen has larger buttons, and an unaided best has the widest badge.
  tab = open_game(has_touch: is_crowded)
  if is_crowded {
    tab.store(:local, "records", best_bills)
    if not is_guided { tab.press("g") }
    tab.key_down("space")  // This brings on her longest remark.
  }

  // The extra widths are on either side of where the layout changes.
  widths = List.filled_by(21, i => 360 + 32 * i) + [575, 576, 831, 832, 1280, 1920, 3840]
  var misfits = List<(Int, Int)>()
  for width in widths {
    for height in [600, 660, 760] {
      if not fits(tab, width, height) { misfits.push((width, height)) }
    }
  }

  expect misfits == []
}
