import test_tabs { BrowserTab, css }
import ./helpers { open_on_the_tick, open_on_touch_screen }

with test_tabs

const best_bills = `{"best":{"checkup":1232,"toffee":1461,"knight":1688}}`

// The picture, the ribbon, the button and the gauge are wholly in the window, each clear of the
// others. The picture is 5 by 3, and nothing scrolls sideways.
fn fits(tab: BrowserTab, width: Int, height: Int) -> Bool {
  tab.resize(width, height)
  parts = tab.bounding_boxes(css("canvas, .timeline, #hold, .discomfort"))
  parts.size == 4
    and parts.all(part => part.x >= 0.0 and part.x + part.width <= F64(width))
    and parts.all(part => part.y >= 0.0 and part.y + part.height <= F64(height))
    and parts.all(part => parts.count(other => other.overlaps(part)) == 1)
    and (parts[0].width * 0.6 - parts[0].height).abs() < 1.0
    and not tab.overflows_horizontally(css("html"))
}

test "the picture, the ribbon, the gauge and the button are all in view in a narrow window" {
  set_time_limit(5m)
  tab = open_on_the_tick()
  if each(false, true) { tab.store(:local, "records", best_bills) }
  if each(false, true) { tab.key_down("space") }
  sizes = [
    (800, 600), (683, 650), (768, 720), (540, 640), (360, 600), (1280, 720), (360, 640), (800, 390),
  ]
  expect sizes.filter(((width, height)) => not fits(tab, width, height)) == []
}
