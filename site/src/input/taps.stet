// The browser makes no click of a touch that overlaps another, so this makes it, for every control.
// A lone finger's click is still the browser's, which knows when one is only stopping a scroll.
import browser

// A dialog hears the taps outside it.
const tappable = "button, dialog"

// This is as far as Chromium lets a lone finger wander in a tap.
const longest_tap_pixels = 15.0

// `x` and `y` are where it landed.
data Finger { target: Element, x: F64, y: F64 }

// The fingers that are down on a control, and haven't slid or scrolled.
var tapping = Map<Int, Finger>()

// Who makes the click when a finger lifts. It's the browser for a lone finger, and nobody once that
// has slid. It's the page from when a second finger lands, until one lands alone.
type Clicker = browser | nobody | page

var clicker = Clicker.browser

// A finger whose press is ignored makes no tap, but it still overlaps the others.
pub fn land(event: browser.PointerEvent, is_ignored: Bool) {
  if event.pointer_type != "touch" { return }
  @clicker = if event.is_primary { :browser } else { :page }
  if is_ignored { return }
  target = event.target_element?.closest(tappable) else return
  @tapping[event.pointer_id] = Finger { target, x: event.client_x, y: event.client_y }
}

pub fn follow(event: browser.PointerEvent) {
  finger = @tapping.get(event.pointer_id) else return
  if finger.has_slid(event.client_x, event.client_y) {
    _ = @tapping.swap_remove(event.pointer_id)
    if @clicker == :browser { @clicker = :nobody }
  }
}

pub fn lift(event: browser.PointerEvent) {
  follow(event)
  finger = @tapping.swap_remove(event.pointer_id) else return
  if @clicker == :page { click(finger.target) }
}

pub fn cancel(event: browser.PointerEvent) { _ = @tapping.swap_remove(event.pointer_id) }

pub fn stop_unwanted_click(touch_end: browser.TouchEvent) {
  if @clicker != :browser and touch_end.cancelable { touch_end.prevent_default() }
}

// The browser also gives a control the fingers that land just beside it.
fn Finger.has_slid(self, x: F64, y: F64) -> Bool {
  (x - @x).hypot(y - @y) > longest_tap_pixels or (@is_over(@x, @y) and not @is_over(x, y))
}

fn Finger.is_over(self, x: F64, y: F64) -> Bool {
  box = @target.get_bounding_client_rect()
  box.left <= x <= box.right and box.top <= y <= box.bottom
}

// While the finger was down, the control may have gone, or a dialog may have opened over it.
fn click(target: Element) {
  if document.query_selector("dialog[open]") is some(front) and not front.contains(target) {
    return
  }

  // An element's own `click` has to be awaited, and uses the Navigation port. `click_match` needs
  // neither, but takes a selector and an index. A control that has gone has no index.
  index =
    document.query_selector_all(tappable).find_where(it => it.is_same_node(target)) else return
  if not target.matches("dialog") { target.focus(focus_visible: false, prevent_scroll: true) }
  Window.click_match(tappable, index)
}
