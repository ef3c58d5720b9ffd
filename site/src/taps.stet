// The browser makes no click of a touch that overlaps another, so this makes it, for every control.
// A lone finger's click is still the browser's, which knows when one is only stopping a scroll.
import browser
import ./double_clicks

// A dialog hears the taps outside it.
const tappable = "button, dialog"

// This is as far as Chromium lets a lone finger wander in a tap.
const longest_tap_pixels = 15.0

// `x` and `y` are where it landed.
data Finger { target: Element, x: F64, y: F64 }

// The fingers that are down on a control, and haven't slid or scrolled.
var tapping = Map<Int, Finger>()

// This is true from when a second finger lands, until one lands alone.
var is_crowded = false

// Once a finger has slid, or has had company, the browser must add no click of its own.
var overrules_browser = false

pub fn listen() {
  window.on_pointerdown(event => land(event), capture: true)
  window.on_pointermove(event => follow(event), capture: true)
  window.on_pointercancel(event => _ = @tapping.swap_remove(event.pointer_id), capture: true)
  window.on_pointerup(event => lift(event), capture: true)
  window.on_touchend(
    event => if @overrules_browser and event.cancelable { event.prevent_default() },
    capture: true,
  )
}

fn land(event: browser.PointerEvent) {
  if event.pointer_type != "touch" { return }
  @is_crowded = not event.is_primary
  @overrules_browser = @is_crowded
  if double_clicks.ignores(event.pointer_id) { return }
  target = event.target_element?.closest(tappable) else return
  @tapping[event.pointer_id] = Finger { target, x: event.client_x, y: event.client_y }
}

fn follow(event: browser.PointerEvent) {
  finger = @tapping.get(event.pointer_id) else return
  if finger.has_slid(event.client_x, event.client_y) {
    _ = @tapping.swap_remove(event.pointer_id)
    @overrules_browser = true
  }
}

fn lift(event: browser.PointerEvent) {
  follow(event)
  finger = @tapping.swap_remove(event.pointer_id) else return
  if @is_crowded { click(finger.target) }
}

// The browser also gives a control the fingers that land just beside it.
fn Finger.has_slid(self, x: F64, y: F64) -> Bool {
  (x - @x).hypot(y - @y) > longest_tap_pixels or (@is_over(@x, @y) and not @is_over(x, y))
}

fn Finger.is_over(self, x: F64, y: F64) -> Bool {
  box = @target.get_bounding_client_rect()
  box.left <= x <= box.right and box.top <= y <= box.bottom
}

// While the finger was down, the control may have gone, or a dialog may have opened over it.
fn click(target: Element) {
  if document.query_selector("dialog[open]") is some(front) and not front.contains(target) {
    return
  }

  index =
    document.query_selector_all(tappable).find_where(it => it.is_same_node(target)) else return
  if not target.matches("dialog") { target.focus(focus_visible: false, prevent_scroll: true) }
  Window.click_match(tappable, index)
}
