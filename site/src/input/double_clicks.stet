// Some clicks take away what they pressed, so the second half of a double click would land on
// whatever is there instead. This stops that press at the window, before any control hears it.
import browser

// What a click can take away: any dialog, and the buttons that start the next visit.
const covers = "dialog[open], .next-steps"

const double_click_time = 500ms
const double_click_pixels = 40.0

data Click { cover: Element, x: F64, y: F64, time: MonotonicTime }

// This is the latest click, if it was on a cover and no key has been pressed since.
var latest: Click? = none

// The recent clicks that took their cover away.
var uncovering = List<Click>()

// The pointers that are down, but whose presses don't count.
var ignored = Set<Int>()

// The browser follows a pointer's own events with a mousedown, which moves the focus, and a click.
var ignores_mouse_events = false

pub fn ignores(pointer_id: Int) -> Bool { @ignored.has(pointer_id) }

pub fn hear_press(event: browser.PointerEvent) {
  note_uncovering()
  now = Clock.monotonic()
  @uncovering.retain(click => now - click.time < double_click_time)
  @ignores_mouse_events = @uncovering.any(click => click.distance_to(event) <= double_click_pixels)
  if @ignores_mouse_events {
    _ = @ignored.add(event.pointer_id)
    event.stop_propagation()
  } else {
    // A mouse keeps its id, and its last release may have gone to another window.
    _ = @ignored.swap_remove(event.pointer_id)
  }
}

pub fn hear_end(event: browser.PointerEvent) {
  note_uncovering()
  @ignores_mouse_events = @ignored.swap_remove(event.pointer_id)
  if @ignores_mouse_events { event.stop_propagation() } else { @latest = Click.on_cover(event) }
}

pub fn hear_mouse_event(event: MouseEvent) {
  // A click that comes from a key has a count of 0.
  if @ignores_mouse_events and event.detail > 0 {
    event.prevent_default()
    event.stop_propagation()
  }
}

// If the cover goes after this, it's the key that took it away, and not the click.
pub fn hear_key(event: browser.KeyboardEvent) {
  if event.repeat { return }
  note_uncovering()
  @latest = none
}

// A click is heard here before it has done anything, so it's judged at the next event.
fn note_uncovering() {
  click = @latest else return
  if click.cover.is_connected and click.cover.matches(covers) { return }
  @uncovering.push(click)
  @latest = none
}

fn Click.on_cover(event: browser.PointerEvent) -> Click? {
  cover = try event.target_element?.closest(covers)
  Click { cover, x: event.client_x, y: event.client_y, time: Clock.monotonic() }
}

fn Click.distance_to(self, event: browser.PointerEvent) -> F64 {
  (event.client_x - @x).hypot(event.client_y - @y)
}
