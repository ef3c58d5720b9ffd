// Some clicks take away what they pressed, so the second half of a double click would land on
// whatever is there instead. This stops that press at the window, before any control hears it.
import browser

const guarded_time = 500ms
const guarded_pixels = 40.0

data Click { x: F64, y: F64, time: MonotonicTime }

// This is none if a key has been pressed since.
var latest: Click? = none
var guarded = List<Click>()

// The pointers that are down, but whose presses don't count.
var ignored = Set<Int>()

// The browser follows a pointer's own events with a mousedown, which moves the focus, and a click.
var ignores_mouse_events = false

// Call this on closing a dialog or the like. It does nothing if a key did that.
pub fn guard_spot() {
  if @latest is some(click) { @guarded.push(click) }
}

pub fn ignores(pointer_id: Int) -> Bool { @ignored.has(pointer_id) }

pub fn hear_press(event: browser.PointerEvent) {
  now = Clock.monotonic()
  @guarded.retain(click => now - click.time < guarded_time)
  @ignores_mouse_events = @guarded.any(click => click.distance_to(event) <= guarded_pixels)
  if @ignores_mouse_events {
    _ = @ignored.add(event.pointer_id)
    event.stop_propagation()
  } else {
    // A mouse keeps its id, and its last release may have gone to another window.
    _ = @ignored.swap_remove(event.pointer_id)
  }
}

pub fn hear_end(event: browser.PointerEvent) {
  @ignores_mouse_events = @ignored.swap_remove(event.pointer_id)
  if @ignores_mouse_events {
    event.stop_propagation()
  } else {
    @latest = Click { x: event.client_x, y: event.client_y, time: Clock.monotonic() }
  }
}

pub fn hear_mouse_event(event: MouseEvent) {
  // A click that comes from a key has a count of 0.
  if @ignores_mouse_events and event.detail > 0 {
    event.prevent_default()
    event.stop_propagation()
  }
}

pub fn hear_key(event: browser.KeyboardEvent) {
  if not event.repeat { @latest = none }
}

fn Click.distance_to(self, event: browser.PointerEvent) -> F64 {
  (event.client_x - @x).hypot(event.client_y - @y)
}
