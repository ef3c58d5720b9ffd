// The way that a press takes, from the window to the rules.
//
// The mouse or a finger:
// 1. double_clicks.stet stops the press if it's the second half of a double click.
// 2. taps.stet makes a click of a second finger's tap, and sees that a swipe makes none.
// 3. The control hears it. `HoldArea` in controls.stet holds and lets go, and any other control
//    only needs `on.click`.
//
// A key:
// 1. keys.stet keeps one that's repeating from pressing a button.
// 2. Unless a dialog is open, `Page` hands it to keys.stet, which holds, lets go or runs a command.
//
// Either way, a hold or a release goes through game.stet to chair.stet, which steps the visit.
import browser
import ./double_clicks
import ./keys
import ./taps

// These hear each event before any control does, even in a dialog.
pub fn listen() {
  window.on_pointerdown(event => hear_press(event), capture: true)
  window.on_pointermove(event => taps.follow(event), capture: true)
  window.on_pointerup(event => hear_release(event), capture: true)
  window.on_pointercancel(event => hear_cancel(event), capture: true)
  window.on_touchend(event => taps.stop_unwanted_click(event), capture: true)
  window.on_mousedown(event => double_clicks.hear_mouse_event(event), capture: true)
  window.on_click(event => double_clicks.hear_mouse_event(event), capture: true)
  window.on_keydown(event => hear_key(event), capture: true)
}

fn hear_press(event: browser.PointerEvent) {
  double_clicks.hear_press(event)
  taps.land(event, is_ignored: double_clicks.ignores(event.pointer_id))
}

fn hear_release(event: browser.PointerEvent) {
  // The click has to be noted first, since the tap may close the dialog that it's on.
  double_clicks.hear_end(event)
  taps.lift(event)
}

fn hear_cancel(event: browser.PointerEvent) {
  double_clicks.hear_end(event)
  taps.cancel(event)
}

fn hear_key(event: browser.KeyboardEvent) {
  keys.stop_repeat(event)
  double_clicks.hear_key(event)
}
