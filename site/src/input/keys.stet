// The keyboard. Space holds him still, and so does Enter on the button. The rest are shortcuts.
import browser
import widgets/shortcuts
import ../commands { tooth_keys, toolbar_keys }
import ../game

var listener = shortcuts.Listener()

pub fn hear_down(event: KeyEvent) {
  if event.key == " " { hold(event) } else { run_shortcut(event) }
}

pub fn hear_up(event: KeyEvent) {
  // Some browsers would otherwise click whichever button has the focus.
  if game.is_held { event.prevent_default() }
  game.let_go(:key(event.key))
}

pub fn hold(event: KeyEvent) {
  // Once the visit is over, Space goes back to pressing buttons.
  if game.is_over or event.repeat { return }
  event.prevent_default()
  game.hold(:key(event.key))
}

fn run_shortcut(event: KeyEvent) {
  if event.repeat { return }
  if @listener.press(event, tooth_keys + toolbar_keys) is some(chosen) { commands.perform(chosen) }
}

// A key that's held down would press any button that got the focus meanwhile.
pub fn stop_repeat(event: browser.KeyboardEvent) {
  if event.repeat and event.key is " " | "Enter" { event.prevent_default() }
}
