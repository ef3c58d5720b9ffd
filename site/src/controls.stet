// The one button, and the other ways to press it.
import browser
import ./game
import ./preview { Preview }
import ./words

pub view Controls() {
  <div class="controls">
    <Preview/>
    <HoldArea>
      <button
        id="hold"
        class="primary"
        class.held={game.is_held}
        on.keydown.enter={press_key(event)}
      >
        if game.is_paused {
          "Paused. Hold to go on"
        } else if game.is_held {
          "Let go to flinch"
        } else {
          "Hold still"
        }
      </button>
    </HoldArea>
    <Gauge/>
  </div>
}

view Gauge() {
  <div class="discomfort">
    <p>
      <span>"Discomfort " <b>"{game.discomfort_percent}%"</b></span>
      if game.forecast is some(outcome) {
        <strong id="forecast" class={if outcome.is_harmful() { "danger" } else { "success" }}>
          {words.forecast(outcome)}
        </strong>
      } else {
        <span class="key-hint wide-only muted">"Or hold the space bar"</span>
      }
    </p>
    <div class="track" role="meter" aria-label="Discomfort" aria-valuenow={game.discomfort_percent}>
      <div
        class.dire={game.discomfort_percent >= 75}
        style.width="{game.discomfort_percent}%"
      ></div>
    </div>
  </div>
}

// Pressing anywhere in this counts as holding the button.
pub view HoldArea(children: view()) {
  <div
    class="hold-area"
    on.pointerdown={if event.button == 0 { game.hold(:pointer(event.id)) }}
    // With this handler, the element still hears the pointer after it has slid off.
    on.pointermove={}
    on.pointerup={game.let_go(:pointer(event.id))}
    on.pointercancel={game.interrupt()}
    on.contextmenu.prevent={}
  >
    children()
  </div>
}

// A key that's held down would press any button that got the focus meanwhile. This listens on the
// window, since no handler on the page hears the keys in a dialog.
pub fn ignore_repeats() {
  window.on_keydown(
    event => if event.repeat and event.key is " " | "Enter" { event.prevent_default() },
    capture: true,
  )
}

pub fn press_key(event: KeyEvent) {
  // Once the visit is over, Space goes back to pressing buttons.
  if game.is_over or event.repeat { return }
  event.prevent_default()
  game.hold(:key(event.key))
}

pub fn release_key(event: KeyEvent) {
  // Some browsers would otherwise click whichever button has the focus.
  if game.is_held { event.prevent_default() }
  game.let_go(:key(event.key))
}
