// The one button, and the other ways to press it.
import ./game
import ./gauge { Gauge }
import ./guide_view { GuideView }
import ./input/keys

pub view Controls() {
  <div class="controls">
    <GuideView/>
    <HoldArea>
      <button
        id="hold"
        class="primary"
        class.held={game.is_held}
        on.keydown.enter={keys.hold(event)}
      >
        if game.is_paused {
          "Paused. Hold to go on"
        } else if game.is_held {
          "Let go to flinch"
        } else {
          "Hold still"
        }
      </button>
    </HoldArea>
    <Gauge/>
  </div>
}

// Pressing anywhere in this counts as holding the button.
pub view HoldArea(children: view()) {
  <div
    class="hold-area"
    on.pointerdown={if event.button == 0 { game.hold(:pointer(event.id)) }}
    // With this handler, the element still hears the pointer after it has slid off.
    on.pointermove={}
    on.pointerup={game.let_go(:pointer(event.id))}
    on.pointercancel={game.interrupt()}
    on.contextmenu.prevent={}
  >
    children()
  </div>
}
