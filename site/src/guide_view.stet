// The guide's ribbon, and the words beside it.
import ./art/pen
import ./game
import ./rules/outlook { Outlook }
import ./rules/ribbon { Mark, Stretch, ribbon_ticks }
import ./words

// It keeps its place while it's off, so that the button doesn't move from under a finger.
pub view GuideView() {
  <div class="guide" class.off={not game.is_guided}>
    <p id="countdown" class.open={game.outlook?.countdown() is some(:open(_))}>
      if game.outlook is some(ahead) { {words.countdown(ahead.countdown())} }
    </p>
    <div
      class="timeline"
      role="img"
      aria-label="What letting go would do in the next three seconds"
    >
      <b class="now">"now"</b>
      <div class="ribbon">
        if game.outlook is some(ahead) { <Strip ahead={ahead}/> }
      </div>
    </div>
  </div>
}

// Things are placed by their time in the hold, and the whole strip slides. Moving each one in every
// frame took the browser several times as long.
view Strip(ahead: Outlook) {
  <div class="strip" style.translate="{-percent(0, ahead.now)}%">
    for stretch in ribbon.stretches(ahead) key stretch.to { <StretchView stretch={stretch}/> }
    if ribbon.last_chance(ahead) is some(spell) {
      <div
        class="last-chance"
        style.left="{percent(0, spell.from)}%"
        style.width="{percent(spell.from, spell.to)}%"
      ></div>
    }
    for mark in ribbon.marks(ahead) key (mark.time, mark.milestone) {
      <MarkView mark={mark} now={ahead.now}/>
    }
  </div>
}

view StretchView(stretch: Stretch) {
  live rating = stretch.headline.rating()

  <div
    class="stretch {@rating.name}"
    style.left="{percent(0, stretch.from)}%"
    style.width="{percent(stretch.from, stretch.to)}%"
    style.background-color={pen.color_of(@rating)}
  >
    <span>{words.in_brief(stretch.headline)}</span>
  </div>
}

// Its name shifts by its own share of the way along, so that it never hangs over either end.
view MarkView(mark: Mark, now: Size) {
  <div
    class="mark"
    class.outburst={mark.milestone is :outburst(_)}
    style.left="{percent(0, mark.time)}%"
  >
    <span style.translate="{-percent(now, mark.time)}%">{words.milestone(mark.milestone)}</span>
  </div>
}

// How much of the ribbon's width lies between two times.
fn percent(from: Size, to: Size) -> F64 { 100.0 * F64(Int(to) - from) / F64(ribbon_ticks) }
