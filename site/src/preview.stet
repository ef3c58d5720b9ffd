// The guide's ribbon, and the words beside it.
import ./art/pen
import ./game
import ./rules/outlook { Outlook }
import ./rules/ribbon { Mark, ribbon_ticks }
import ./words

pub view Preview() {
  <div class="guide">
    <p id="countdown" class.open={game.outlook?.countdown() is some(:open(_))}>
      if game.outlook is some(ahead) { {words.countdown(ahead.countdown())} }
    </p>
    <div
      class="timeline"
      role="img"
      aria-label="What letting go would do in the next three seconds"
    >
      <b class="now">"now"</b>
      <div class="ribbon">
        if game.outlook is some(ahead) { <Future ahead={ahead}/> }
      </div>
    </div>
  </div>
}

view Future(ahead: Outlook) {
  for stretch in ribbon.stretches(ahead) key stretch.to {
    rating = stretch.headline.rating()
    <div
      class="stretch {rating.name}"
      style.left="{percent(ahead.now, stretch.from)}%"
      style.width="{percent(stretch.from, stretch.to)}%"
      style.background-color={pen.color_of(rating)}
    >
      <span>{words.stretch(stretch.headline)}</span>
    </div>
  }
  if ribbon.last_chance(ahead) is some(spell) {
    <div
      class="last-chance"
      style.left="{percent(ahead.now, spell.from)}%"
      style.width="{percent(spell.from, spell.to)}%"
    ></div>
  }
  for mark in ribbon.marks(ahead) key (mark.time, mark.milestone) {
    <Flag mark={mark} now={ahead.now}/>
  }
}

// Its name shifts by its own share of the way along, so that it never hangs over either end.
view Flag(mark: Mark, now: Size) {
  live along = percent(now, mark.time)

  <div class="mark" class.outburst={mark.milestone is :outburst(_)} style.left="{@along}%">
    <span style.translate="{-@along}%">{words.milestone(mark.milestone)}</span>
  </div>
}

// How much of the ribbon's width lies between two times.
fn percent(from: Size, to: Size) -> F64 { 100.0 * F64(Int(to) - from) / F64(ribbon_ticks) }
