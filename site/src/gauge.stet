// His discomfort, and what letting go now would do.
import ./game
import ./words

pub view Gauge() {
  <div class="discomfort">
    <p>
      <span>"Discomfort " <b>"{game.discomfort_percent}%"</b></span>
      if game.forecast is some(outcome) {
        <strong id="forecast" class={if outcome.is_harmful() { "danger" } else { "success" }}>
          {words.forecast(outcome)}
        </strong>
      } else {
        <span class="key-hint wide-only muted">"Or hold the space bar"</span>
      }
    </p>
    <div class="track" role="meter" aria-label="Discomfort" aria-valuenow={game.discomfort_percent}>
      <div
        class.dire={game.discomfort_percent >= 75}
        style.width="{game.discomfort_percent}%"
      ></div>
    </div>
  </div>
}
