// How the page puts things into words.
import ./rules/room { Outcome }

pub fn money(amount: Int) -> Text { "£{amount.with_commas()}" }

// The most important thing that letting go would do.
pub fn forecast(outcome: Outcome) -> Text {
  if outcome.broken != [] {
    return "{money(outcome.broken.sum(object => object.price))} in the way"
  }

  if outcome.scattered != [] { return "Her tools are in the way" }
  if outcome.lamp == :spun_away { return "The lamp is in the way" }
  if outcome.fetched != [] {
    return "Fetch the {outcome.fetched.map(tool => tool.label).join(" and ")}!"
  }

  if outcome.lamp == :spun_back { "Spin the lamp back!" } else { "All clear" }
}
