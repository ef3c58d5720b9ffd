// How the page puts things into words.
import ./rules/dentist { Procedure }
import ./rules/room { Outcome }
import ./rules/teeth { Treatment }

pub fn money(amount: Int) -> Text { "£{amount.with_commas()}" }

// The most important thing that letting go would do.
pub fn forecast(outcome: Outcome) -> Text {
  if outcome.broken != [] {
    return "{money(outcome.broken.sum(object => object.price))} in the way"
  }

  if outcome.scattered != [] { return "Her tools are in the way" }
  if outcome.lamp == :spun_away { return "The lamp is in the way" }
  if outcome.fetched != [] {
    return "Fetch the {outcome.fetched.map(tool => tool.label).join(" and ")}!"
  }

  if outcome.lamp == :spun_back { "Spin the lamp back!" } else { "All clear" }
}

pub fn teeth_to_go(count: Int) -> Text {
  if count == 0 { "Every tooth mended" } else { "{count.with_noun("tooth", "teeth")} to go" }
}

pub table ailment(treatment: Treatment) -> Str {
  :polish     => "Stain"
  :scale      => "Tartar"
  :fill       => "Hole"
  :straighten => "Crooked"
  :drill      => "Decay"
}

table doing(treatment: Treatment) -> Str {
  :polish     => "Polishing"
  :scale      => "Scaling"
  :fill       => "Filling"
  :straighten => "Straightening"
  :drill      => "Drilling"
}

pub fn procedure(chosen: Procedure) -> Text {
  means = chosen.tool.map(tool => "with the {tool.label}") else "slowly, by beak"
  "{doing(chosen.treatment)} {means}"
}
