// How the page puts things into words.
import ./rules/dentist { Procedure }
import ./rules/headline { Headline }
import ./rules/room { Outcome }
import ./rules/teeth { Treatment }
import ./rules/tools { Tool }

pub fn money(amount: Int) -> Text { "£{amount.with_commas()}" }

// The most important thing that letting go would do.
pub fn forecast(outcome: Outcome) -> Text {
  match Headline(outcome) {
    :breakage(price) => "{money(price)} in the way"
    :scattered => "Her tools are in the way"
    :lamp_away => "The lamp is in the way"
    :fetch(tools) => "Fetch the {names(tools)}!"
    :lamp_back => "Spin the lamp back!"
    :clear => "All clear"
  }
}

fn names(tools: [Tool]) -> Text { tools.map(tool => tool.label).join(" and ") }

pub fn teeth_to_go(count: Int) -> Text {
  if count == 0 { "Every tooth mended" } else { "{count.with_noun("tooth", "teeth")} to go" }
}

pub table ailment(treatment: Treatment) -> Str {
  :polish     => "Stain"
  :scale      => "Tartar"
  :fill       => "Hole"
  :straighten => "Crooked"
  :drill      => "Decay"
}

table doing(treatment: Treatment) -> Str {
  :polish     => "Polishing"
  :scale      => "Scaling"
  :fill       => "Filling"
  :straighten => "Straightening"
  :drill      => "Drilling"
}

pub fn procedure(chosen: Procedure) -> Text {
  means = chosen.tool.map(tool => "with the {tool.label}") else "slowly, by beak"
  "{doing(chosen.treatment)} {means}"
}
