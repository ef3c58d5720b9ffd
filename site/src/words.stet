// How the page puts things into words.
import ./rules/chance { Countdown }
import ./rules/dentist { Procedure }
import ./rules/headline { Headline }
import ./rules/ribbon { Milestone }
import ./rules/room { Outcome }
import ./rules/teeth { Treatment }
import ./rules/tools { Tool }
import ./rules/visit { ticks_per_second }

pub fn money(amount: Int) -> Text { "£{amount.with_commas()}" }

// The most important thing that letting go would do.
pub fn forecast(outcome: Outcome) -> Text {
  match Headline(outcome) {
    :breakage(price) => "{money(price)} in the way"
    :scattered => "Her tools are in the way"
    :lamp_away => "The lamp is in the way"
    :fetch(tools) => "Fetch the {names(tools)}!"
    :lamp_back => "Spin the lamp back!"
    :clear => "All clear"
  }
}

// The same in brief, for the labels on the ribbon and in the picture.
pub fn in_brief(headline: Headline) -> Text {
  match headline {
    :breakage(price) => money(price)
    :scattered => "tools!"
    :lamp_away => "lamp!"
    :fetch(tools) => names(tools)
    :lamp_back => "lamp"
    :clear => ""
  }
}

// The label for the tool that an outburst makes her throw.
pub fn thrown(tool: Tool) -> Text { "{tool.label}!" }

fn names(tools: [Tool]) -> Text { tools.map(tool => tool.label).join(" and ") }

pub fn milestone(marked: Milestone) -> Text {
  match marked {
    :pinch => "Pinch"
    :last_tooth => "Last tooth"
    :outburst(some(price)) => "Outburst {money(price)}"
    :outburst(none) => "Outburst"
  }
}

pub fn countdown(count: Countdown) -> Text {
  match count {
    :coming(ticks) => "Last chance in {seconds(ticks)}"
    :open(ticks_left) => "Last chance: {seconds(ticks_left)} left"
    :missed => "Brace yourself"
    :all_done => "All done. Let go when it's clear"
  }
}

// It's rounded up to a tenth, so it never reads 0.0.
fn seconds(ticks: Size) -> Text {
  tenths = ticks.ceil_div(ticks_per_second / 10)
  "{tenths / 10}.{tenths % 10} s"
}

pub fn teeth_to_go(count: Int) -> Text {
  if count == 0 { "Every tooth mended" } else { "{count.with_noun("tooth", "teeth")} to go" }
}

pub table ailment(treatment: Treatment) -> Str {
  :polish     => "Stain"
  :scale      => "Tartar"
  :fill       => "Hole"
  :straighten => "Crooked"
  :drill      => "Decay"
}

table doing(treatment: Treatment) -> Str {
  :polish     => "Polishing"
  :scale      => "Scaling"
  :fill       => "Filling"
  :straighten => "Straightening"
  :drill      => "Drilling"
}

pub fn procedure(chosen: Procedure) -> Text {
  means = chosen.tool.map(tool => "with the {tool.label}") else "slowly, by beak"
  "{doing(chosen.treatment)} {means}"
}
