// The most important thing that a flinch does. The gauge, the guide and her remarks all go by this.
import ./room { Outcome }
import ./tools { Tool }

// These go from the most important to the least.
pub type Headline =
  | breakage(price: Int)
  | scattered
  | lamp_away
  | fetch(tools: List<Tool>)
  | lamp_back
  | clear

pub type Rating = harmful | helpful | clear

pub fn Headline.new(outcome: Outcome) -> Headline {
  // Good news never hides harm, and a flinch is only called clear if it does nothing at all.
  claim (result.rating() == :harmful) == outcome.is_harmful()
  claim (result.rating() == :clear) == (outcome == Outcome {})

  // Whatever else happens, a breakage is given with its whole price.
  claim if outcome.broken != [] {
    result is :breakage(price) and price == outcome.broken.sum(object => object.price)
  }

  claim if result is :fetch(tools) { tools == outcome.fetched }

  if outcome.broken != [] { return :breakage(outcome.broken.sum(object => object.price)) }
  if outcome.scattered != [] { return :scattered }
  if outcome.lamp == :spun_away { return :lamp_away }
  if outcome.fetched != [] { return :fetch(outcome.fetched) }
  if outcome.lamp == :spun_back { :lamp_back } else { :clear }
}

pub fn Headline.rating(self) -> Rating {
  match self {
    :breakage(_) | :scattered | :lamp_away => :harmful
    :fetch(_) | :lamp_back => :helpful
    :clear => :clear
  }
}

test "harm outranks help, and a breakage outranks all" {
  outcomes = [
    Outcome { broken: [:cotton, :vase], scattered: [:brush], lamp: :spun_away },
    Outcome { scattered: [:brush], lamp: :spun_away },
    Outcome { fetched: [:drill], lamp: :spun_away },
    Outcome { fetched: [:drill], lamp: :spun_back },
    Outcome { lamp: :spun_back },
    Outcome {},
  ]
  expect outcomes.map(outcome => Headline(outcome))
    == [:breakage(126), :scattered, :lamp_away, :fetch([:drill]), :lamp_back, :clear]
  expect outcomes.map(outcome => Headline(outcome).rating())
    == [:harmful, :harmful, :harmful, :helpful, :helpful, :clear]
}
