// How Dr. Plover chooses what to do next.
import ./teeth { Pace, Tooth, Treatment }
import ./tools { Tool }

// `tooth` is a position in the mouth. With no tool, she makes do with her beak.
pub data Procedure { tooth: Int, treatment: Treatment, tool: Tool? }

spec fn has_tool_for(tooth: Tooth, in_reach: [Tool]) -> Bool {
  tooth.needs is some(treatment) and in_reach.has(treatment.tool)
}

// What her choice has to be, with these teeth remaining and these tools in reach.
pub spec fn is_good_choice(choice: Procedure?, teeth: [Tooth], in_reach: [Tool]) -> Bool {
  // She only stops when every tooth is sound.
  chosen = choice else return teeth.all(tooth => tooth.is_sound())

  // She gives a tooth the treatment that it needs.
  0 <= chosen.tooth < teeth.size
    and teeth[chosen.tooth].needs == some(chosen.treatment)
    and match chosen.tool {
      // She never uses the wrong tool, or one that she can't reach.
      some(tool) => tool == chosen.treatment.tool and in_reach.has(tool)

      // Her beak is the last resort.
      none => every tooth in teeth { not has_tool_for(tooth, in_reach) }
    }
}

// Chooses among the teeth that still need work, and returns none when there aren't any.
pub fn choose(teeth: [Tooth], in_reach: [Tool]) -> Procedure? {
  claim is_good_choice(result, teeth, in_reach)

  var best: Procedure? = none, best_priority = -1
  for position, tooth in teeth {
    invariant (best is none) == (best_priority < 0)
    invariant (best?.tool is none) == (best_priority < points_for_tool)

    treatment = tooth.needs else continue
    has_tool = in_reach.has(treatment.tool)
    rank = priority(treatment, has_tool, is_begun: tooth.progress > 0)
    if rank > best_priority {
      tool = if has_tool { some(treatment.tool) } else { none }
      best = Procedure { tooth: position, treatment, tool }
      best_priority = rank
    }
  }

  best
}

// Having the tool counts most, then finishing what's begun, and then getting the worst over with.
// So each is worth more than all that come after it, and a treatment is worth from 0 to 4.
const points_for_tool = 100
const points_for_begun = 10

fn priority(treatment: Treatment, has_tool: Bool, is_begun: Bool) -> Int {
  (if has_tool { points_for_tool } else { 0 })
    + (if is_begun { points_for_begun } else { 0 })
    + Int(treatment)
}

// She can turn to a tooth unless that would take her beak while she has a tool for another.
pub spec fn can_turn_to(tooth: Tooth, teeth: [Tooth], in_reach: [Tool]) -> Bool {
  has_tool_for(tooth, in_reach) or every other in teeth { not has_tool_for(other, in_reach) }
}

// Her choice when she has been asked for a tooth.
pub fn oblige(asked: Int, teeth: [Tooth], in_reach: [Tool]) -> Procedure? {
  proved require 0 <= asked < teeth.size and not teeth[asked].is_sound()
  claim is_good_choice(result, teeth, in_reach)
  claim if can_turn_to(teeth[asked], teeth, in_reach) {
    result?.tooth == asked
  } else {
    result == choose(teeth, in_reach)
  }

  treatment = teeth[asked].needs else panic("only a tooth that needs work is asked for")
  if in_reach.has(treatment.tool) {
    return Procedure { tooth: asked, treatment, tool: treatment.tool }
  }

  own_choice = choose(teeth, in_reach)
  if own_choice?.tool is not none { return own_choice }
  Procedure { tooth: asked, treatment, tool: none }
}

pub table pace(has_tool: Bool, has_light: Bool) -> Pace {
  true  | true  => 4
  true  | false => 3
  false | true  => 2
  false | false => 1
}
