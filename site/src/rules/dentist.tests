fn mouth(needs: [Treatment?]) -> List<Tooth> { needs.map(need => Tooth(need)) }

test "she takes the worst tooth that she has a tool for" {
  teeth = mouth([some(:polish), none, some(:drill), some(:scale)])
  expect choose(teeth, Tool.all) == Procedure { tooth: 2, treatment: :drill, tool: some(:drill) }
  expect choose(teeth, [:brush, :scaler])?.tooth == 3
  expect choose(teeth, [:pliers, :brush])?.tooth == 0
}

test "she finishes what she has begun, unless its tool has gone" {
  var teeth = mouth([some(:drill), some(:polish)])
  _ = teeth[1].treat(1)
  expect choose(teeth, Tool.all)?.tooth == 1
  expect choose(teeth, [:drill])?.tooth == 0
}

test "with no useful tool, she uses her beak on the first of the worst teeth" {
  teeth = mouth([some(:polish), some(:scale), some(:scale)])
  expect choose(teeth, [:pliers]) == Procedure { tooth: 1, treatment: :scale, tool: none }
}

expect choose(mouth([none, none]), Tool.all) is none
expect choose([], []) is none

test "each treatment has its own tool" {
  (treatment, tool) = each(
    (Treatment.polish, Tool.brush),
    (Treatment.scale, Tool.scaler),
    (Treatment.fill, Tool.filler),
    (Treatment.straighten, Tool.pliers),
    (Treatment.drill, Tool.drill),
  )
  expect choose(mouth([some(treatment)]), Tool.all)?.tool == some(tool)
}

// Keeps the positions that pass, unless that would leave none.
fn prefer(positions: [Int], passes: fn(Int) -> Bool) -> List<Int> {
  if positions.any(passes) { positions.filter(passes) } else { positions }
}

test "she prefers a tool in reach, then what's begun, then the worst, then the first" (
  needs: [Treatment?; 5],
  is_begun: [Bool; 5],
  in_reach: List<Tool>,
) {
  var teeth = mouth(needs), shortlist = List<Int>()
  for position, need in needs {
    if is_begun[position] { _ = teeth[position].treat(1) }
    if need is not none { shortlist.push(position) }
  }

  shortlist = prefer(shortlist, position => in_reach.any(tool => needs[position]?.tool == tool))
  shortlist = prefer(shortlist, position => is_begun[position])
  for worst in [Treatment.drill, :straighten, :fill, :scale, :polish] {
    shortlist = prefer(shortlist, position => needs[position] == worst)
  }

  expect choose(teeth, in_reach)?.tooth == shortlist.first()
}

test "she takes the tooth that's asked for, though another is worse and half done" {
  var teeth = mouth([some(:drill), some(:polish)])
  _ = teeth[0].treat(1)
  expect oblige(1, teeth, Tool.all)
    == Procedure { tooth: 1, treatment: :polish, tool: some(:brush) }
}

test "her beak is still the last resort for a tooth that's asked for" {
  teeth = mouth([some(:drill), some(:polish), some(:scale)])
  expect oblige(1, teeth, [:scaler, :drill])?.tooth == 0
  expect oblige(1, teeth, [:pliers]) == Procedure { tooth: 1, treatment: :polish, tool: none }
}
