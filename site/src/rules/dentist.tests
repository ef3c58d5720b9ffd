fn mouth(needs: [Treatment?]) -> List<Tooth> { needs.map(need => Tooth(need)) }

test "she takes the worst tooth that she has a tool for" {
  teeth = mouth([some(:polish), none, some(:drill), some(:scale)])
  expect choose(teeth, Tool.all) == Procedure { tooth: 2, treatment: :drill, tool: some(:drill) }
  expect choose(teeth, [:brush, :scaler])?.tooth == 3
  expect choose(teeth, [:pliers, :brush])?.tooth == 0
}

test "she finishes what she has begun, unless its tool has gone" {
  var teeth = mouth([some(:drill), some(:polish)])
  _ = teeth[1].treat(1)
  expect choose(teeth, Tool.all)?.tooth == 1
  expect choose(teeth, [:drill])?.tooth == 0
}

test "with no useful tool, she uses her beak on the first of the worst teeth" {
  teeth = mouth([some(:polish), some(:scale), some(:scale)])
  expect choose(teeth, [:pliers]) == Procedure { tooth: 1, treatment: :scale, tool: none }
}

expect choose(mouth([none, none]), Tool.all) is none
expect choose([], []) is none
