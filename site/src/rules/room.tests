fn full_room() -> Room { Room(Object.all, [:brush, :drill], has_light: true) }

test "a larger flinch at the shelves breaks more, and nothing breaks twice" {
  var room = full_room()
  expect room.strike(Lash { bearing: 450, force: 2000 }, none).broken == []
  expect room.strike(Lash { bearing: 450, force: 5000 }, none).broken == [:cotton, :mouthwash]
  expect room.strike(Lash { bearing: 450, force: 8500 }, none).broken == [:leeches, :spare_teeth]
  expect room.broken == [:cotton, :mouthwash, :leeches, :spare_teeth]
}

test "what isn't in the room can't break" {
  var room = Room([:mouthwash], [], has_light: true)
  expect room.strike(Lash { bearing: 450, force: 10_000 }, none).broken == [:mouthwash]
}

test "a stray tool is batted into reach" {
  var room = full_room()
  expect room.strike(Lash { bearing: 615, force: 3000 }, none).fetched == [:scaler]
  expect room.strike(Lash { bearing: 615, force: 6000 }, none).fetched == [:filler]
  expect room.in_reach == [:brush, :drill, :scaler, :filler]
}

test "hitting the tray scatters every tool" {
  var room = full_room()
  expect room.strike(Lash { bearing: 1280, force: 4000 }, none).scattered == [:brush, :drill]
  expect room.in_reach == []
}

test "only an outburst makes the dentist throw her tool" {
  var room = full_room()
  expect room.strike(Lash { bearing: 0, force: 9999 }, some(:drill)).scattered == []
  expect room.strike(Lash { bearing: 0, force: 10_000 }, some(:drill)).scattered == [:drill]
  expect room.in_reach == [:brush]
}

test "the lamp spins away, and a second hit spins it back" {
  var room = full_room()
  expect room.strike(Lash { bearing: 1040, force: 6000 }, none).lamp == :spun_away
    and not room.has_light
  expect room.strike(Lash { bearing: 1040, force: 6000 }, none).lamp == :spun_back
    and room.has_light
}

test "every object can be broken" {
  object = each(Object.all)
  expect Lash { bearing: object.spot().bearing, force: 9999 }.hits(object.spot())
}

test "every tool can be fetched without harm, even in the fullest room" {
  tool = each(Tool.all)
  var room = Room(Object.all, [], has_light: true)
  force = if tool.spot().distance < 300 { 3000 } else { 6000 }
  outcome = room.strike(Lash { bearing: tool.spot().bearing, force }, none)
  expect outcome.fetched.has(tool) and outcome.broken == [] and outcome.lamp == :untouched
}
