// Returns the number of ticks that the tooth's present treatment takes.
fn finish_treatment(edit tooth: Tooth, pace: Pace) -> Int {
  var ticks = 1
  while not tooth.treat(pace) { ticks += 1 }
  ticks
}

test "a cavity is drilled and then filled" {
  var tooth = Tooth(some(:drill))
  expect tooth.work_left() == 2600
  expect finish_treatment(edit tooth, 4) == 350
  expect tooth.needs == some(:fill)
  expect finish_treatment(edit tooth, 2) == 600
  expect tooth.is_sound()
}

test "tartar is scaled off and then polished" {
  var tooth = Tooth(some(:scale))
  expect finish_treatment(edit tooth, 3) == 467
  expect tooth.needs == some(:polish) and tooth.progress == 0
}

test "a pinch comes halfway through, and only once" {
  var tooth = Tooth(some(:straighten))
  for _ in 0..174 { _ = tooth.treat(4) }
  expect tooth.work_until_pinch() == 4
  _ = tooth.treat(4)
  expect tooth.work_until_pinch() is none
}

expect Tooth(some(:polish)).work_until_pinch() is none
