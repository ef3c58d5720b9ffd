// Plays stretches of ticks, the first with the button up, the next with it down, and so on.
fn remark_after(appointment: Appointment, stretches: [Int]) -> Text {
  var played = Scene(appointment.begin(1))
  for index, ticks in stretches {
    for _ in 0..ticks { _ = played.step(is_held: index % 2 == 1) }
  }

  remark(appointment, played)
}

expect remark_after(:checkup, [500]).starts_with("Open wide.")
expect remark_after(:checkup, [0, 100]).starts_with("The wedge is where")
expect remark_after(:checkup, [0, 10, 10]).starts_with("I hadn't started!")
expect remark_after(:checkup, [0, 80, 10]) == "Nothing but air. Good boy."
expect remark_after(:checkup, [0, 80, 300]).contains("floss")
expect remark_after(:checkup, [0, 700]).starts_with("Good grief!")
expect remark_after(:knight, [0, 100]).contains("in the dark")
expect remark_after(:knight, [0, 400]).starts_with("I can't reach my drill")
expect remark_after(:knight, [0, 30_000]).starts_with("Your teeth are now")
