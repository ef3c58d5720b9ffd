import test_tabs { BrowserTab, css, wait }
import ./helpers { PlainWobble, her_remark, open_game, small_window }
import ./rules/lash { Lash }
import ./rules/room { Outcome }
import ./wobble { Wobble }

with test_tabs, Wobble = PlainWobble {}

// Plays stretches of ticks, the first with the button up, the next with it down, and so on.
fn remark_after(appointment: Appointment, stretches: [Int]) -> Text {
  var played = Scene(appointment.begin(1))
  for index, ticks in stretches {
    for _ in 0..ticks { _ = played.step(is_held: index % 2 == 1) }
  }

  remark(appointment, played)
}

expect remark_after(:checkup, [500]).starts_with("Open wide.")
expect remark_after(:checkup, [0, 100]).starts_with("The wedge is where")
expect remark_after(:checkup, [0, 10, 10]).starts_with("I hadn't started!")
expect remark_after(:checkup, [0, 80, 10]) == "Nothing but air. Good boy."
expect remark_after(:checkup, [0, 80, 300]).contains("floss")
expect remark_after(:checkup, [0, 700]).starts_with("Good grief!")
expect remark_after(:knight, [0, 100]).contains("in the dark")
expect remark_after(:knight, [0, 400]).starts_with("I can't reach my drill")
expect remark_after(:knight, [0, 30_000]).starts_with("Your teeth are now")

// Holds from the very start of the checkup.
fn let_go_after(time: Duration) -> BrowserTab {
  tab = open_game(size: small_window)
  tab.key_down("space")
  wait(time)
  tab.key_up("space")
  tab
}

test "she remarks on her scattered tools for two and a half seconds, and then asks for one" {
  set_time_limit(120s)
  tab = let_go_after(2s)
  expect her_remark(tab) == "Those were in alphabetical order."
  expect tab.count(css(".astray")) == 5
  expect tab.texts(css("#procedure, #total")) == ["Scaling slowly, by beak", "£4"]
  wait(2400ms)
  expect her_remark(tab) == "Those were in alphabetical order."
  wait(200ms)
  expect her_remark(tab) == "I can't reach my scaler, so it's the beak. Could your tail oblige?"
}

test "she remarks on the lamp as it spins away, and then asks for it back" {
  set_time_limit(120s)
  tab = let_go_after(2800ms)
  expect her_remark(tab) == "How nice for the ceiling." and tab.texts(css("#total")) == ["£4"]
  wait(2600ms)
  expect her_remark(tab) == "It's slow going in the dark. Do give that lamp a whack."
}

test "she mourns the dearer of two jars, and then goes back to small talk" {
  set_time_limit(120s)
  tab = let_go_after(4s)
  expect tab.texts(css(".invoice td, #total"))
    == ["Calming tea, 1 cup", "£4", "Jar of cotton wool", "£6", "Jar of leeches", "£22", "£32"]
  expect her_remark(tab) == "Nobody move. There were three of them."
  wait(2600ms)
  expect her_remark(tab) == "Just a polish. It's gazelle flavor."
}

test "she thanks him for the drill" {
  set_time_limit(120s)
  tab = let_go_after(6200ms)
  expect her_remark(tab) == "My drill! How very thoughtful."
  expect tab.count(css(".astray")) == 0 and tab.texts(css("#total")) == ["£4"]
}

test "she says when the last tooth is done, and so does the chart" {
  set_time_limit(120s)
  tab = open_game(size: small_window)
  tab.key_down("space")
  wait(21s)
  expect tab.texts(css("#remaining, #procedure"))
    == ["Every tooth mended", "One last flinch to let out"]
  expect her_remark(tab) == "That's the last tooth! Now let that flinch out, somewhere cheap."
}

test "she reacts to the most important thing that a flinch did" {
  (outcome, said) = each(
    (Outcome { broken: [:vase, :cotton], scattered: [:brush] }, "Nine hundred years, that lasted."),
    (Outcome { scattered: [:brush], lamp: :spun_away }, "Those were in alphabetical order."),
    (Outcome { fetched: [:drill], lamp: :spun_away }, "How nice for the ceiling."),
    (Outcome { fetched: [:brush, :drill], lamp: :spun_back }, "My brush! How very thoughtful."),
    (Outcome { lamp: :spun_back }, "Ah, there you are."),
  )
  expect reaction(Flinch { lash: Lash { bearing: 0, force: 5000 }, outcome }) == said
}
