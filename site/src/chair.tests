import ./rules/appointments { Appointment }

type Move = press | release | interrupt | turn(is_on: Bool) | point(u8) | wait(ticks: u8)
type Moves = List<Move> where it.size <= 40

test "the guide changes nothing, tells the truth, and is counted whenever it shows" (
  appointment: Appointment,
  starts_on: Bool,
  moves: Moves,
) {
  var played = Chair(appointment.begin(0), is_guided: starts_on)
  var plain = Chair(appointment.begin(0), is_guided: false), has_shown = false
  for move in [Move.press] + moves {
    promised = played.guide.showing().map(ahead => ahead.glimpses[ahead.now])
    match move {
      :press => {
        played.hold(:pointer(1))
        plain.hold(:pointer(1))
      }
      :release => {
        event = played.let_go(:pointer(1))
        expect event == plain.let_go(:pointer(1))
        if promised is some(moment) and event is not none {
          expect event == some(:flinched(moment.lash, moment.outcome))
        }
      }
      :interrupt => {
        played.interrupt()
        plain.interrupt()
      }
      :turn(is_on) => played.turn_guide(is_on)
      :point(drawn) => {
        played.point_at(drawn % 8)
        plain.point_at(drawn % 8)
      }
      :wait(ticks) => for _ in 0..ticks {
        expect played.tick() == plain.tick()
        if played.guide.showing() is not none { has_shown = true }
      }
    }

    if played.guide.showing() is not none { has_shown = true }
    expect played.scene.visit == plain.scene.visit
    expect played.is_unaided() == not has_shown and plain.is_unaided()
  }
}
