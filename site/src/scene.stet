// A visit, and when things happened in it. Every animation is worked out from these times, so
// the picture has no state of its own that could disagree with the rules.
import ./rules/lash { Lash }
import ./rules/objects { Object }
import ./rules/room { Outcome }
import ./rules/tools { Tool }
import ./rules/visit { Event, Visit, stepped, ticks_per_second }

pub type Cue =
  | flinched
  | pinched
  | lamp_spun
  | tools_scattered
  | ended
  | broke(Object)
  | moved(Tool)
  | treated(tooth: Int)

pub data Flinch { lash: Lash, outcome: Outcome }

const long_ago = 1000.0
const stroke_ticks = 22

// `lean` goes smoothly to 1 while the button is held, and back to 0 when it isn't.
pub type Scene {
  pub readonly visit: Visit,
  pub readonly last_flinch: Flinch? = none,
  pub readonly lean: F64 = 0.0,
  ticks: Int = 0,
  cues: Map<Cue, F64> = Map(),
}

pub fn Scene.new(take visit: Visit) -> Scene { Scene { visit } }

// The seconds since the visit began.
pub fn Scene.now(self) -> F64 { F64(@ticks) / F64(ticks_per_second) }

// The seconds since this last happened. What never has counts as long ago.
pub fn Scene.since(self, cue: Cue) -> F64 { @now() - (@cues.get(cue) else -long_ago) }

// Whether the dentist begins a stroke of her tool on this tick.
pub fn Scene.is_on_stroke(self) -> Bool {
  @ticks % stroke_ticks == 0 and @visit.is_dentist_working()
}

pub fn Scene.point_at(edit self, position: Int) { @visit.point_at(position) }

pub fn Scene.step(edit self, is_held: Bool) -> Event? {
  // The page's visit moves on by just one step of the rules, and the page hears what happened.
  claim identical((@visit, result), stepped(old @visit, is_held))

  @ticks += 1
  event = @visit.step(is_held)
  @lean += 0.11 * ((if @visit.phase is :holding(_) { 1.0 } else { 0.0 }) - @lean)
  if event is some(happened) {
    for cue in cues_of(happened) { @cues[cue] = @now() }
    if happened is :flinched(lash, outcome) { @last_flinch = Flinch { lash, outcome } }
  }

  event
}

fn cues_of(event: Event) -> List<Cue> {
  match event {
    :pinched => [:pinched]
    :ended => [:ended]
    :treated(procedure) => [:treated(procedure.tooth)]
    :flinched(_, outcome) => {
      var cues: List<Cue> = [:flinched]
      for object in outcome.broken { cues.push(:broke(object)) }
      for tool in outcome.fetched + outcome.scattered { cues.push(:moved(tool)) }
      if outcome.scattered != [] { cues.push(:tools_scattered) }
      if outcome.lamp != :untouched { cues.push(:lamp_spun) }
      cues
    }
  }
}
