// The visit in progress, the best bills, and the clock.
import storage
import ./chair { Chair, Grip }
import ./remarks
import ./rules/appointments { Appointment }
import ./rules/lash { unbearable }
import ./rules/records { Records }
import ./rules/visit { ticks_per_second }
import ./sound
import ./speaker
import ./wobble { Wobble }

const tick_ms = 1000.0 / F64(ticks_per_second)

// After a stall, the game slows down rather than skipping ahead into an outburst.
const longest_frame_ms = 100.0

// The setting can also change in another tab.
live guide_setting = storage.slot("guided", true, on.outside_change: follow_guide_setting())

pub var appointment = Appointment.checkup
var chair = Chair(Appointment.checkup.begin(Wobble.seed()), is_guided: @guide_setting.value)

live saved = storage.slot("records", Records {})

pub live scene = @chair.scene
pub live is_paused = @chair.is_paused
pub live is_held = @chair.is_held()
pub live is_over = @scene.visit.phase is :over
pub live is_under_way = not @is_over and (@scene.visit.flinches > 0 or @scene.visit.discomfort > 0)
pub live bill = @scene.visit.bill()
pub live verdict = if @is_over { some(@appointment.verdict(@bill.total)) } else { none }
pub live procedure = @scene.visit.procedure()
pub live remark = remarks.remark(@appointment, @scene)
pub live forecast = @scene.visit.forecast()
pub live is_guided = @chair.guide.is_on
pub live is_unaided = @chair.is_unaided()
pub live outlook = @chair.guide.showing()
pub live discomfort_percent = @scene.visit.discomfort * 100 / unbearable

// The record that goes with the way that the game is being played now.
pub fn bill_to_beat(of: Appointment) -> Int? {
  if @is_guided { @saved.value.best_for(of) } else { @saved.value.best_unaided(of) }
}

pub fn begin(chosen: Appointment) {
  @appointment = chosen
  @chair = Chair(chosen.begin(Wobble.seed()), is_guided: @is_guided)
}

pub fn hold(grip: Grip) {
  starts_a_hold = @scene.visit.phase is :resting
  @chair.hold(grip)
  speaker.wake()
  if starts_a_hold { count_in() }
}

pub fn let_go(grip: Grip) {
  if @chair.let_go(grip) is some(event) { sound.announce(event) }

  // On a touch screen, it's lifting the finger that allows sound.
  speaker.wake()
}

pub fn interrupt() { @chair.interrupt() }

pub fn point_at(position: Int) { @chair.point_at(position) }

pub fn toggle_guide() {
  @chair.turn_guide(is_on: not @is_guided)
  @guide_setting.set(@is_guided)
}

fn follow_guide_setting() { @chair.turn_guide(is_on: @guide_setting.value) }

fn tick() {
  if @scene.is_on_stroke() and @procedure is some(procedure) { sound.play_stroke(procedure) }
  happened = @chair.tick()
  count_in()
  event = happened else return
  if event is :ended { save_bill(@appointment, @chair) }
  sound.announce(event)
}

// This is called once for each moment of a hold, as it's reached.
fn count_in() {
  if @outlook is some(ahead) and ahead.is_on_beat() { sound.play_beat() }
}

fn save_bill(finished: Appointment, played: Chair) {
  // A bill is only saved once the visit is over, and under the appointment that was played.
  proved require played.scene.visit.phase is :over and finished == @appointment

  @saved.change(it => played.note_bill(finished, edit it))
}

task keep_time {
  var last_frame = await Window.next_frame(), owed_ms = 0.0
  loop {
    now = await Window.next_frame()
    if not @is_paused { owed_ms += min(now - last_frame, longest_frame_ms) }
    last_frame = now
    while owed_ms >= tick_ms {
      owed_ms -= tick_ms
      tick()
    }
  }
}

task watch_for_interruptions {
  loop {
    await Window.wait_for(["blur", "visibilitychange"])
    interrupt()
  }
}
