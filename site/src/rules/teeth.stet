// What's wrong with each tooth, and the work that puts it right.
import ./tools { Tool }

// These go from the mildest to the worst.
// `work` is how much there is to do, and `ache` is the discomfort that each tick of it adds.
// `pinch` is a jolt of discomfort that comes once, halfway through.
pub table Treatment | tool: Tool | work: Int | ache: Int | pinch: Int {
  polish            | :brush     | 1000      | 12        | 0
  scale             | :scaler    | 1400      | 16        | 1000
  fill              | :filler    | 1200      | 14        | 0
  straighten        | :pliers    | 1400      | 20        | 2000
  drill             | :drill     | 1400      | 24        | 1500
}

// Some treatments leave a tooth that needs another.
table follow_up(treatment: Treatment) -> Treatment? {
  :drill => some(:fill)
  :scale => some(:polish)
  else   => none
}

// The work in a treatment and its follow-up.
fn course_work(treatment: Treatment) -> Int { treatment.work + (follow_up(treatment)?.work else 0) }

// How much work the dentist does in one tick.
pub type Pace = Int where 1 <= it <= 4

// A sound tooth needs nothing. `progress` is the work done on the treatment that it needs now.
pub type Tooth { pub readonly needs: Treatment?, pub readonly progress: Int }
  claim 0 <= @progress < (@needs?.work else 1)

pub fn Tooth.new(needs: Treatment?) -> Tooth { Tooth { needs, progress: 0 } }

pub fn Tooth.is_sound(self) -> Bool { @needs is none }

pub fn Tooth.work_left(self) -> Int {
  claim result >= 0
  claim (result == 0) == @is_sound()

  treatment = @needs else return 0
  course_work(treatment) - @progress
}

// The work that's left before this tooth pinches, or none if no pinch is coming.
pub fn Tooth.work_until_pinch(self) -> Int? {
  treatment = try @needs
  if treatment.pinch == 0 or @progress >= treatment.work / 2 { return none }
  treatment.work / 2 - @progress
}

// Does a tick of work, and returns true if that finished a treatment.
pub fn Tooth.treat(edit self, pace: Pace) -> Bool {
  claim if old @is_sound() { @is_sound() } else { @work_left() < old @work_left() }
  claim result == (@needs != old @needs)

  treatment = @needs else return false
  if @progress + pace < treatment.work {
    @progress += pace
    return false
  }

  self = Tooth(follow_up(treatment))
  true
}
