// The three visits on offer. Each has worse teeth, fewer tools to hand and more to break.
import ./objects { Object }
import ./room { Room }
import ./tail { Tail }
import ./teeth { Tooth, Treatment }
import ./tools { Tool }
import ./visit { Visit }

// `par` is the bill that a careful patient can keep to.
pub table Appointment | title: Str         | par: Int | next: Appointment? {
  checkup             | "The checkup"      | 35       | some(:toffee)
  toffee              | "The toffee cart"  | 60       | some(:knight)
  knight              | "The whole knight" | 90       | none
}

// The upper teeth from left to right, and then the lower ones.
table ailments(appointment: Appointment) -> [Treatment?; 8] {
  :checkup => [none, :scale, none, :polish, none, none, :drill, none]
  :toffee  => [:drill, :polish, :scale, none, none, :straighten, none, :drill]
  :knight  => [:straighten, :drill, :scale, :drill, :scale, :polish, :drill, :straighten]
}

table tools_to_hand(appointment: Appointment) -> List<Tool> {
  :checkup => [:brush, :scaler, :filler, :pliers]
  :toffee  => [:brush, :drill]
  :knight  => [:brush]
}

table is_on_display(appointment: Appointment, object: Object) -> Bool {
  :checkup | :crocodile or :mirror or :vase or :bust => false
  :toffee  | :mirror or :vase                        => false
  _        | _                                       => true
}

// The seed only changes how the tail wobbles.
pub fn Appointment.begin(self, seed: Int) -> Visit {
  // Every visit starts at rest, with a clean bill and eight teeth, of which some need work.
  claim result.phase is :resting and result.flinches == 0 and result.room.broken == []
  claim result.teeth.size == 8 and result.teeth.any(tooth => tooth.needs is not none)
  claim result.asked is none

  on_display = Object.all.filter(object => is_on_display(self, object))
  surgery = Room(on_display, tools_to_hand(self), has_light: self != :knight)
  Visit(ailments(self).map(needs => Tooth(needs)), surgery, Tail(seed))
}

pub table Verdict | label: Str {
  model           | "Model patient"
  brave           | "Very brave"
  handful         | "A bit of a handful"
  disaster        | "Natural disaster"
}

pub fn Appointment.verdict(self, total: Int) -> Verdict {
  if total <= @par { return :model }
  if total <= 2 * @par { return :brave }
  if total <= 4 * @par { :handful } else { :disaster }
}
