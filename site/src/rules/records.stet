// The smallest bill so far for each appointment.
import json { Json }
import ./appointments { Appointment }

pub data Records { best: Map<Text, Int> = Map() }
pub Records is Json

pub fn Records.best_for(self, appointment: Appointment) -> Int? { @best.get(appointment.name) }

pub fn Records.note(edit self, appointment: Appointment, total: Int) {
  // The appointment's record is the smaller of its last one and this bill.
  claim @best_for(appointment) == some(min(total, (old @best_for(appointment)) else total))

  // No other appointment's record changes.
  claim every other: Appointment {
    other == appointment or @best_for(other) == old @best_for(other)
  }

  @best[appointment.name] = min(total, @best_for(appointment) else total)
}

test "each appointment keeps its own smallest bill" {
  var kept = Records {}
  for total in [50, 20, 90] { kept.note(:checkup, total) }
  kept.note(:knight, 400)
  expect Appointment.all.map(appointment => kept.best_for(appointment))
    == [some(20), none, some(400)]
}
