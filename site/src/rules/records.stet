// The smallest bills so far for each appointment.
import json { Json }
import ./appointments { Appointment }

// `unaided` is saved as "best", which is where the bills went before there was a guide.
pub data Records { unaided: Map<Text, Int> = Map(), aided: Map<Text, Int> = Map() }
pub Records is Json { unaided as "best" }

pub fn Records.best_unaided(self, appointment: Appointment) -> Int? {
  @unaided.get(appointment.name)
}

// The best bill from any visit.
pub fn Records.best_for(self, appointment: Appointment) -> Int? {
  // An unaided bill counts here too.
  claim if @best_unaided(appointment) is some(bill) { result is some(best) and best <= bill }

  with_guide = @aided.get(appointment.name) else return @best_unaided(appointment)
  min(with_guide, @best_unaided(appointment) else with_guide)
}

pub fn Records.note(edit self, appointment: Appointment, total: Int, is_unaided: Bool) {
  // The appointment's record is the smaller of its last one and this bill.
  claim @best_for(appointment) == some(min(total, (old @best_for(appointment)) else total))

  // So is its unaided record, unless the guide helped.
  claim @best_unaided(appointment)
    == if is_unaided {
      some(min(total, (old @best_unaided(appointment)) else total))
    } else {
      old @best_unaided(appointment)
    }

  // No other appointment's records change.
  claim every other: Appointment {
    other == appointment
      or (@best_for(other) == old @best_for(other)
        and @best_unaided(other) == old @best_unaided(other))
  }

  edit bills = if is_unaided { @unaided } else { @aided }
  bills[appointment.name] = min(total, bills.get(appointment.name) else total)
}

test "each appointment keeps its own smallest bill" {
  is_unaided = each(false, true)
  var kept = Records {}
  for total in [50, 20, 90] { kept.note(:checkup, total, is_unaided) }
  kept.note(:knight, 400, is_unaided)
  expect Appointment.all.map(appointment => kept.best_for(appointment))
    == [some(20), none, some(400)]
}

test "a bill from before the guide counts as both, and only an unaided one can beat both" {
  var kept = json.decode<Records>(`{"best":{"checkup":50}}`)
  expect kept.best_for(:checkup) == 50 and kept.best_unaided(:checkup) == 50
  for (total, is_unaided, best, unaided) in [
    (20, false, 20, 50), (30, true, 20, 30), (16, true, 16, 16),
  ] {
    kept.note(:checkup, total, is_unaided)
    kept = json.decode<Records>(json.encode(kept))
    expect kept.best_for(:checkup) == best and kept.best_unaided(:checkup) == unaided
  }
}
