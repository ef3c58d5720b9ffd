// The holds that the guide's tests look at, each just after its press.
import ./appointments { Appointment }
import ./outlook { Outlook }
import ./visit { Visit, stepped }

pub fn first_hold(appointment: Appointment, seed: Int) -> Visit {
  stepped(appointment.begin(seed), is_held: true).0
}

// The start of each hold in a checkup where he never lets go.
pub fn unbroken_holds() -> List<Visit> {
  var visit = Appointment.checkup.begin(0), holds = List<Visit>()
  while visit.phase is not :over {
    _ = visit.step(is_held: true)
    if visit.phase == :holding(0) { holds.push(visit) }
  }

  holds
}

pub fn outlook_at(begun: Visit, now: Int) -> Outlook {
  var seen = Outlook(begun)
  for _ in 0..now { seen.advance() }
  seen
}
