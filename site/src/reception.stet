// Choosing an appointment, and what's on offer when one is over.
import widgets/dialog
import widgets/tabs
import ./game
import ./rules/appointments { Appointment }
import ./words { money }

// Starts a fresh visit, but asks first if that would throw one away.
pub action book(appointment: Appointment) {
  skip if running

  if game.is_under_way {
    game.interrupt()
    is_sure = await dialog.confirm(
      "Leave the chair?",
      detail: "This visit won't count, and you'll start {appointment.title.lower_ascii()} afresh.",
      accept: "Leave",
      decline: "Stay",
    )
    if not is_sure { return }
  }

  game.begin(appointment)
}

pub view AppointmentTabs() {
  <tabs.Tabs
    id="appointments"
    aria-label="Appointments"
    items={Appointment.all}
    selected={game.appointment}
    on.select={if value != game.appointment { book(value) }}
  >
    view label(appointment) {
      {appointment.title}
      if game.bill_to_beat(appointment) is some(best) {
        " "
        <span class="badge" class.success={best <= appointment.par}>
          "{if game.is_guided { "best" } else { "unaided" }} {money(best)}"
        </span>
      }
    }
  </tabs.Tabs>
}

// This takes the button's place, and the focus, so that one press too many can't skip the bill.
pub view Farewell() {
  live flinches = game.scene.visit.flinches.with_noun("flinch", "flinches")
  live breakages = game.scene.visit.room.broken.size.with_noun("breakage", "breakages")
  live manner = if game.is_unaided { " unaided," } else { "" }

  <h2 class="farewell" tabindex="-1" autofocus>
    "A perfect smile,{@manner} in {@flinches} and {@breakages}."
  </h2>
}

pub view NextSteps() {
  // These buttons are below the bill, which on a phone is a long way from the picture.
  fn return_to_chair(appointment: Appointment) {
    book(appointment)
    Window.scroll_into_view("appointments")
  }

  // input/double_clicks.stet knows these by their class.
  <div class="next-steps">
    if game.appointment.next is some(next) {
      <button class="primary" on.click={return_to_chair(next)}>"Next appointment"</button>
    }
    <button on.click={return_to_chair(game.appointment)}>"Try again"</button>
  </div>
}
