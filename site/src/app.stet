// A panic would stop the clock or the painting for good, so every index and sum has to be proved.
must only panic explicitly

import widgets/dialog
import widgets/tabs
import ./chart { Chart }
import ./controls { Controls, HoldArea }
import ./game
import ./input/keys
import ./input/presses
import ./invoice { Invoice }
import ./reception { AppointmentTabs, Farewell, NextSteps }
import ./speaker { BrowserSpeaker, Speaker }
import ./stage { Stage }
import ./toolbar { Toolbar }
import ./wobble { RandomWobble, Wobble }

with Speaker = BrowserSpeaker {}, Wobble = RandomWobble {}

// input/presses.stet shows the way that a press takes.
view Page() {
  <main
    on.mount={presses.listen()}
    on.keydown={keys.hear_down(event)}
    on.keyup={keys.hear_up(event)}
  >
    <header>
      <h1>"The Manticore Holds Still"</h1>
      <AppointmentTabs/>
      <Toolbar/>
    </header>
    <tabs.Panel id="appointments" class="surgery">
      <div class="chair-side">
        <HoldArea><Stage/></HoldArea>
        if game.is_over { <Farewell/> } else { <Controls/> }
      </div>
      <Paperwork/>
    </tabs.Panel>
    <dialog.ConfirmDialog/>
  </main>
}

view Paperwork() {
  <aside>
    if not game.is_over {
      <Chart
        mouth={game.scene.visit.teeth}
        in_reach={game.scene.visit.room.in_reach}
        procedure={game.procedure}
        asked={game.scene.visit.asked}
        on.point={game.point_at(value)}
      />
    }
    <Invoice bill={game.bill} par={game.appointment.par} verdict={game.verdict}/>
    if game.is_over { <NextSteps/> }
  </aside>
}
