import ./chart { Chart }
import ./controls { Controls, HoldArea }
import ./game
import ./invoice { Invoice }
import ./stage { Stage }

view Page() {
  <main
    class="light"
    on.keydown.space={controls.press_key(event)}
    on.keyup={controls.release_key(event)}
  >
    <header><h1>"The Manticore Holds Still"</h1></header>
    <div class="surgery">
      <div class="chair-side">
        <HoldArea><Stage/></HoldArea>
        <Controls/>
      </div>
      <aside>
        if not game.is_over {
          <Chart
            mouth={game.scene.visit.teeth}
            in_reach={game.scene.visit.room.in_reach}
            procedure={game.procedure}
          />
        }
        <Invoice bill={game.bill} par={game.appointment.par} verdict={game.verdict}/>
      </aside>
    </div>
  </main>
}
