import ./controls { Controls, HoldArea }
import ./stage { Stage }

view Page() {
  <main on.keydown.space={controls.press_key(event)} on.keyup={controls.release_key(event)}>
    <header><h1>"The Manticore Holds Still"</h1></header>
    <HoldArea><Stage/></HoldArea>
    <Controls/>
  </main>
}
