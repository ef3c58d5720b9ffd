import ./stage { Stage }

view Page() {
  <main>
    <header><h1>"The Manticore Holds Still"</h1></header>
    <Stage/>
  </main>
}
