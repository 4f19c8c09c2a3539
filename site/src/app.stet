// The Dipper's River Survey, a puzzle of depths and speeds.
import ./board { Board }
import ./desk { Desk }

view Page() {
  <main class="light">
    <header><h1>"The Dipper’s River Survey"</h1></header>
    <Board/>
    <Desk/>
  </main>
}
