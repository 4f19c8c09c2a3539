// The Dipper's River Survey, a puzzle of depths and speeds.
import ./board { Board }
import ./desk { Desk }
import ./keyboard

view Page() {
  <main class="light" on.keydown={keyboard.press(event)}>
    <header><h1>"The Dipper’s River Survey"</h1></header>
    <Board/>
    <Desk/>
  </main>
}
