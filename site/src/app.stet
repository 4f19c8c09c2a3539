// The Dipper's River Survey, a puzzle of depths and speeds.
import icons { Icon }
import ./board { Board }
import ./cutaway { Cutaway }
import ./desk { Desk }
import ./finale { Finale }
import ./game
import ./keyboard
import ./reaches { ReachDialog }

view Page() {
  <main class="light" class.finished={game.is_done} on.keydown={keyboard.press(event)}>
    <Header/>
    <Board/>
    <Cutaway/>
    if game.is_done { <Finale/> } else { <Desk/> }
  </main>
}

view Header() {
  var is_choosing = false

  <header>
    <h1>"The Dipper’s River Survey"</h1>
    <button id="reach" aria-haspopup="dialog" on.click={@is_choosing = true}>
      <Icon name={icons.map}/>
      "{game.reach.title}, no. {game.number}"
      <Icon name={icons.chevron_down}/>
    </button>
    <button
      class="ghost"
      aria-label="Start over"
      disabled={game.is_done or game.book.entries.is_empty()}
      on.click={game.start_over()}
    >
      <Icon name={icons.rotate_ccw}/>
      <span class="wide-only">"Start over"</span>
    </button>
  </header>
  if @is_choosing { <ReachDialog on.close={@is_choosing = false}/> }
}
