// The Dipper's River Survey, a puzzle of depths and speeds.
import icons { Icon }
import widgets/dialog
import ./board { Board }
import ./catching_up
import ./clicks
import ./crossing
import ./cutaway { Cutaway }
import ./desk { Desk }
import ./drawing/lettering { Lettering, Unheeded }
import ./finale { Finale }
import ./game
import ./help { HelpDialog }
import ./hints
import ./keyboard
import ./moves
import ./reaches { ReachDialog }
import ./saves/readiness
import ./saves/records
import ./saves/texts
import ./travel

with Lettering = Unheeded {}

// Undo's history isn't saved, so a notebook is only wiped once the player has said yes.
claim before moves.start_over(_) { dialog.confirm returned true }
claim before records.remove(_, _) { dialog.confirm returned true }

// The finale's buttons can only act through the two functions that refuse a second click.
claim never uses travel.go_on_in except [finale.move_on, reaches.choose]
claim never uses travel.open except [travel.go_on_in, reaches.open_from_logbook]
claim never uses game.turn_to except [travel.show]
claim never uses crossing.set_out except [finale.watch, crossing.celebrate]

// Only a move, a hint or a removal saves a record, or else the mending of a finished survey's mark.
// So opening a survey can't disturb another.
claim never uses texts.save except [records.write, records.count_hint, records.remove]
claim never uses records.write except [moves.keep, catching_up.mark_finished]
claim never uses records.count_hint except [hints.ask_dipper]

// Some saved work comes back a moment after the page opens. Until it has, a record may be out of
// date, so none is saved, the player is asked nothing about one, and none decides where to go.
claim before texts.save(_, _) { readiness.is_ready returned true }
claim before dialog.confirm { readiness.is_ready returned true }
claim before travel.go_on_in(_) { readiness.is_ready returned true }

view Page() {
  <main
    class="light"
    aria-busy={not readiness.is_ready()}
    class.finished={game.is_done}
    on.keydown={keyboard.press(event)}
    on.mount={clicks.guard_the_page()}
  >
    <Header/>
    <Board/>
    <Cutaway/>
    if game.is_done { <Finale/> } else { <Desk/> }
    <dialog.ConfirmDialog/>
  </main>
}

view Header() {
  var is_choosing = false
  var is_reading_rules = false

  // Back and Forward still work while the question is open.
  task withdraw_question {
    restart on game.place

    ask_to_start_over.stop()
  }

  <header>
    <hgroup>
      <h1>"The Dipper’s River Survey"</h1>
      <p>
        "Depth × speed is what a cell carries. Every row carries the same. Neighboring depths differ by at most 1."
      </p>
    </hgroup>
    <button
      id="reach"
      class.long={game.number > 999}
      aria-haspopup="dialog"
      on.click={@is_choosing = true}
    >
      <Icon name={icons.map}/>
      "{game.reach.title}, no. {game.number}"
      <Icon name={icons.chevron_down}/>
    </button>
    <button
      class="ghost"
      aria-label="Start over"
      disabled={game.is_done or game.book.entries.is_empty()}
      on.click={ask_to_start_over()}
    >
      <Icon name={icons.rotate_ccw}/>
      <span class="wide-only">"Start over"</span>
    </button>
    <button class="ghost" aria-label="How to play" on.click={@is_reading_rules = true}>
      <Icon name={icons.circle_question_mark}/>
      <span class="wide-only">"How to play"</span>
    </button>
  </header>
  if @is_reading_rules { <HelpDialog on.close={@is_reading_rules = false}/> }
  if @is_choosing { <ReachDialog on.close={@is_choosing = false}/> }
}

action ask_to_start_over() {
  skip if running

  if not readiness.is_ready() { return }
  asked_about = copy game.book
  is_sure = await dialog.confirm(
    "Start this survey over?",
    detail: "All that you’ve written in it will be rubbed out.",
    accept: "Rub it all out",
    is_destructive: true,
  )

  if is_sure { moves.start_over(asked_about) }
}
