// Going from one survey to another: by the address, by a reach or by a number.
import router
import ./address
import ./catching_up { catch_up }
import ./game
import ./moves
import ./rules/place { Place }
import ./rules/reach { Reach }
import ./saves/bookmarks
import ./saves/readiness
import ./saves/records
import ./saves/texts

task follow_address {
  restart on router.url

  loop {
    show(address.place())
    if address.is_broken { game.set_aside(:broken_link) }
    router.replace(address.of(game.place))

    // Back may bring the page out of the browser's cache, with the address that it had.
    await Window.wait_for(["pageshow"])
  }
}

// Returns false if it's too early to tell which of the reach's surveys to go to.
pub fn to_reach(reach: Reach) -> Bool {
  if not readiness.is_ready() { return false }
  go_on_in(reach)
  true
}

// Goes to the survey that was last opened in a reach, or on from there if that's finished.
fn go_on_in(reach: Reach) {
  start = if reach == game.reach { game.number } else { bookmarks.last_opened_in(reach) }
  open(Place { reach, number: records.read_logbook(reach).unfinished_from(start) })
}

// Opens a survey, as a step that Back undoes.
pub fn open(to: Place) {
  is_elsewhere = to != game.place
  show(to)
  if is_elsewhere {
    router.step(address.of(to), name: "{to.reach.name}/{to.number}")
  }
}

fn show(to: Place) {
  claim never uses texts.save

  bookmarks.note_opened(to)
  if to == game.place { return catch_up() }
  game.turn_to(to)
  moves.end_history()
}
