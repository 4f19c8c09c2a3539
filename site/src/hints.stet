// Showing a hint, which is counted, and taking it.
import ./catching_up { catch_up }
import ./game
import ./moves
import ./rules/hint { find_hint }
import ./saves/readiness
import ./saves/records

// Asking once explains a step, and asking again takes it.
pub fn ask_dipper() {
  if not readiness.is_ready() { return }
  if game.aside is some(:hint(shown)) { return moves.write(shown.entry()) }
  found = find_hint(game.puzzle, game.book) else return
  if not records.count_hint(game.place) { return catch_up() }
  game.select(found.spot())
  game.set_aside(:hint(found))
}
