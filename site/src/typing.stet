// What a typed digit or Backspace means in the selected cell.
import ./game
import ./moves
import ./rules/river { Measure, Pair }

// A digit is whichever number the cell is missing, and the depth comes first.
pub fn type_digit(digit: Measure) {
  if game.is_interrupted { return }
  match (game.book.survey.clue(game.selected), typed_depth()) {
    (:speed(speed), _) => moves.choose(Pair { depth: digit, speed })
    (:depth(depth), _) | (_, some(depth)) => moves.choose(Pair { depth, speed: digit })
    _ if not game.can_write(:depth(digit)) => game.set_aside(:refused(:depth(digit)))
    _ if game.is_pencilling => game.set_aside(:half_pencilled(digit))
    else => moves.write(:depth(digit))
  }
}

fn typed_depth() -> Measure? {
  if game.aside is some(:half_pencilled(depth)) { return depth }
  if not game.is_pencilling and game.book.entry(game.selected) is :depth(depth) { return depth }
  none
}

// Half a pencil mark isn't in the cell yet, so taking it back leaves the cell alone.
pub fn type_backspace() {
  if game.aside is some(:half_pencilled(_)) { game.set_aside(none) } else { moves.write(:blank) }
}
