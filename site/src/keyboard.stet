// Playing by the keyboard.
import widgets/shortcuts { Command }
import ./game
import ./hints
import ./moves
import ./rules/grid { Spot }
import ./rules/river { Measure }
import ./typing
import ./wording { cell_name }

pub type Order = move(down: Int, right: Int) | swap_pen | erase | undo | redo | hint

pub const commands: List<Command<Order>> = [
  Command { id: :swap_pen, label: "Ink or pencil", keys: "p" },
  Command { id: :erase, label: "Erase", keys: "backspace" },
  Command { id: :hint, label: "Hint, and again to take it", keys: "h" },
  Command { id: :undo, label: "Undo", keys: "mod+z" },
  Command { id: :redo, label: "Redo", keys: "mod+shift+z" },
]

const unlisted: List<Command<Order>> = [
  Command { id: :move(-1, 0), label: "Up", keys: "up" },
  Command { id: :move(1, 0), label: "Down", keys: "down" },
  Command { id: :move(0, -1), label: "Left", keys: "left" },
  Command { id: :move(0, 1), label: "Right", keys: "right" },
  Command { id: :erase, label: "Erase", keys: "delete" },
]

var listener = shortcuts.Listener()

pub fn press(event: KeyEvent) {
  if digit_of(event) is some(digit) { return typing.type_digit(digit) }
  order = order_of(event) else return
  if event.repeat and not repeats_while_held(order) { return }
  match order {
    :move(down, right) => {
      game.select(Spot { row: game.selected.row + down, column: game.selected.column + right })
      focus_selection()
    }
    :swap_pen => game.set_pencilling(not game.is_pencilling)
    :erase => typing.type_backspace()
    :hint => {
      hints.ask_dipper()
      focus_selection()
    }
    :undo => moves.step_back()
    :redo => moves.step_forward()
  }
}

// This is kept out of `press`, so that app.stet's claims can be proved without it.
fn order_of(event: KeyEvent) -> Order? { @listener.press(event, commands + unlisted) }

fn repeats_while_held(order: Order) -> Bool { order is :move(_, _) | :undo | :redo }

pub fn focus_selection() { Window.focus("cell-{cell_name(game.selected)}") }

// With a modifier a digit belongs to the browser, and one that's held down only counts once.
fn digit_of(event: KeyEvent) -> Measure? {
  if event.ctrl or event.meta or event.alt or event.repeat { return none }
  Measure.of(try event.key.to_int())
}
