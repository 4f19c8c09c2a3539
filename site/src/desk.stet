// Where the player works: a word about the selected cell, the table of pairs, and the tools.
import icons { Icon }
import ./advice
import ./clicks
import ./explaining { explain }
import ./game
import ./hints
import ./keyboard { focus_selection }
import ./moves
import ./pair_table { PairTable }
import ./wording { broken_link, cell_name }

live remark = match game.aside {
  none => advice.about_cell(game.book, game.selected)
  some(:half_pencilled(depth)) => "Pencilling in depth {depth}. Now type its speed."
  some(:refused(typed)) => advice.about_refusal(game.book.survey, game.selected, typed)
  some(:hint(hint)) => explain(hint, game.book)
  some(:move_dropped) =>
    "Another tab changed this survey, so that move wasn't made. Choose a cell to go on."
  some(:broken_link) => broken_link
}

live hint_label = match game.aside {
  some(:hint(:mistake(_))) => "Rub it out"
  some(:hint(:step(_))) => "Write it in"
  else => "Hint"
}

pub view Desk() {
  <section class="desk sheet" aria-label="Notebook">
    <div class="advice">
      <h2>{cell_name(game.selected)}</h2>
      <p id="advice" role="status">{@remark}</p>
      if game.book.is_ready_to_ink() {
        <button class="primary" data-clicks={clicks.Kind.inking_in.name} on.click={ink_them_in()}>
          "Ink them in"
        </button>
      }
    </div>
    <PairTable/>
    <Tools/>
  </section>
}

// The button goes once it's pressed, so the focus goes back to the board, or on to the finale.
fn ink_them_in() {
  moves.ink_marks()
  if not game.is_done { focus_selection() }
}

view Tools() {
  <div class="tools">
    <button
      aria-pressed={not game.is_pencilling}
      data-clicks={clicks.Kind.choice.name}
      on.click={game.set_pencilling(false)}
    >
      <Icon name={icons.pen_tool}/>"Ink"
    </button>
    <button
      aria-pressed={game.is_pencilling}
      data-clicks={clicks.Kind.choice.name}
      on.click={game.set_pencilling(true)}
    >
      <Icon name={icons.pencil}/>"Pencil"
    </button>
    <button
      class="ghost"
      disabled={game.book.entry(game.selected) == :blank}
      data-clicks={clicks.Kind.entry.name}
      on.click={moves.write(:blank)}
    >
      <Icon name={icons.eraser}/>"Erase"
    </button>
    <button
      class="ghost"
      disabled={not moves.can_undo}
      data-clicks={clicks.Kind.history.name}
      on.click={moves.step_back()}
    >
      <Icon name={icons.undo_2}/>"Undo"
    </button>
    <button
      class="ghost"
      disabled={not moves.can_redo}
      data-clicks={clicks.Kind.history.name}
      on.click={moves.step_forward()}
    >
      <Icon name={icons.redo_2}/>"Redo"
    </button>
    <button
      class="hint"
      class.primary={game.aside is some(:hint(_))}
      data-clicks={clicks.Kind.hint.name}
      on.click={hints.ask_dipper()}
    >
      <Icon name={icons.bird}/>
      {@hint_label}
    </button>
  </div>
}
