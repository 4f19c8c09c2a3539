// The moves that change what's written in the survey on show, and their history for Undo.
import extra/undo
import ./game
import ./rules/checking { is_finished }
import ./rules/notebook { Entries, Entry, Notebook }
import ./rules/river { Pair }
import ./saves/readiness
import ./saves/records

var history = undo.History<Entries>.new()
pub live can_undo = @history.can_undo()
pub live can_redo = @history.can_redo()

pub fn end_history() { @history.clear() }

pub fn write(entry: Entry) {
  var changed = copy game.book
  changed.write(game.selected, entry)
  take_step(:to(changed.entries))
}

pub fn pencil(pair: Pair) {
  var changed = copy game.book
  changed.toggle_pencil(game.selected, pair)
  take_step(:to(changed.entries))
}

pub fn ink_marks() {
  var changed = copy game.book
  changed.ink_marks()
  take_step(:to(changed.entries))
}

pub fn choose(pair: Pair) {
  if not game.can_write(:ink(pair)) {
    game.set_aside(:refused(:ink(pair)))
  } else if game.is_pencilling {
    pencil(pair)
  } else {
    write(:ink(pair))
  }
}

// Another tab may have written more since the player was asked.
pub fn start_over(asked_about: Notebook) {
  if game.book == asked_about { take_step(:to(Map())) } else { game.set_aside(:move_dropped) }
}

pub fn step_back() { take_step(:back) }

pub fn step_forward() { take_step(:forward) }

type Step = to(Entries) | back | forward

// Every move comes through here.
fn take_step(step: Step) {
  if not readiness.is_ready() { return }
  var restored = copy game.book.entries
  match step {
    :back => if @history.undo(edit restored) { keep(restored) }
    :forward => if @history.redo(edit restored) { keep(restored) }
    :to(changed) => {
      game.set_aside(none)
      if game.is_done or changed == game.book.entries { return }
      @history.record(game.book.entries)
      keep(changed)
    }
  }
}

fn keep(changed: Entries) {
  finishes = is_finished(Notebook(game.puzzle.survey, changed))
  is_kept = records.write(game.place, game.record, changed, finishes)
  game.read_record_again()
  if finishes or not is_kept { end_history() }
  game.set_aside(if is_kept { none } else { :move_dropped })
}
