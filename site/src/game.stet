// The survey that's being played, and all that a player can do to it.
import storage
import extra/undo
import ./rules/checking { is_finished }
import ./rules/grid { Spot, is_inside }
import ./rules/hint { Hint, find_hint }
import ./rules/journal { Journal, Progress, read_journal }
import ./rules/notebook { Entries, Entry, Notebook, accepts }
import ./rules/reach { Reach }
import ./rules/river { Measure, Pair }
import ./rules/setter { set_puzzle }

// The first edition saved in plain storage. A player who has no newer save carries on from that.
live first_edition =
  storage.slot("journal", Journal {}, from_text: read_journal, on.outside_change: catch_up())

// This area outlasts a crash, which can take the last minute of plain storage.
live journal = storage.slot(
  "journal",
  @first_edition.value,
  from_text: read_journal,
  area: :unsent,
  on.outside_change: catch_up(),
)

pub live reach = @journal.value.reach
pub live number = progress_in(@reach).number
live puzzle = set_puzzle(@reach, @number)
pub live book = Notebook(@puzzle.survey, progress_in(@reach).entries)
pub live is_done = is_finished(@book)

live easiest_start = find_hint(@puzzle, Notebook(@puzzle.survey))?.spot()
  else Spot { row: 0, column: 0 }

// Another tab may move to a smaller reach, so the cell that was picked may not be there any more.
var picked: Spot? = none

pub live selected = match @picked {
  some(spot) if is_inside(@puzzle.answer, spot) => spot
  else => @easiest_start
}

pub var is_pencilling = false

// What the notebook has to say in place of its usual advice. It lasts until the next thing is done.
pub type Aside =
  | half_pencilled(depth: Measure)
  | refused(Entry)
  | hint(Hint)
  | move_dropped
  | reach_changed

pub var aside: Aside? = none

// A move has brought another tab's work to light, so the next digit wasn't meant for what's shown.
pub live is_interrupted = @aside is some(:move_dropped | :reach_changed)

var history = undo.History<Entries>.new()
pub live can_undo = @history.can_undo()
pub live can_redo = @history.can_redo()

pub fn progress_in(place: Reach) -> Progress { @journal.value.progress(place) }

// The journal goes by a survey's mark, which a damaged save may lack.
task mark_finished {
  run while @is_done and not progress_in(@reach).is_finished
  restart on progress_in(@reach)

  place = @reach
  seen = progress_in(place)
  _ = @journal.change(it => it.record(place, seen, seen.entries, true))
}

pub fn travel(place: Reach) {
  if place == @reach and not @is_done { return }
  @journal.change(it => it.travel(place))
  @picked = none
  @is_pencilling = false
  @history.clear()
  @aside = none
}

fn catch_up() {
  @history.clear()
  if not @is_interrupted { @aside = none }
}

pub fn select(spot: Spot) {
  if is_inside(@book.survey.clues, spot) { @picked = spot }
  @aside = none
}

pub fn set_pencilling(is_on: Bool) {
  @is_pencilling = is_on
  @aside = none
}

pub fn can_write(entry: Entry) -> Bool { accepts(@book.survey, @selected, entry) }

pub fn write(entry: Entry) {
  var changed = copy @book
  changed.write(@selected, entry)
  take_step(changed.entries)
}

pub fn pencil(pair: Pair) {
  var changed = copy @book
  changed.toggle_pencil(@selected, pair)
  take_step(changed.entries)
}

pub fn ink_marks() {
  var changed = copy @book
  changed.ink_marks()
  take_step(changed.entries)
}

pub fn choose(pair: Pair) {
  if not can_write(:ink(pair)) {
    @aside = :refused(:ink(pair))
  } else if @is_pencilling {
    pencil(pair)
  } else {
    write(:ink(pair))
  }
}

// A digit is whichever number the cell is missing, and the depth comes first.
pub fn type_digit(digit: Measure) {
  if @is_interrupted { return }
  match (@book.survey.clue(@selected), typed_depth()) {
    (:speed(speed), _) => choose(Pair { depth: digit, speed })
    (:depth(depth), _) | (_, some(depth)) => choose(Pair { depth, speed: digit })
    _ if not can_write(:depth(digit)) => @aside = :refused(:depth(digit))
    _ if @is_pencilling => @aside = :half_pencilled(digit)
    else => write(:depth(digit))
  }
}

fn typed_depth() -> Measure? {
  if @aside is some(:half_pencilled(depth)) { return depth }
  if not @is_pencilling and @book.entry(@selected) is :depth(depth) { return depth }
  none
}

// Half a pencil mark isn't in the cell yet, so taking it back leaves the cell alone.
pub fn type_backspace() {
  if @aside is some(:half_pencilled(_)) { @aside = none } else { write(:blank) }
}

// Asking once explains a step, and asking again takes it.
pub fn ask_dipper() {
  if @aside is some(:hint(shown)) { return write(shown.entry()) }
  found = find_hint(@puzzle, @book) else return
  select(found.spot())
  @aside = :hint(found)
}

// Another tab may have written more since the player was asked, or gone to another survey.
pub fn start_over(asked_about: Notebook) {
  if @book == asked_about { take_step(Map()) } else { @aside = :move_dropped }
}

pub fn step_back() {
  var restored = copy @book.entries
  if @history.undo(edit restored) { keep(restored) }
}

pub fn step_forward() {
  var restored = copy @book.entries
  if @history.redo(edit restored) { keep(restored) }
}

fn take_step(changed: Entries) {
  @aside = none
  if @is_done or changed == @book.entries { return }
  @history.record(@book.entries)
  keep(changed)
}

fn keep(changed: Entries) {
  place = @reach
  seen = progress_in(place)
  finishes = is_finished(Notebook(@puzzle.survey, changed))
  is_kept = @journal.change(it => it.record(place, seen, changed, finishes))
  if finishes or not is_kept { @history.clear() }
  @aside = if not is_kept { :move_dropped } else if @reach != place { :reach_changed } else { none }
}
