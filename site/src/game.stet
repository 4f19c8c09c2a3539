// The survey that's being played, and all that a player can do to it.
import router
import extra/undo
import ./rules/answer { answered }
import ./rules/checking { is_finished }
import ./rules/grid { Spot, is_inside }
import ./rules/hint { Hint, find_hint }
import ./rules/notebook { Entries, Entry, Notebook, accepts }
import ./rules/place { Link, Place, read_link }
import ./rules/reach { Reach }
import ./rules/river { Measure, Pair }
import ./rules/setter { set_puzzle }
import ./saves/bookmarks
import ./saves/news
import ./saves/readiness
import ./saves/records
import ./saves/texts

live link = read_link(router.query("reach"), router.query("survey"))

pub var place = place_for(@link)
pub live address: Href = "?reach={@reach.name}&survey={@number}"

// The survey's record, as this tab last saw it.
pub var record = records.read_record(@place)

pub live reach = @place.reach
pub live number = @place.number
live puzzle = set_puzzle(@reach, @number)

pub live book = if @record.is_finished {
  answered(@puzzle)
} else {
  Notebook(@puzzle.survey, @record.entries)
}

pub live is_done = is_finished(@book)

live easiest_start = find_hint(@puzzle, Notebook(@puzzle.survey))?.spot()
  else Spot { row: 0, column: 0 }

var picked: Spot? = none
pub live selected = @picked else @easiest_start

pub var is_pencilling = false

// What the notebook has to say in place of its usual advice. It lasts until the next thing is done.
pub type Aside =
  | half_pencilled(depth: Measure)
  | refused(Entry)
  | hint(Hint)
  | move_dropped
  | broken_link

pub var aside: Aside? = none

// A move has brought another tab's work to light, so the next digit wasn't meant for what's shown.
pub live is_interrupted = @aside is some(:move_dropped)

var history = undo.History<Entries>.new()
pub live can_undo = @history.can_undo()
pub live can_redo = @history.can_redo()

task follow_news {
  restart on news.count

  catch_up()
}

// A logbook goes by a survey's mark, which a damaged save may lack.
task mark_finished {
  run while @is_done and not @record.is_finished
  restart on @place, @record, readiness.is_ready()

  if not readiness.is_ready() { return }
  _ = records.write(@place, @record, @record.entries, true)
  catch_up()
}

fn place_for(followed: Link) -> Place {
  if followed is :survey(named) { named } else { bookmarks.last_opened() }
}

task follow_address {
  restart on router.url

  loop {
    followed = @link
    show(place_for(followed))
    if followed == :broken { @aside = :broken_link }
    router.replace(@address)

    // Back may bring the page out of the browser's cache, with the address that it had.
    await Window.wait_for(["pageshow"])
  }
}

// Returns false if it's too early to tell which of the reach's surveys to go to.
pub fn travel(to: Reach) -> Bool {
  if not readiness.is_ready() { return false }
  go_on_in(to)
  true
}

// Goes to the survey that was last opened in a reach, or on from there if that's finished.
fn go_on_in(to: Reach) {
  start = if to == @reach { @number } else { bookmarks.last_opened_in(to) }
  open(Place { reach: to, number: records.read_logbook(to).unfinished_from(start) })
}

// Opens a survey, as a step that Back undoes.
pub fn open(to: Place) {
  is_elsewhere = to != @place
  show(to)
  if is_elsewhere { router.step(@address, name: "{to.reach.name}/{to.number}") }
}

fn show(to: Place) {
  claim never uses texts.save

  bookmarks.note_opened(to)
  if to == @place { return catch_up() }
  @place = to
  @record = records.read_record(to)
  @picked = none
  @is_pencilling = false
  @history.clear()
  @aside = none
}

fn catch_up() {
  latest = records.read_record(@place)
  if not latest.has_work_of(@record) or latest.is_finished != @record.is_finished {
    @history.clear()
    if not @is_interrupted { @aside = none }
  }

  @record = latest
}

pub fn select(spot: Spot) {
  if is_inside(@book.survey.clues, spot) { @picked = spot }
  @aside = none
}

pub fn set_pencilling(is_on: Bool) {
  @is_pencilling = is_on
  @aside = none
}

pub fn can_write(entry: Entry) -> Bool { accepts(@book.survey, @selected, entry) }

pub fn write(entry: Entry) {
  var changed = copy @book
  changed.write(@selected, entry)
  take_step(:to(changed.entries))
}

pub fn pencil(pair: Pair) {
  var changed = copy @book
  changed.toggle_pencil(@selected, pair)
  take_step(:to(changed.entries))
}

pub fn ink_marks() {
  var changed = copy @book
  changed.ink_marks()
  take_step(:to(changed.entries))
}

pub fn choose(pair: Pair) {
  if not can_write(:ink(pair)) {
    @aside = :refused(:ink(pair))
  } else if @is_pencilling {
    pencil(pair)
  } else {
    write(:ink(pair))
  }
}

// A digit is whichever number the cell is missing, and the depth comes first.
pub fn type_digit(digit: Measure) {
  if @is_interrupted { return }
  match (@book.survey.clue(@selected), typed_depth()) {
    (:speed(speed), _) => choose(Pair { depth: digit, speed })
    (:depth(depth), _) | (_, some(depth)) => choose(Pair { depth, speed: digit })
    _ if not can_write(:depth(digit)) => @aside = :refused(:depth(digit))
    _ if @is_pencilling => @aside = :half_pencilled(digit)
    else => write(:depth(digit))
  }
}

fn typed_depth() -> Measure? {
  if @aside is some(:half_pencilled(depth)) { return depth }
  if not @is_pencilling and @book.entry(@selected) is :depth(depth) { return depth }
  none
}

// Half a pencil mark isn't in the cell yet, so taking it back leaves the cell alone.
pub fn type_backspace() {
  if @aside is some(:half_pencilled(_)) { @aside = none } else { write(:blank) }
}

// Asking once explains a step, and asking again takes it.
pub fn ask_dipper() {
  if not readiness.is_ready() { return }
  if @aside is some(:hint(shown)) { return write(shown.entry()) }
  found = find_hint(@puzzle, @book) else return
  if not records.count_hint(@place) { return catch_up() }
  select(found.spot())
  @aside = :hint(found)
}

// Another tab may have written more since the player was asked.
pub fn start_over(asked_about: Notebook) {
  if @book == asked_about { take_step(:to(Map())) } else { @aside = :move_dropped }
}

pub fn step_back() { take_step(:back) }

pub fn step_forward() { take_step(:forward) }

type Step = to(Entries) | back | forward

// Every move comes through here.
fn take_step(step: Step) {
  if not readiness.is_ready() { return }
  var restored = copy @book.entries
  match step {
    :back => if @history.undo(edit restored) { keep(restored) }
    :forward => if @history.redo(edit restored) { keep(restored) }
    :to(changed) => {
      @aside = none
      if @is_done or changed == @book.entries { return }
      @history.record(@book.entries)
      keep(changed)
    }
  }
}

fn keep(changed: Entries) {
  finishes = is_finished(Notebook(@puzzle.survey, changed))
  is_kept = records.write(@place, @record, changed, finishes)
  @record = records.read_record(@place)
  if finishes or not is_kept { @history.clear() }
  @aside = if is_kept { none } else { :move_dropped }
}
