// All that's kept between visits. Each survey has keys of its own, so that neither damage nor
// another tab's move can reach from one survey to another.
import json { Json }
import storage
import ./rules/journal { Journal, read_journal }
import ./rules/logbook { Logbook }
import ./rules/notebook { Entries }
import ./rules/place { Number, Place, read_number }
import ./rules/reach { Reach }
import ./rules/record { Record, Standing, read_hints }

// This goes up whenever a record may have been changed, other than by this tab's move or hint.
pub var news = 0

live other_tabs = storage.watch("survey/", on.outside_change: @news += 1)

// Older editions' saves are read and never changed. The first edition saved in plain storage, and
// the second carried on from that.
live first_edition =
  storage.slot("journal", Journal {}, from_text: read_journal, on.outside_change: @news += 1)

live journal = storage.slot(
  "journal",
  @first_edition.value,
  from_text: read_journal,
  area: :unsent,
  on.outside_change: @news += 1,
)

// The reach that was last opened, and the survey that was last opened in each.
data Bookmarks is Json { reach: Reach? = none, numbers: Map<Reach, Number> = Map() }

live bookmarks = storage.slot("bookmarks", Bookmarks {}, shows_notice: false)

pub fn bookmark(place: Place) {
  @bookmarks.change(it => {
    it.reach = place.reach
    it.numbers[place.reach] = place.number
  })
}

pub fn last_opened() -> Place {
  reach = @bookmarks.value.reach else @journal.value.reach
  Place { reach, number: bookmarked(reach) }
}

pub fn last_opened_in(reach: Reach) -> Number {
  @bookmarks.read_again()  // This tab may not have been told of another's.
  bookmarked(reach)
}

fn bookmarked(reach: Reach) -> Number {
  @bookmarks.value.numbers.get(reach) else @journal.value.progress(reach).number
}

fn reach_prefix(reach: Reach) -> Text { "survey/{reach.name}/" }

fn work_key(place: Place) -> Text { "{reach_prefix(place.reach)}{place.number}/work" }

// Hints are counted apart from the work. A browser has no lock on its storage, so under one key a
// hint and another tab's move at the same moment could wipe each other out.
fn hints_key(place: Place) -> Text { "{reach_prefix(place.reach)}{place.number}/hints" }

// A survey's record as it's saved now, whatever this tab has been told.
pub fn read_record(place: Place) -> Record {
  saved = json.try_decode<Record>(load(work_key(place)) else "")
  Record(
    place.number,
    @journal.value.progress(place.reach),
    saved,
    read_hints(load(hints_key(place))),
  )
}

pub fn read_logbook(reach: Reach) -> Logbook {
  older = @journal.value.progress(reach)
  var numbers = Set<Number>()
  numbers.add(older.number)
  for key in Storage.keys(:unsent) + @overflow.all.keys() {
    rest = key.strip_prefix(reach_prefix(reach)) else continue
    numbers.add(read_number(rest.cut('/').0) else continue)
  }

  var standings = Map<Number, Standing>()
  for number in numbers {
    standings[number] = read_record(Place { reach, number }).standing()
  }

  Logbook { older_count: older.finished_count(), standings }
}

// Saves a move that began from `seen`, unless another tab has got there first.
pub fn write(place: Place, seen: Record, entries: Entries, finishes: Bool) -> Bool {
  var record = read_to_change(place)
  if not record.write(seen, entries, finishes) { return false }
  save(work_key(place), json.encode(record))
  true
}

// Removes a survey, unless another tab has changed it since `seen`. Its record is saved and not
// deleted, or an older save's entries would show through.
pub fn remove(place: Place, seen: Record) {
  // It doesn't change which survey was last opened.
  claim never uses bookmark

  var record = read_to_change(place)
  if record.remove(seen) { save(work_key(place), json.encode(record)) }
  @news += 1
}

// The tab that got there first may be an older edition's.
fn read_to_change(place: Place) -> Record {
  @first_edition.read_again()
  @journal.read_again()
  read_record(place)
}

// Returns false if the survey has been finished, so that it's too late for a hint.
pub fn count_hint(place: Place) -> Bool {
  var record = read_record(place)
  if not record.count_hint() { return false }
  save(hints_key(place), "{record.hints}")
  true
}

// A text that there was no room for. It stands for as long as its key still holds `over`.
data Spilled is Json { text: Text, over: Text? }

// Records have far more room than texts do. If they fail too, they last as long as the tab does,
// and the player is told.
live overflow = storage.records<Spilled>("overflow", on.outside_change: @news += 1)

// They're read a moment after the page opens, and only once :unsent has put back what a crash took.
// So this stands for both. Stet doesn't promise that order, so test/early_presses.py checks it.
pub var is_loaded = false

task hear_overflow {
  run while not @overflow.is_loading

  loop {
    @is_loaded = true
    @news += 1

    // They're read again when Back brings the page out of the browser's cache. That has begun by
    // the next frame, and a later call to the disk waits its turn.
    await Window.wait_for(["pageshow"])
    @is_loaded = false
    _ = await Window.next_frame()
    _ = await Storage.get_file("overflow")
  }
}

fn load(key: Str) -> Text? {
  stored = Storage.get(:unsent, key)
  if @overflow.all.get(key) is some(spilled) and spilled.over == stored { return spilled.text }
  stored
}

// The area :unsent outlasts a crash, which can take the last minute of plain storage.
fn save(key: Str, text: Str) {
  if not Storage.set(:unsent, key, text) {
    @overflow.set(key, Spilled { text, over: Storage.get(:unsent, key) })
  } else if @overflow.all.has(key) {
    @overflow.remove(key)
  }
}
