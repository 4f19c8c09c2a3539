// Reads and saves the surveys' records. Each survey has keys of its own, so that neither damage nor
// another tab's move can reach from one survey to another.
import json
import storage
import ./bookmarks
import ./news
import ./older
import ./texts
import ../rules/logbook { Logbook }
import ../rules/notebook { Entries }
import ../rules/place { Number, Place, read_number }
import ../rules/reach { Reach }
import ../rules/record { Record, Standing, read_hints }

live other_tabs = storage.watch("survey/", on.outside_change: news.announce())

fn reach_prefix(reach: Reach) -> Text { "survey/{reach.name}/" }

fn work_key(place: Place) -> Text { "{reach_prefix(place.reach)}{place.number}/work" }

// Hints are counted apart from the work. A browser has no lock on its storage, so under one key a
// hint and another tab's move at the same moment could wipe each other out.
fn hints_key(place: Place) -> Text { "{reach_prefix(place.reach)}{place.number}/hints" }

// A survey's record as it's saved now, whatever this tab has been told.
pub fn read_record(place: Place) -> Record {
  saved = json.try_decode<Record>(texts.load(work_key(place)) else "")
  Record(place.number, older.progress(place.reach), saved, read_hints(texts.load(hints_key(place))))
}

pub fn read_logbook(reach: Reach) -> Logbook {
  progress = older.progress(reach)
  var numbers = Set<Number>()
  numbers.add(progress.number)
  for key in texts.keys() {
    rest = key.strip_prefix(reach_prefix(reach)) else continue
    numbers.add(read_number(rest.cut('/').0) else continue)
  }

  var standings = Map<Number, Standing>()
  for number in numbers {
    standings[number] = read_record(Place { reach, number }).standing() else continue
  }

  Logbook { older_count: progress.finished_count(), standings }
}

// Saves a move that began from `seen`, unless another tab has got there first.
pub fn write(place: Place, seen: Record, entries: Entries, finishes: Bool) -> Bool {
  var record = read_to_change(place)
  if not record.write(seen, entries, finishes) { return false }
  texts.save(work_key(place), json.encode(record))
  true
}

// Removes a survey, unless another tab has changed it since `seen`. Its record is saved and not
// deleted, or an older save's entries would show through.
pub fn remove(place: Place, seen: Record) {
  // It doesn't change which survey was last opened.
  claim never uses bookmarks.note_opened

  var record = read_to_change(place)
  if record.remove(seen) { texts.save(work_key(place), json.encode(record)) }
  news.announce()
}

fn read_to_change(place: Place) -> Record {
  older.read_again()
  read_record(place)
}

// Returns false if the survey has been finished, so that it's too late for a hint.
pub fn count_hint(place: Place) -> Bool {
  var record = read_record(place)
  if not record.count_hint() { return false }
  texts.save(hints_key(place), "{record.hints}")
  true
}
