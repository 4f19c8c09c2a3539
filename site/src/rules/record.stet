// All that's known of one survey. Its puzzle isn't kept, since its reach and number set it again.
import json { Json }
import ./journal { Progress }
import ./notebook { Entries }
import ./place { Number }

// A survey that an older save had finished or written in `is_uncounted`, since those kept no hints.
// A finished one needs no entries, since it opens on its answer.
pub type Record {
  pub readonly entries: Entries,
  pub readonly hints: Size,
  pub readonly is_uncounted: Bool,
  pub readonly is_finished: Bool,
  // It's been removed from the logbook, and has had no move or hint since.
  pub readonly is_removed: Bool = false,
  // This shows a tab that it has missed a removal, even if the entries are the same. It only has to
  // differ, so it may wrap.
  pub readonly removals: u32 = 0,
}
  // A finished survey's record never changes.
  claim every method {
    if old @is_finished { identical(self, old self) }
  }
  // No hint is forgotten, and neither is the chance that one wasn't counted.
  claim every method {
    @hints >= old @hints and (@is_uncounted or not old @is_uncounted)
  }

pub Record is Json { is_saved = true }

// Puts a survey's record together from what an older save has for its reach, what its last move or
// removal saved, and its count of hints.
pub fn Record.new(number: Number, older: Progress, saved: Record?, hints: Size) -> Record {
  spec was_finished = number < older.number or (number == older.number and older.is_finished)
  spec was_written_in = number == older.number and not older.entries.is_empty()
  claim if saved is some(record) and record.is_finished {
    identical(result, record)
  } else if was_finished {
    result.is_finished and result.is_uncounted
  } else {
    not result.is_finished
      and result.hints == max(hints, saved?.hints else 0)
      and result.is_uncounted == (was_written_in or saved?.is_uncounted == true)
      and result.is_removed == (saved is some(last) and last.is_removed and hints <= last.hints)
      and result.removals == (saved?.removals else 0)
      and match saved {
        some(record) => result.entries == record.entries
        none if number == older.number => result.entries == older.entries
        none => result.entries.is_empty()
      }
  }

  if saved is some(record) and record.is_finished { return record }
  if number <= older.finished_count() {
    return Record { entries: Map(), hints: 0, is_uncounted: true, is_finished: true }
  }

  entries: Entries = if number == older.number { older.entries } else { Map() }
  is_uncounted = not entries.is_empty()
  latest = saved else return Record { entries, hints, is_uncounted, is_finished: false }
  Record {
    ..latest,
    hints: max(hints, latest.hints),
    is_uncounted: is_uncounted or latest.is_uncounted,
    is_removed: latest.is_removed and hints <= latest.hints,
  }
}

// A count is only saved once a hint has been shown, so even a damaged one stands for a hint.
pub fn read_hints(saved: Str?) -> Size {
  claim (result == 0) == (saved is none)

  text = saved else return 0
  if text.to_int() is some(count) and count > 0 { Size.of(count) else 1 } else { 1 }
}

// Whether there's been no move or removal since `seen`. Hints have no say in it.
pub fn Record.has_work_of(self, seen: Record) -> Bool {
  @entries == seen.entries and @removals == seen.removals
}

// Makes a move that began from `seen`, and returns whether it did. If another tab has got there
// first, then its work stands.
pub fn Record.write(edit self, seen: Record, entries: Entries, finishes: Bool) -> Bool {
  // Hints have no say in it.
  claim result
    == (not old @is_finished and old @entries == seen.entries and old @removals == seen.removals)
  claim if result {
    @is_finished == finishes and (finishes or @entries == entries) and not @is_removed
  } else {
    identical(self, old self)
  }

  claim @hints == old @hints and @is_uncounted == old @is_uncounted and @removals == old @removals

  if @is_finished or not @has_work_of(seen) { return false }
  @entries = if finishes { Map() } else { entries }
  @is_finished = finishes
  @is_removed = false
  true
}

// Rubs out the work and takes the survey off the logbook, unless it has changed since `seen`.
// Returns whether it did. The hints stay, since the player has still been shown them.
pub fn Record.remove(edit self, seen: Record) -> Bool {
  claim result
    == (not old @is_finished and old @entries == seen.entries and old @removals == seen.removals)
  claim if result {
    @entries.is_empty() and @standing() is none and @removals != old @removals
  } else {
    identical(self, old self)
  }

  claim @hints == old @hints and @is_uncounted == old @is_uncounted

  if @is_finished or not @has_work_of(seen) { return false }
  @entries = Map()
  @is_removed = true
  @removals = @removals +% 1
  true
}

// Returns false if it's too late for a hint.
pub fn Record.count_hint(edit self) -> Bool {
  claim result == not old @is_finished
  claim identical(self, Record { ..old self, hints: @hints, is_removed: @is_removed })
  claim if result { @hints == min(old @hints + 1, 1 << 56) and not @is_removed }

  if @is_finished { return false }

  // Only a damaged count can be too large to add to.
  if Size.of(@hints + 1) is some(more) { @hints = more }
  @is_removed = false
  true
}

// What a survey's line in the logbook says.
// `finished` has no count if there may have been hints that weren't counted.
pub type Standing = in_progress | finished(hints: Size?)

// This is none for a survey that has no line, because it's untouched or has been removed.
pub fn Record.standing(self) -> Standing? {
  claim (result is some(:finished(_))) == @is_finished
  claim (result is none)
    == (not @is_finished and @entries.is_empty() and (@hints == 0 or @is_removed))
  claim if result is some(:finished(hints)) {
    if @is_uncounted { hints is none } else { hints == @hints }
  }

  if @is_finished {
    return :finished(if @is_uncounted { none } else { @hints })
  }

  if @entries.is_empty() and (@hints == 0 or @is_removed) { none } else { :in_progress }
}

spec fn once_finished(record: Record) -> Standing? {
  var finished = copy record
  _ = finished.write(record, Map(), true)
  finished.standing()
}

// A survey is never called unaided if a hint was counted, or if an older save had touched it.
pub proof fn unaided_means_no_hint(number: Number, older: Progress, saved: Record?, hints: Size) {
  require saved?.is_finished != true
  require once_finished(Record(number, older, saved, hints)) == :finished(0)
  claim hints == 0 and (saved is none or saved?.hints == 0)
  claim number >= older.number
  claim number > older.number or (older.entries.is_empty() and not older.is_finished)
}

// Once it's read back, a removed survey is blank whatever an older save has, and has lost no hint.
// It's unlisted until another is counted, and a tab that missed the removal can't write there.
pub proof fn removal_lasts(
  record: Record,
  number: Number,
  older: Progress,
  hints: Size,
  entries: Entries,
) {
  require not record.is_finished and number > older.finished_count()

  spec reread = Record(number, older, once_removed(record), hints)
  claim reread.entries.is_empty() and reread.hints >= record.hints
  claim reread.standing() == if hints <= record.hints { none } else { :in_progress }
  claim not takes_move(reread, record, entries)
  claim if record.hints > 0 or record.is_uncounted { once_finished(reread) != :finished(0) }
}

spec fn once_removed(record: Record) -> Record {
  var removed = copy record
  _ = removed.remove(record)
  removed
}

spec fn takes_move(record: Record, seen: Record, entries: Entries) -> Bool {
  var moved = copy record
  moved.write(seen, entries, false)
}
