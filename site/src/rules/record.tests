import ./grid { Spot }
import ./river { Pair }

fn inked(depth: Int) -> Entries {
  Map.of([depth], it => (Spot { row: 0, column: 0 }, :ink(Pair { depth: it, speed: 4 })))
}

// What a tab would have seen of a survey with these entries, if it had never been removed.
fn seen(entries: Entries) -> Record {
  Record { entries, hints: 0, is_uncounted: false, is_finished: false }
}

test "any record is read back as it was saved" (record: Record) {
  expect json.try_decode<Record>(json.encode(record)) == record
}

test "hints outlast starting over, and stop counting at the finish" {
  var record = Record(7, Progress {}, none, 0)
  expect record.standing() is none
  expect record.count_hint() and record.standing() == :in_progress
  expect record.write(seen(Map()), inked(3), false) and record.count_hint()
  expect record.write(seen(inked(3)), Map(), false) and record.standing() == :in_progress
  expect record.write(seen(Map()), inked(3), true) and record.standing() == :finished(2)
  expect not record.count_hint() and not record.write(seen(Map()), inked(2), false)
  expect Record(7, Progress { number: 9 }, record, 5).standing() == :finished(2)
}

test "a move that began from other work is dropped" {
  var record = Record(1, Progress { entries: inked(3) }, none, 0)
  expect not record.write(seen(Map()), inked(2), false) and record.entries == inked(3)
}

test "an older save's surveys have no count, unless they were left blank" {
  older = Progress { number: 5, entries: inked(3) }
  expect Record(4, older, none, 0).standing() == :finished(none)
  expect Record(6, older, none, 0).standing() is none

  var begun = Record(5, older, none, 0)
  expect begun.write(seen(inked(3)), Map(), false) and begun.standing() is none
  expect begun.write(seen(Map()), inked(3), true) and begun.standing() == :finished(none)

  var blank = Record(5, Progress { number: 5 }, none, 0)
  expect blank.write(seen(Map()), inked(3), true) and blank.standing() == :finished(0)
}

test "a removed survey keeps its hints, and is unlisted until its next entry or hint" {
  var record = Record(7, Progress {}, seen(inked(3)), 2)
  expect record.remove(seen(inked(3))) and record.entries.is_empty()
  expect Record(7, Progress {}, record, 2).standing() is none
  expect Record(7, Progress {}, record, 3).standing() == :in_progress
  expect record.write(copy record, inked(2), false) and record.standing() == :in_progress
  expect record.write(copy record, Map(), false) and record.standing() == :in_progress
  expect record.write(copy record, inked(3), true) and record.standing() == :finished(2)
  expect not record.remove(copy record) and record.standing() == :finished(2)
}

test "a move or a removal that has missed a removal is dropped, though the entries are the same" {
  var record = Record(7, Progress {}, none, 1)
  for _ in 0..2 {
    before = copy record
    expect record.remove(before) and record.count_hint()
    expect not record.write(before, inked(3), false) and not record.remove(before)
  }
}

test "a record from before surveys could be removed is still listed" {
  saved = `{"entries":[],"hints":2,"is_uncounted":false,"is_finished":false}`
  record = Record(7, Progress {}, json.decode<Record>(saved), 2)
  expect record.standing() == :in_progress and record.hints == 2
}

expect read_hints(none) == 0 and read_hints("12") == 12

test "a damaged count of hints is taken as one hint" {
  expect read_hints(each("", "soggy", "0", "-2", "9223372036854775807")) == 1
}
