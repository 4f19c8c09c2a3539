// Numbers from a short stretch, so that generated surveys are often next to each other.
type Early = Int where 1 <= it <= 12

fn logbook_of(older_count: Count, marks: [(Early, Standing?)]) -> Logbook {
  var logbook = Logbook { older_count, standings: Map() }
  for (number, mark) in marks {
    match mark {
      some(standing) => logbook.standings[number] = standing
      none => _ = logbook.standings.swap_remove(number)
    }
  }

  logbook
}

// The first 14 surveys, each written out.
fn written_out(older_count: Count, marks: [(Early, Standing?)]) -> List<Standing?> {
  List.filled_by(14, index => {
    own: Standing? = marks.last_where(mark => mark.0 == index + 1)?.1
    if own is some(:finished(_)) or index >= older_count { own } else { :finished(none) }
  })
}

test "counting and moving on match a plain list" (older: Early, marks: List<(Early, Standing?)>) {
  (logbook, plain) = (logbook_of(older - 1, marks), written_out(older - 1, marks))
  expect logbook.finished_count() == plain.count(standing => standing is some(:finished(_)))
  for start in 1..=13 {
    ahead = plain[start - 1..].find_where(standing => standing is not some(:finished(_)))
    expect ahead == logbook.unfinished_from(start) - start
  }
}

test "moving on goes round after the last number, and to no. 1 if all are finished" {
  var logbook = logbook_of(0, [(1, :finished(0)), (2, :in_progress)])
  logbook.standings[1_000_000_000] = :finished(3)
  expect logbook.unfinished_from(1_000_000_000) == 2 and logbook.finished_count() == 2

  logbook.older_count = 999_999_998
  expect logbook.unfinished_from(1_000_000_000) == 999_999_999

  logbook.older_count = 999_999_999
  expect logbook.unfinished_from(7) == 1 and logbook.finished_count() == 1_000_000_000
}

test "the lines match a plain list" (older: Early, marks: List<(Early, Standing?)>) {
  plain = written_out(older - 1, marks)
  var expected = List<Line>()
  for index, mark in plain {
    standing = mark else continue
    is_plain = standing == :finished(none)
    if is_plain and index > 0 and plain[index - 1] == standing { continue }
    run = if is_plain { plain[index..].find_where(other => other != standing) else 0 } else { 1 }
    expected.push(Line { first: index + 1, last: index + run, standing })
  }

  expect logbook_of(older - 1, marks).lines() == expected
}

test "an older save's surveys share one line, however many there are" {
  var logbook = logbook_of(999_999_999, [])
  expect logbook.lines() == [Line { first: 1, last: 999_999_999, standing: :finished(none) }]
  logbook.standings[1_000_000_000] = :finished(none)
  expect logbook.lines() == [Line { first: 1, last: 1_000_000_000, standing: :finished(none) }]
}
