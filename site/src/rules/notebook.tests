import ./samples { at, brook_survey, pair }

test "an entry that contradicts a scrap, or lies outside the stream, is dropped" {
  var saved: Entries = Map()
  saved[at(0, 0)] = :ink(pair(2, 1))
  saved[at(0, 1)] = each(Entry.ink(pair(2, 2)), :depth(4), :pencil([pair(2, 3), pair(1, 1)]))
  saved[at(0, 2)] = :ink(pair(5, 1))
  saved[at(1, 1)] = :ink(pair(1, 1))
  saved[at(-1, 7)] = :ink(pair(1, 1))
  expect Notebook(brook_survey(), saved).entries.is_empty()
}

test "pencil marks come and go one at a time, and stay in order" {
  var notebook = Notebook(brook_survey())
  notebook.write(at(0, 1), :ink(pair(3, 2)))
  notebook.toggle_pencil(at(0, 1), pair(2, 3))
  expect notebook.entry(at(0, 1)) == :pencil([pair(2, 3), pair(3, 2)])
  notebook.toggle_pencil(at(0, 1), pair(3, 2))
  expect notebook.reading(at(0, 1)) == Reading { carried: 6 }
  notebook.toggle_pencil(at(0, 1), pair(2, 3))
  expect notebook.entries.is_empty()
}

test "a reading joins the scrap to what the player wrote" {
  var notebook = Notebook(brook_survey())
  notebook.write(at(0, 1), :depth(3))
  expect notebook.reading(at(0, 1)) == Reading { depth: 3, carried: 6 }
  notebook.write(at(1, 2), :ink(pair(4, 3)))
  expect notebook.reading(at(1, 2)) == Reading { depth: 4, speed: 3, carried: 12 }
}
