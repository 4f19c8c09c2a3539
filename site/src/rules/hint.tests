import ./checking { is_finished }
import ./reach { Reach }
import ./samples { at, brook_puzzle, brook_survey, pair }
import ./setter { set_puzzle }

test "hints alone finish any survey, and never make a mistake" (reach: Reach, number: Int) {
  set_time_limit(120s)
  puzzle = set_puzzle(reach, number)
  var notebook = Notebook(puzzle.survey)
  while find_hint(puzzle, notebook) is some(hint) {
    expect hint is :step(_) and notebook.entry(hint.spot()) != hint.entry()
    notebook.write(hint.spot(), hint.entry())
  }

  expect is_finished(notebook)
}

test "a mistake is pointed out first, whether it's in ink or pencil" {
  var notebook = Notebook(brook_survey())
  notebook.write(
    at(0, 2),
    each(Entry.ink(pair(4, 3)), :depth(2), :pencil([pair(1, 1), pair(4, 3)])),
  )
  expect find_hint(brook_puzzle(), notebook) == some(:mistake(at(0, 2)))
}
