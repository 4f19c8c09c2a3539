import ./rules/checking { is_finished }
import ./rules/deduction { by_factoring }
import ./rules/samples { at, brook_survey, pair }

test "however the brook is filled in, it's finished, or else the advice names a broken law" {
  var notebook = Notebook(brook_survey())
  for spot in unfilled(notebook) {
    choices = by_factoring(notebook.survey.clue(spot), 4)
    if choices[each(0..choices.size)] is :water(inked) { notebook.write(spot, :ink(inked)) }
  }

  for spot in spots(notebook.survey.clues) {
    said = about_cell(notebook, spot)
    complains = ["are neighbors", "short of 20", "more than 20"].any(words => said.contains(words))
    expect complains != is_finished(notebook)
  }
}

test "a row is too full once it leaves less than 1 for each empty cell" {
  var notebook = Notebook(Survey { flow: 10, limit: 4, clues: [[:lost, :lost, :lost]] })
  notebook.write(at(0, 0), :ink(pair(2, 4)))
  expect about_cell(notebook, at(0, 0)) == "Depth 2 × speed 4 carries 8. 2 cells to go."
  notebook.write(at(0, 0), :ink(pair(3, 3)))
  expect about_cell(notebook, at(0, 0))
    == "Row A already carries 9 of 10, which leaves too little for the rest."
}
